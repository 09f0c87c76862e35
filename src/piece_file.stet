// The file that a simulated mill keeps its workpiece in.
//
// A mill never replaces a piece that it neither loaded nor made. That's checked as it starts, and
// again at each save, since another mill or a person may have written the file meanwhile.
import io
import sha256
import ./grid { Grid }
import ./grid_text
import ./job { Job }

// `own` has the digest of each text that the mill loaded or tried to save. A save that failed may
// still have reached the disk.
pub type PieceFile { pub readonly path: Path, own: Set<[u8; 32]> }

// Why a mill won't start with this file for its piece.
pub type Refusal = is_the_job | exists(Path)

pub fn Refusal.message(self) -> Text {
  match self {
    :is_the_job => "--piece would replace the job"
    :exists(piece) =>
      "{piece} exists. Carry on with it by `mill {piece} --piece {piece}`, or choose another file"
  }
}

// Takes on the file at `path`, for a mill that has read `loaded` as `text` from `loaded_from`.
pub fn take_on(take path: Path, loaded_from: Path, text: Str, loaded: Job) -> PieceFile {
  var own = Set<[u8; 32]>()
  if io.is_same_file(loaded_from, path) {
    // A saved piece has no commands, and the mill may carry on in the same file.
    if loaded.program.size() > 0 { fail Refusal.is_the_job }
    own.add(sha256.sha256(text))
  } else if io.stat(path) is not none {
    fail Refusal.exists(path)
  }

  PieceFile { path, own }
}

// Fails with `exists` if the file holds anything else, as when another mill has saved there.
pub fn PieceFile.save(edit self, piece: Grid) {
  claim @path == old @path
  claim never uses files except [io.update]
  claim before io.update(path, _, _, _) { path == old @path }
  claim if succeeds { io.update returned _ }

  text = "{piece.stock.line()}\n{grid_text.lines(piece)}"
  @own.add(sha256.sha256(text))
  io.update(@path, had => {
    if had is some(bytes) and not @own.has(sha256.sha256(bytes)) { fail io.error(@path, :exists) }
    copy text.bytes
  })
}
