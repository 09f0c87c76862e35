// The file that a simulated mill keeps its workpiece in.
import io
import sha256
import ./grid { Grid }
import ./grid_text

// `own` has the digest of each text that the mill loaded or tried to save. A save that failed may
// still have reached the disk.
pub type PieceFile { pub readonly path: Path, own: Set<[u8; 32]> }

// `loaded` is the file's text, if that's what the mill was loaded from.
pub fn PieceFile.new(take path: Path, loaded: Str?) -> PieceFile {
  var own = Set<[u8; 32]>()
  if loaded is some(text) { own.add(sha256.sha256(text)) }
  PieceFile { path, own }
}

// Fails with `exists` if the file holds anything else, as when another mill has saved there.
pub fn PieceFile.save(edit self, piece: Grid) {
  claim @path == old @path
  claim never uses files except [io.update]
  claim before io.update(path, _, _, _) { path == old @path }
  claim if succeeds { io.update returned _ }

  text = "{piece.stock.line()}\n{grid_text.lines(piece)}"
  @own.add(sha256.sha256(text))
  io.update(@path, had => {
    if had is some(bytes) and not @own.has(sha256.sha256(bytes)) { fail io.error(@path, :exists) }
    copy text.bytes
  })
}
