// A workpiece's journal is a folder, whose files are described in journal_file.stet. This module
// reads its latest run, and adds runs and reports to it under its lock.
import codec
import io
import ./continuation { Continuation }
import ./job { Job }
import ./journal_file { JournalFile, path }
import ./journal_format
import ./recorder { Recorder }
import ./run { Run }

pub type Problem =
  | in_use
  | empty
  | out_of_turn
  | stale
  | tool_broke(line: Int)
  | not_sent
  | missing(run: Size)
  | replaced(run: Size)
  | damaged(run: Size, reason: Text)
  | damaged_report(run: Size, line: Int)
  | no_next_number(run: Size)

pub fn Problem.message(self) -> Text {
  match self {
    :in_use => "another rejoin is using this journal"
    :empty => "this journal has no run"
    :out_of_turn =>
      "only a restart of this journal's latest run can be fed. A new workpiece needs a new journal"
    :stale => "the run got further than this restart knows, so plan again from this journal"
    :tool_broke(line) =>
      "the tool broke at line {line}, which this restart doesn't know, so plan again"
    :not_sent => "no command from that line on was sent"
    :missing(run) => "{run}.journal is missing, and the mill has been sent that run, so put it back"
    :replaced(run) => "{run}.journal isn't the run that the mill was sent, so put that one back"
    :damaged(run, reason) => untrusted_run_message(run, reason)
    :damaged_report(run, line) =>
      "{run}.journal can't be trusted: its report {JournalFile.report(run, line).name()} is damaged"
    :no_next_number(run) => untrusted_run_message(run, "its number is too high")
  }
}

fn untrusted_run_message(run: Size, reason: Str) -> Text {
  "{run}.journal can't be trusted: {reason}. "
    + "Don't remove or rename it, since it's the only record of what that run did"
}

// Holds the folder's lock, which the kernel releases however the process ends.
pub type Journal { folder: Path, lock: io.Lock }

pub fn lock(folder: Path) -> Journal {
  held = io.lock("{folder}/", 0s) catch io.Error { reason: :busy, .. } { fail Problem.in_use }
  Journal { folder, lock: held }
}

// This needs no lock, though without one the run may still be going on.
pub fn latest_run(folder: Path) -> Run? {
  claim if succeeds { is_latest(result, folder) }
  claim if succeeds and result is some(run) {
    io.open(path(folder, :run(run.number))) returned _
      and io.open.calls.size == 1
      and any io.File.read_exact(_, at, size) returned some(bytes) {
        at == 0 and io.File.size returned size and is_saved_as(run, bytes)
      }
  }

  claim if succeeds and result is some(run) { run.is_sound() }

  names = io.list_names(folder)
  number = try journal_file.latest_number(names)
  file = io.open(path(folder, :run(number))) catch io.Error { reason: :missing, .. } {
    fail Problem.missing(number)
  }

  bytes = file.read_exact(0, file.size()) else fail file.error(:changed)
  contents = journal_format.parse(bytes) catch damage {
    fail Problem.damaged(number, damage.message)
  }

  if journal_file.marks_another_run(names, number, contents.run_id) {
    fail Problem.replaced(number)
  }

  fed = job.parse(contents.job_text) catch bad { fail Problem.damaged(number, bad.message) }
  if not contents.progress.is_possible_for(fed.program) {
    fail Problem.damaged(number, "its last record doesn't fit its job")
  }

  broke = earliest_report(folder, names, number, contents.run_id)
  Run { number, id: contents.run_id, job: fed, progress: contents.progress, broke }
}

fn earliest_report(folder: Path, names: [Text], number: Size, run_id: Str) -> Int? {
  claim if succeeds { heeds_reports(result, names, number) }

  lines = journal_file.reported_lines(names, number)
  for line in lines { check_report(folder, number, run_id, line) }
  lines.min()
}

fn check_report(folder: Path, number: Size, run_id: Str, line: Int) {
  if io.read(path(folder, :report(number, line))) != journal_format.report(run_id, line).bytes {
    fail Problem.damaged_report(number, line)
  }
}

spec fn is_saved_as(run: Run, bytes: [u8]) -> Bool {
  contents = journal_format.parse(bytes) catch _ { return false }
  fed = job.parse(contents.job_text) catch _ { return false }
  run.id == contents.run_id and run.progress == contents.progress and run.job == fed
}

// None of these files reports an earlier line of the run. With no line, none reports it at all.
spec fn heeds_reports(broke: Int?, names: [Text], number: Size) -> Bool {
  every line: Size {
    if names.has("{number}.broke-{line}") { broke is some(standing) and standing <= line }
  }
}

// The folder was listed, and had no file or marker of a later run, and no report that the run
// doesn't heed. With no run, it had no run's file or marker at all.
spec fn is_latest(run: Run?, folder: Path) -> Bool {
  any io.list_names(listed) returned names {
    listed == folder
      and (if run is some(latest) { heeds_reports(latest.broke, names, latest.number) })
      and every number: Size {
        if names.has("{number}.journal") or names.any(name => is_marker_of(name, number)) {
          run is some(latest) and number <= latest.number
        }
      }
  }
}

spec fn is_marker_of(name: Str, number: Size) -> Bool {
  journal_file.parse(name) is some(:marker(own, _)) and own == number
}

// With the lock held, the run is over. But its feeder may have been killed before a sync, so this
// syncs the file, or a power cut could take back what the caller has acted on.
pub fn Journal.ended_run(self) -> Run? {
  claim if succeeds { is_latest(result, @folder) }
  claim if succeeds { last latest_run(@folder) returned found and found == result }
  claim if succeeds and result is some(run) { run.is_sound() }
  claim if succeeds and result is some(run) {
    io.sync(path(@folder, :run(run.number))) returned _ and io.sync(@folder) returned _
  }

  claim if succeeds and result is some(run) and run.broke is some(line) {
    io.sync(path(@folder, :report(run.number, line))) returned _
  }

  run = try latest_run(@folder)
  io.sync(path(@folder, :run(run.number)))
  if run.broke is some(line) { io.sync(path(@folder, :report(run.number, line))) }
  io.sync(@folder)
  run
}

// Saves a report that the tool broke at this line of the latest run, unless one that's as early
// stands already. Returns the line that stands.
pub fn Journal.report_break(self, latest: Run, line: Int) -> Int {
  proved require latest.is_sound()

  // It's refused, and saves nothing, just when no command from that line on was sent.
  spec was_sent = any index in 0..latest.progress.sent { latest.job.lines[index] >= line }
  claim (fails Problem) == not was_sent
  claim if not was_sent { io.save_new never called }

  // The line that stands is no later than any command from `line` on, or than an earlier report.
  claim if succeeds {
    (every own in latest.job.lines {
      if own >= line { result <= own }
    }) and (if latest.broke is some(standing) { result <= standing })
  }

  // If it's a new one, it's a command's, and has been saved.
  claim if succeeds and latest.broke != result {
    result >= line
      and latest.job.lines.has(result)
      and io.save_new(
        path(@folder, :report(latest.number, result)),
        journal_format.report(latest.id, result),
      ) returned _
  }

  index = latest.job.commands_before(line)
  if index >= latest.progress.sent { fail Problem.not_sent }

  command_line = latest.job.lines[index]
  if latest.broke is some(standing) and standing <= command_line { return standing }
  io.save_new(
    path(@folder, :report(latest.number, command_line)),
    journal_format.report(latest.id, command_line),
  )

  command_line
}

// Returns the number of the run that would feed this job. Feeding the first job again, or an old
// restart, could repeat an operation or crash into metal, so each job has to follow the last run.
pub fn next_run_number(latest: Run?, next: Job) -> Size {
  claim never panics
  claim succeeds == match latest {
    none => next.continues is none
    some(run) => next.continues is some(known)
      and known.run_id == run.id
      and known.progress.sent >= run.progress.sent
      and known.progress.confirmed >= run.progress.confirmed
      and (if run.broke is some(line) { known.broke is some(own) and own <= line })
      and run.number < Size.largest()
  }

  claim if succeeds and latest is some(run) { result > run.number }

  if latest is none and next.continues is none { return 1 }
  run = latest else fail Problem.out_of_turn
  known = next.continues else fail Problem.out_of_turn
  if known.run_id != run.id { fail Problem.out_of_turn }

  if run.broke is some(line) and not (known.broke is some(own) and own <= line) {
    fail Problem.tool_broke(line)
  }

  // It may have been planned from a copy of the journal that was taken before the run ended.
  if known.progress.is_behind(run.progress) { fail Problem.stale }
  Size.of(run.number + 1) else fail Problem.no_next_number(run.number)
}

// The run keeps its own copy of the job, so it doesn't matter what becomes of the job's file. If
// the job continues another run, it's a restart, and gets a marker too.
pub fn Journal.begin_run(self, number: Size, job_text: Str, continues: Continuation?) -> Recorder {
  claim if succeeds {
    io.save_new(
      path(@folder, :run(number)),
      journal_format.beginning(result.run_id, job_text),
    ) returned _
  }

  claim if succeeds and continues is not none {
    io.save_new(path(@folder, :marker(number, result.run_id)), _) returned _
  }

  claim before io.open_appender(opened) { opened == path(@folder, :run(number)) }

  run_id = codec.hex(Random.bytes(8))
  run_file = path(@folder, :run(number))
  io.save_new(run_file, journal_format.beginning(run_id, job_text))

  // This comes second, so that a crash can't leave a marker whose run was never saved.
  if continues is not none { io.save_new(path(@folder, :marker(number, run_id)), []) }
  Recorder.new(run_id, io.open_appender(run_file))
}
