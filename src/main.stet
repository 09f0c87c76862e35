// rejoin feeds a job to a mill, and plans a safe restart if the job is interrupted.
import cli
import error
import io
import net
import settings
import system
import ./entry { BadEntry, Undecided, Verdict, Verdicts }
import ./feeder
import ./job { BadJob, CutShort }
import ./journal
import ./link { Trouble }
import ./mill { Mill }
import ./mill_server { Speed }
import ./piece_file
import ./protocol { BufferSize }
import ./recorder { Recorder }
import ./restart
import ./status
import ./stop_button

// Commands only reach the mill through the loop that journals them first.
claim never uses link.Link.send except [feeder.feed]
claim never uses network except [link.connect, link.Link.send, link.Link.receive, simulate_mill]

// Only that loop adds records to a journal, and only to a run that has just been begun.
claim never uses Recorder.new except [journal.Journal.begin_run]
claim never uses Recorder.record except [feeder.feed]
claim never uses io.Appender.add except [Recorder.record]

// No file is removed or replaced, apart from the simulated mill's `--piece`.
claim never uses files except [
  files.read,
  io.make_folders,
  io.save_new,
  io.lock,
  io.sync,
  io.open_appender,
  io.Appender.add,
  io.Appender.sync,
  mill_server.serve,
]

// Feeds a job to a mill, and plans a safe restart if it's interrupted.
type Rejoin =
  | check(job: cli.File)              // look for mistakes in a job
  | feed(job: cli.File, FeedOptions)  // send a job to the mill
  | status(JournalOptions)            // show how far the journal's latest run has got
  // report that the latest run's cuts from a line on don't count
  | broke(line: Line, JournalOptions)
  | plan(PlanOptions)                 // save a job that continues the journal's latest run
  | mill(job: cli.File, MillOptions)  // simulate a mill that's loaded with a job's stock

data FeedOptions {
  mill: settings.Peer,  // where the mill listens
  journal: cli.File,    // the folder for this workpiece's journal
}

// This is text, so that no number is a wrong command line for being too large.
type Line = Text where is_above_zero(it), "should be a whole number above 0"

fn is_above_zero(word: Str) -> Bool {
  word.bytes.all(digit => digit.is_digit()) and word.bytes.any(digit => digit != '0')
}

// A number that's too large for an Int is past the end of any job, just as the largest Int is.
fn line_number(line: Line) -> Int { line.to_int() else Int.max_value() }

data JournalOptions {
  journal: cli.File,  // the folder of this workpiece's journal
}

data PlanOptions {
  journal: cli.File,  // the folder of this workpiece's journal
  out: cli.File,      // where to save the new job
  from: Line?,        // enter the job at this earlier line, without backing up
  done: List<Text>,   // an unrepeatable operation that's in doubt, and has been finished
  redo: List<Text>,   // one that's safe to run from its start
} where Set.of(done + redo).size == done.size + redo.size, "give each operation only one verdict"

data MillOptions {
  listen: net.Address,     // where feeders connect
  buffer: BufferSize = 8,  // how many commands it holds
  speed: Speed = 1,        // how many times faster than a real mill it runs
  piece: cli.File?,        // where to save the workpiece whenever the mill falls idle or ends
}

Rejoin is cli.Cli
FeedOptions is cli.Cli { mill as "--mill HOST:PORT", journal as "--journal FOLDER" }
JournalOptions is cli.Cli { journal as "--journal FOLDER" }

PlanOptions is cli.Cli {
  journal as "--journal FOLDER", from as "--from LINE", done as "--done NAME", redo as "--redo NAME"
}

MillOptions is cli.Cli { listen as "--listen HOST:PORT" }

table Exit        | code: u8 {
  done            | 0
  failed          | 1
  interrupted     | 3
  needs_machinist | 4
}

fn check(path: Path) {
  claim if succeeds { last io.read_text returned text and job.is_whole(text) }

  checked = job.parse(io.read_text(path))
  checked.check_runnable()
  Console.print(checked.program.size().with_noun("command", "commands"))
}

fn feed(path: Path, mill: settings.Peer, folder: Path) -> Exit {
  // A run only begins for a job that follows the latest one, as it was read under the lock.
  claim before journal.Journal.begin_run(_, number, text, _) {
    last journal.Journal.ended_run(_) returned latest
      and job.parse(text) returns next
      and journal.next_run_number(latest, next) returns following
      and number == following
  }

  // Every run begins by sending the tool home, so none can finish without the mill doing anything.
  claim before journal.Journal.begin_run(_, _, text, _) {
    job.parse(text) returns next and next.program.commands.first() is some(:home)
  }

  // A restart that has lost its end reaches neither the mill nor the journal.
  claim before link.connect(_, _) { last io.read_text returned text and job.is_whole(text) }
  claim before journal.Journal.begin_run(_, _, text, _) { job.is_whole(text) }

  // The job that's fed is the one that the journal has a copy of, and a restart has its marker.
  claim before feeder.feed(program, _, _, _) {
    last journal.Journal.begin_run(_, _, text, continues) returned _
      and job.parse(text) returns saved
      and saved.program == program
      and saved.continues == continues
  }

  claim feeder.feed.calls.size <= 1
  claim if succeeds and result is :done {
    last feeder.feed returned outcome and outcome.ending is :finished
  }

  text = io.read_text(path)
  fed = job.parse(text)
  fed.check_runnable()
  io.make_folders(folder)
  locked = journal.lock(folder)
  number = journal.next_run_number(locked.ended_run(), fed)

  // If the mill won't take the job, the journal stays as it was.
  var connection = link.connect(mill, fed.program.stock)
  var recorder = locked.begin_run(number, text, fed.continues)
  outcome = stop_button.watch(is_stopping => {
    feeder.feed(fed.program, edit connection, edit recorder, is_stopping)
  }) catch e {
    return report(:interrupted, "stopped, since the journal can't be written: {e.unquoted()}")
  }

  confirmed = outcome.progress.confirmed
  tally = fed.tally(confirmed)
  match outcome.ending {
    :finished => {
      Console.print("finished: {tally}")
      :done
    }
    :stopped => report(:interrupted, "stopped ({tally})")
    :alarm(reason) => {
      place = if fed.lines.get(confirmed) is some(line) { " at line {line}" } else { "" }
      report(:interrupted, "alarm{place}: {reason} ({tally})")
    }
    :interrupted(trouble) => report(:interrupted, "{trouble.message()} ({tally})")
  }
}

fn show_status(folder: Path) {
  Console.print(status.report(journal.latest_run(folder) else fail journal.Problem.empty))
}

fn report_break(folder: Path, line: Line) {
  // It only answers once the report is saved, for the latest run as it was read under the lock.
  claim before Console.print(answer) {
    last journal.Journal.ended_run(_) returned some(latest)
      and last journal.Journal.report_break(_, reported, number) returned standing
      and reported == latest
      and line.to_int() == number
      and answer == status.lost_cuts(latest.number, standing)
  }

  locked = journal.lock(folder)
  last = locked.ended_run() else fail journal.Problem.empty
  standing = locked.report_break(last, line_number(line))
  Console.print(status.lost_cuts(last.number, standing))
}

fn PlanOptions.verdicts(self) -> Verdicts {
  claim every name: Text {
    match result.get(name) {
      some(:done) => @done.has(name)
      some(:redo) => @redo.has(name)
      none => not @done.has(name) and not @redo.has(name)
    }
  }

  var verdicts = Map<Text, Verdict>()
  for name in @done { verdicts[name] = :done }
  for name in @redo { verdicts[name] = :redo }
  verdicts
}

fn plan(folder: Path, out: Path, verdicts: Verdicts, from: Int?) -> Exit {
  // What's saved is the plan for the latest run, with the machinist's own verdicts and line.
  claim before io.save_new(path, text, _) {
    path == out
      and last journal.Journal.ended_run(_) returned some(latest)
      and last restart.plan(interrupted, given, chosen) returned planned
      and interrupted == latest
      and given == verdicts
      and chosen == from
      and text == planned.job_text(latest)
  }

  claim if succeeds and result is :done { io.save_new returned _ }

  // It writes no other file, so the journal stays as it was.
  claim never uses files except [files.read, io.lock, io.sync, io.save_new]

  // The line that it prints is the plan's own.
  claim if succeeds and result is :done {
    last journal.Journal.ended_run(_) returned some(latest)
      and last restart.plan returned planned
      and Console.print(
        "saved a job that continues run {latest.number} from {planned.place(latest)}"
      ) called
  }

  locked = journal.lock(folder)
  last = locked.ended_run() else fail journal.Problem.empty
  if last.trusted().confirmed == last.job.program.size() {
    return report(:failed, "run {last.number} finished, so there's nothing to restart")
  }

  planned = restart.plan(last, verdicts, from) catch Undecided(undecided) {
    message = undecided.message(last.job)
    if undecided is not :needs_machinist(_) { return report(:failed, message) }
    Console.print(message)
    return :needs_machinist
  }

  io.save_new(out, planned.job_text(last))
  Console.print("saved a job that continues run {last.number} from {planned.place(last)}")
  :done
}

fn simulate_mill(path: Path, options: MillOptions) -> Exit {
  claim before mill_server.serve(_, _, _, given) { given?.path == options.piece?.path() }

  text = io.read_text(path)
  loaded = job.parse(text)
  file = options.piece.map(piece => piece_file.take_on(piece.path(), path, text, loaded))
  listener = net.listen(options.listen.host, options.listen.port)
  var machine = Mill.new(loaded.metal)
  running = mill_server.Options { buffer_size: options.buffer, speed: options.speed }
  mill_server.serve(edit machine, listener, running, file) catch e {
    return report(:failed, "the piece wasn't saved: {e.unquoted()}")
  }

  :done
}

fn run(request: Rejoin) -> Exit {
  match request {
    :check(file) => check(file.path())
    :feed(file, options) => return feed(file.path(), options.mill, options.journal.path())
    :status(options) => show_status(options.journal.path())
    :broke(line, options) => report_break(options.journal.path(), line)
    :plan(options) => return plan(
      options.journal.path(),
      options.out.path(),
      options.verdicts(),
      options.from.map(line_number),
    )
    :mill(file, options) => return simulate_mill(file.path(), options)
  }

  :done
}

fn report(exit: Exit, message: Str) -> Exit {
  Log.line("rejoin: {system.unquoted_line(message)}")
  exit
}

fn main() -> u8 {
  request = cli.read<Rejoin>("rejoin") catch e { return cli.report(e) }
  exit = run(request) catch e {
    report(:failed, match e {
      BadJob(bad) => "line {bad.line}: {bad.message}"
      CutShort(short) => short.message()
      BadEntry(bad) => bad.message()
      journal.Problem(problem) => problem.message()
      piece_file.Refusal(refusal) => refusal.message()
      Trouble(trouble) => trouble.message()
      io.Error(problem) => "{problem.unquoted()}"
      error.Error(problem) => problem.operator_message()
    })
  }

  exit.code
}
