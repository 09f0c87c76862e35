// rejoin feeds a job to a mill, and plans a safe restart if the job is interrupted.
import cli
import error
import io
import net
import settings
import system
import ./feeder
import ./job { BadJob }
import ./journal
import ./link { Trouble }
import ./mill { Mill }
import ./mill_server { Speed }
import ./protocol { BufferSize }

// Feeds a job to a mill, and plans a safe restart if it's interrupted.
type Rejoin =
  | check(job: cli.File)              // look for mistakes in a job
  | feed(job: cli.File, FeedOptions)  // send a job to the mill
  | mill(job: cli.File, MillOptions)  // simulate a mill that's loaded with a job's stock

data FeedOptions {
  mill: settings.Peer,  // where the mill listens
  journal: cli.File,    // the folder for this workpiece's journal
}

data MillOptions {
  listen: net.Address,     // where feeders connect
  buffer: BufferSize = 8,  // how many commands it holds
  speed: Speed = 1,        // how many times faster than a real mill it runs
  piece: cli.File?,        // where to save the workpiece whenever the mill falls idle
}

Rejoin is cli.Cli
FeedOptions is cli.Cli { mill as "--mill HOST:PORT", journal as "--journal FOLDER" }
MillOptions is cli.Cli { listen as "--listen HOST:PORT" }

table Exit    | code: u8 {
  done        | 0
  failed      | 1
  interrupted | 3
}

fn check(path: Path) {
  checked = job.parse(io.read_text(path))
  Console.print(checked.program.size().with_noun("command", "commands"))
}

fn feed(path: Path, mill: settings.Peer, folder: Path) -> Exit {
  text = io.read_text(path)
  fed = job.parse(text)
  io.make_folders(folder)
  locked = journal.lock(folder)
  if journal.latest_run(folder) is not none {
    return report(:failed, "this journal already has a run")
  }

  // If the mill won't take the job, the journal stays as it was.
  var connection = link.connect(mill, fed.program.stock)
  var recorder = locked.begin_run(1, text)
  outcome = feeder.feed(fed.program, edit connection, edit recorder) catch e {
    return report(:interrupted, "stopped, since the journal can't be written: {e.unquoted()}")
  }

  confirmed = outcome.progress.confirmed
  tally = "{confirmed} of {fed.program.size().with_noun("command", "commands")} confirmed"
  match outcome.ending {
    :finished => {
      Console.print("finished: {tally}")
      :done
    }
    :alarm(reason) => {
      place = if fed.lines.get(confirmed) is some(line) { " at line {line}" } else { "" }
      report(:interrupted, "alarm{place}: {reason} ({tally})")
    }
    :interrupted(trouble) => report(:interrupted, "{trouble.message()} ({tally})")
  }
}

fn simulate_mill(path: Path, options: MillOptions) {
  machine = Mill.new(job.parse(io.read_text(path)).metal)
  listener = net.listen(options.listen.host, options.listen.port)
  mill_server.serve(machine, listener, mill_server.Options {
    buffer_size: options.buffer,
    speed: options.speed,
    piece_file: options.piece?.path(),
  })
}

fn run(request: Rejoin) -> Exit {
  match request {
    :check(file) => check(file.path())
    :feed(file, options) => return feed(file.path(), options.mill, options.journal.path())
    :mill(file, options) => simulate_mill(file.path(), options)
  }

  :done
}

fn report(exit: Exit, message: Str) -> Exit {
  Log.line("rejoin: {system.unquoted_line(message)}")
  exit
}

fn main() -> u8 {
  request = cli.read<Rejoin>("rejoin") catch e { return cli.report(e) }
  exit = run(request) catch e {
    report(:failed, match e {
      BadJob(bad) => "line {bad.line}: {bad.message}"
      journal.Problem(problem) => problem.message()
      Trouble(trouble) => trouble.message()
      io.Error(problem) => "{problem.unquoted()}"
      error.Error(problem) => problem.operator_message()
    })
  }

  exit.code
}
