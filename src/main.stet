// rejoin feeds a job to a mill, and plans a safe restart if the job is interrupted.
import cli
import error
import io
import net
import system
import ./job { BadJob }
import ./mill { Mill }
import ./mill_server { Speed }
import ./protocol { BufferSize }

// Feeds a job to a mill, and plans a safe restart if it's interrupted.
type Rejoin =
  | check(job: cli.File)              // look for mistakes in a job
  | mill(job: cli.File, MillOptions)  // simulate a mill that's loaded with a job's stock

data MillOptions {
  listen: net.Address,     // where feeders connect
  buffer: BufferSize = 8,  // how many commands it holds
  speed: Speed = 1,        // how many times faster than a real mill it runs
  piece: cli.File?,        // where to save the workpiece whenever the mill falls idle
}

Rejoin is cli.Cli
MillOptions is cli.Cli { listen as "--listen HOST:PORT" }

fn check(path: Path) {
  checked = job.parse(io.read_text(path))
  Console.print(checked.program.size().with_noun("command", "commands"))
}

fn simulate_mill(path: Path, options: MillOptions) {
  machine = Mill.new(job.parse(io.read_text(path)).metal)
  listener = net.listen(options.listen.host, options.listen.port)
  mill_server.serve(machine, listener, mill_server.Options {
    buffer_size: options.buffer,
    speed: options.speed,
    piece_file: options.piece?.path(),
  })
}

fn run(request: Rejoin) {
  match request {
    :check(file) => check(file.path())
    :mill(file, options) => simulate_mill(file.path(), options)
  }
}

fn report(exit_code: u8, message: Str) -> u8 {
  io.report(exit_code, "rejoin: {system.unquoted_line(message)}")
}

fn main() -> u8 {
  request = cli.read<Rejoin>("rejoin") catch e { return cli.report(e) }
  run(request) catch e {
    return match e {
      BadJob(bad) => report(1, "line {bad.line}: {bad.message}")
      io.Error(problem) => report(1, "{problem.unquoted()}")
      error.Error(problem) => report(1, problem.operator_message())
    }
  }

  0
}
