// rejoin feeds a job to a mill, and plans a safe restart if the job is interrupted.
import cli
import io
import system
import ./job { BadJob }

// Feeds a job to a mill, and plans a safe restart if it's interrupted.
type Rejoin =
  | check(job: cli.File)  // look for mistakes in a job

Rejoin is cli.Cli

fn check(path: Path) {
  checked = job.parse(io.read_text(path))
  Console.print(checked.program.size().with_noun("command", "commands"))
}

fn report(exit_code: u8, message: Str) -> u8 {
  io.report(exit_code, "rejoin: {system.unquoted_line(message)}")
}

fn main() -> u8 {
  :check(file) = cli.read<Rejoin>("rejoin") catch e { return cli.report(e) }
  check(file.path()) catch e {
    return match e {
      BadJob(bad) => report(1, "line {bad.line}: {bad.message}")
      io.Error(problem) => report(1, "{problem.unquoted()}")
    }
  }

  0
}
