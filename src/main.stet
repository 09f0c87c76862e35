// rejoin feeds a job to a mill, and plans a safe restart if the job is interrupted.
import cli
import io
import system
import ./command
import ./words

// Feeds a job to a mill, and plans a safe restart if it's interrupted.
type Rejoin =
  | check(job: cli.File)  // look for mistakes in a job

Rejoin is cli.Cli

fn check(path: Path) {
  var count = 0
  for line in io.read_text(path).lines() {
    line_words = words.split(line)
    if line_words.is_empty() { continue }
    _ = command.parse(line_words)
    count += 1
  }

  Console.print(count.with_noun("command", "commands"))
}

fn report(exit_code: u8, message: Str) -> u8 {
  io.report(exit_code, "rejoin: {system.unquoted_line(message)}")
}

fn main() -> u8 {
  :check(job) = cli.read<Rejoin>("rejoin") catch e { return cli.report(e) }
  check(job.path()) catch e {
    return match e {
      words.Mistake(mistake) => report(1, mistake.message)
      io.Error(problem) => report(1, "{problem.unquoted()}")
    }
  }

  0
}
