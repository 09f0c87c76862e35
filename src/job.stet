// Reads a job file.
import ./command
import ./program { Program }
import ./state { Refusal }
import ./stock
import ./words { Mistake }

// `lines` has the number of each command's line in the file.
pub type Job { pub readonly program: Program, pub readonly lines: List<Int> }
  claim @lines.size == @program.commands.size

pub data BadJob { line: Int, message: Text }

pub fn parse(text: Str) -> Job {
  var parsed: Job? = none
  for index, line in text.lines() {
    line_words = words.split(line)
    if line_words.is_empty() { continue }

    {
      if edit parsed is some(job) {
        job.add_line(line_words, index + 1)
      } else {
        parsed = Job { program: Program.new(stock.parse(line_words)), lines: [] }
      }
    } catch e {
      fail match e {
        Mistake(mistake) => BadJob { line: index + 1, message: mistake.message }
        Refusal(refusal) => BadJob { line: index + 1, message: refusal.message }
      }
    }
  }

  job = take parsed else fail BadJob { line: 1, message: "the job has no `stock` line" }
  if job.program.last_state().in_operation and job.lines.last() is some(line) {
    fail BadJob { line, message: Refusal.unended_operation.message }
  }

  job
}

fn Job.add_line(edit self, line: [Str], number: Int) {
  @program.add(command.parse(line))
  @lines.push(number)
}
