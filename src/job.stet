// Reads a job file.
import ./command
import ./continuation { Continuation }
import ./grid { Grid }
import ./grid_text
import ./program { Program }
import ./state { Refusal }
import ./stock { Stock }
import ./words { Mistake }

pub type Job {
  pub readonly program: Program,
  pub readonly lines: List<Size>,                // the number of each command's line in the file
  pub readonly metal: Grid,                      // what's there before the first command
  pub readonly continues: Continuation? = none,  // the run that it's a restart of
  pub readonly is_complete: Bool = false,        // it ends with a `complete` line
}
  claim @metal.stock == @program.stock
  claim @lines.size == @program.commands.size
  claim every later in 0..@lines.size {
    every earlier in 0..later { @lines[earlier] < @lines[later] }
  }

pub data BadJob { line: Int, message: Text }
pub data CutShort {}

pub fn CutShort.message(self) -> Text {
  "the restart was cut short: it has no `complete` line. Copy or plan it again"
}

// If any of the file's lines makes it a restart, its last line shows that its end wasn't lost.
pub spec fn is_whole(text: Str) -> Bool {
  if has_continues(text.lines()) { ends_with_complete(text.lines()) } else { true }
}

spec fn has_continues(lines: [Str]) -> Bool {
  any line in lines { words.split(line) is ["continues", ..] }
}

// Only blank lines and comments come after the `complete` line.
spec fn ends_with_complete(lines: [Str]) -> Bool {
  any index in 0..lines.size {
    words.split(lines[index]) is ["complete"]
      and every later in index + 1..lines.size { words.split(lines[later]).is_empty() }
  }
}

// The job knows whether these lines make it a restart, and whether they end with `complete`.
spec fn Job.reflects(self, lines: [Str]) -> Bool {
  (@continues is not none) == has_continues(lines) and @is_complete == ends_with_complete(lines)
}

pub fn parse(text: Str) -> Job {
  claim if succeeds { not result.program.last_state().in_operation }
  claim if succeeds { result.reflects(text.lines()) }

  var parsed: Job? = none
  for index, line in text.lines() {
    invariant match parsed {
      some(job) => job.reflects(text.lines()[..index]) and job.lines.all(number => number <= index)
      none => every earlier in text.lines()[..index] { words.split(earlier).is_empty() }
    }

    line_words = words.split(line)
    if line_words.is_empty() { continue }

    {
      if edit parsed is some(job) {
        job.add_line(line_words, index + 1)
      } else {
        parsed = Job.new(stock.parse(line_words))
      }
    } catch e {
      fail match e {
        Mistake(mistake) => BadJob { line: index + 1, message: mistake.message }
        Refusal(refusal) => BadJob { line: index + 1, message: refusal.message }
      }
    }
  }

  job = take parsed else fail BadJob { line: 1, message: "the job has no `stock` line" }
  if job.program.last_state().in_operation and job.lines.last() is some(line) {
    fail BadJob { line, message: Refusal.unended_operation.message }
  }

  job
}

fn Job.new(block: Stock) -> Job {
  Job { program: Program.new(block), lines: [], metal: Grid.uncut(block) }
}

fn Job.add_line(edit self, line: [Str], number: Size) {
  proved require every earlier in @lines { earlier < number }

  if @is_complete {
    fail words.mistake("only blank lines and comments may follow `complete`")
  }

  match line {
    ["continues", ..] if @continues is none => @continues = continuation.parse(line)
    ["metal", ..] => grid_text.read_line(edit @metal, line[1..])
    ["complete"] => @is_complete = true
    else => {
      @program.add(command.parse(line))
      @lines.push(number)
    }
  }
}

// These rules aren't in `parse`, since a mill can be loaded with a saved piece, which has nothing
// to run, and a journal can hold an older restart, which has no `complete` line.
pub fn Job.check_runnable(self) {
  if @continues is not none and not @is_complete { fail CutShort {} }
  if @program.commands.is_empty() { fail BadJob { line: 1, message: Refusal.not_homed.message } }
}

pub fn Job.tally(self, confirmed: Size) -> Text {
  "{confirmed.with_commas()} of {@program.size().with_noun("command", "commands")} confirmed"
}

// Returns the index of the command that's on this line, or else is the next after it.
pub fn Job.commands_before(self, line: Int) -> Size {
  claim result == @lines.size or @lines[result] >= line
  claim every index in 0..result { @lines[index] < line }

  @lines.find_where(own => own >= line) else @lines.size
}

// Says where the commands from `start` up to `end` are in the job's file.
pub fn Job.describe_lines(self, start: Size, end: Size) -> Text {
  require start < end <= @lines.size

  if end - start == 1 {
    "line {@lines[start]}"
  } else {
    "lines {@lines[start]} to {@lines[end - 1]}"
  }
}
