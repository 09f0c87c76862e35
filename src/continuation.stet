// Reads and writes a restart's `continues` line, such as `continues a1 sent 48 confirmed 40`.
import ./progress { Progress }
import ./words

// The run that a restart follows, as its plan knew it: how far it had got, and the line that its
// tool was reported to have broken at.
pub data Continuation { run_id: Text, progress: Progress = Progress {}, broke: Int? = none }

pub fn Continuation.line(self) -> Text {
  report = if @broke is some(line) { " broke {line}" } else { "" }
  "continues {@run_id} sent {@progress.sent} confirmed {@progress.confirmed}{report}"
}

pub fn parse(line: [Str]) -> Continuation {
  // Older builds wrote no counts, and journals still hold their restarts.
  if line is ["continues", run_id] { return Continuation { run_id } }

  ["continues", run_id, "sent", sent_word, "confirmed", confirmed_word, ..] =
    line else fail words.not_a_command(line)
  broke_word: Str? = match line[6..] {
    [] => none
    ["broke", word] => word
    else => fail words.not_a_command(line)
  }

  sent = words.whole_number(sent_word, 0, Size.largest())
  confirmed = words.whole_number(confirmed_word, 0, sent)
  broke = broke_word.map(word => words.whole_number(word, 1, Size.largest()))
  Continuation { run_id, progress: Progress { sent, confirmed }, broke }
}

test "a `continues` line reads back as it was written" (progress: Progress, broke: Size?) {
  written = Continuation { run_id: "a1", progress, broke: broke.map(line => max(line, 1)) }
  expect parse(words.split(written.line())) == written
}
