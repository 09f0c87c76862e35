// The comments give each command's index.
fn sample() -> Job {
  job.parse("""
    stock 20 10 5 cell 1 clearance 5
    home
    tool 1 diameter 4
    spindle 9000
    feed 600
    rapid x 3 y 3 z 6
    cut z 3           # 5
    cut x 8
    cut x 10
    cut x 12
    spindle 0
    rapid x 4         # 10
    spindle 9000
    cut y 4
    rapid z 6
    unrepeatable tap  # 14
    cut z 1
    cut z 6
    end
    cut z 3           # 18
    home
    """)
}

const tap = Operation { name: "tap", start: 14, end: 18 }

fn entry_at(confirmed: Size, sent: Size, verdicts: [(Text, Verdict)] = []) -> Size {
  choose(sample(), Progress { sent, confirmed }, Map.of_pairs(verdicts)).entry
}

test "it backs up over a tool's diameter of confirmed cuts, however much was sent" {
  expect entry_at(9, each(9..=14)) == 7
  expect entry_at(8, 8) == 6 and entry_at(7, 9) == 6
}

test "it backs up no further than the way into the stock" {
  expect entry_at(6, 9) == 5 and entry_at(5, 9) == 5 and entry_at(0, 4) == 0
}

test "a rapid move is no run-up, and the tool doesn't enter with its spindle stopped" {
  expect entry_at(each(10..=13), 14) == 7
}

test "it doesn't back up into an operation that has finished" {
  expect entry_at(each(18, 19), 20) == 18
}

test "an operation that hasn't been sent needs no verdict, and takes none" {
  expect entry_at(14, 14) == 14
  expect entry_at(14, 14, [("tap", :done)]) fails :nothing_in_doubt
  expect entry_at(18, 18, [("tap", :redo)]) fails :nothing_in_doubt
}

test "an operation that may have started goes to the machinist" {
  confirmed = each(14..18)
  sent = each(max(confirmed, 15)..=20)
  expect entry_at(confirmed, sent) fails :needs_machinist(asked) and asked == [tap]
  expect entry_at(confirmed, sent, [("other", :done)]) fails :needs_machinist(_)
  expect entry_at(confirmed, sent, [("tap", :done)]) == 18
  expect entry_at(confirmed, sent, [("tap", :redo)]) == 14
}

// A command's line is two more than its index.
fn three_holes() -> Job {
  job.parse("""
    stock 20 10 5 cell 1 clearance 5
    home
    unrepeatable tap   # 1
    end
    unrepeatable ream  # 3
    end
    coolant on
    unrepeatable tap   # 6
    coolant off
    end
    """)
}

fn names_in_doubt(confirmed: Size, sent: Size) -> Text {
  operations = operations_in_doubt(three_holes(), Progress { sent, confirmed })
  operations.map(operation => operation.name).join(" ")
}

test "each operation that was sent and hasn't ended is in doubt, and a shared name gets a line" {
  expect names_in_doubt(each(0..=2), each(7..=9)) == "tap@3 ream tap@8"
  expect names_in_doubt(each(0..=2), each(4..=6)) == "tap ream"
  expect names_in_doubt(each(3, 4), 9) == "ream tap"
  expect names_in_doubt(each(5..=8), 9) == "tap"
  expect names_in_doubt(9, 9) == "" and names_in_doubt(5, 6) == ""
}

// Returns the entry, and where each later operation that's left out starts.
fn decide(confirmed: Size, verdicts: [(Text, Verdict)]) -> Text {
  choice = choose(three_holes(), Progress { sent: 9, confirmed }, Map.of_pairs(verdicts))
  "{choice.entry} {choice.left_out.map(operation => operation.start)}"
}

test "only an operation that's under way or about to start decides the entry" {
  expect decide(0, [("tap@3", :done), ("ream", :redo), ("tap@8", :done)]) == "0 [1, 6]"
  expect decide(each(1, 2), [("tap@3", :done), ("ream", :done), ("tap@8", :redo)]) == "3 [3]"
  expect decide(each(1, 2), [("tap@3", :redo), ("ream", :redo), ("tap@8", :done)]) == "1 [6]"
}

test "a missing verdict is asked for before a stray one is refused" {
  expect decide(0, [("tap", :done), ("ream", :redo)]) fails :needs_machinist(asked)
    and asked.map(operation => operation.name).join(" ") == "tap@3 tap@8"
  expect decide(5, [("tap@8", :done)]) fails :needs_machinist(_)
  expect decide(5, [("tap", :done), ("ream", :redo)]) fails :not_in_doubt(name) and name == "ream"
}

// In the sample, a command's line is two more than its index.
fn enter(line: Int, confirmed: Size, sent: Size, verdicts: [(Text, Verdict)] = []) -> Choice {
  choose(sample(), Progress { sent, confirmed }, Map.of_pairs(verdicts), line)
}

test "a chosen line is entered without backing up, unless it's later than the usual one" {
  index = each(0..=7)
  expect enter(index + 2, 9, 14).entry == index and enter(1, 9, 14).entry == 0
  expect enter(each(10..=21), 9, 14) fails BadEntry.too_late(9)
  expect enter(each(22, Int.max_value()), 9, 14) fails BadEntry.no_command
}

test "a chosen line can't be in the stock with the spindle stopped, or inside an operation" {
  stopped = each(12, 13)
  expect enter(stopped, 14, 14) fails BadEntry.cannot_cut(line) and line == stopped
  expect enter(each(17..=19), 16, 18, [("tap", :done)]) fails BadEntry.in_operation(_)
}

test "a chosen line never leads back over an operation that has finished" {
  confirmed = each(18, 19)
  expect enter(each(1..=19), confirmed, 20) fails BadEntry.repeats_operation(19)
  expect enter(20, confirmed, 20).entry == 18
}

test "an operation in doubt after a chosen line still goes by its verdict" {
  (line, confirmed) = (each(7, 16), each(14..18))
  expect enter(line, confirmed, 18) fails Undecided.needs_machinist(_)
  expect enter(line, confirmed, 18, [("tap", :done)]) == Choice { entry: line - 2, left_out: [tap] }
  expect enter(line, confirmed, 18, [("tap", :redo)]) == Choice { entry: line - 2, left_out: [] }
}

test "the verdict decides how late a chosen line may be" {
  expect enter(20, 16, 18, [("tap", :done)]) == Choice { entry: 18, left_out: [] }
  expect enter(20, 16, 18, [("tap", :redo)]) fails BadEntry.too_late(16)
}
