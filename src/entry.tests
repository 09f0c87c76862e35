import ./job

// The comments give each command's index.
fn sample() -> Program {
  job.parse("""
    stock 20 10 5 cell 1 clearance 5
    home
    tool 1 diameter 4
    spindle 9000
    feed 600
    rapid x 3 y 3 z 6
    cut z 3           # 5
    cut x 8
    cut x 10
    cut x 12
    spindle 0
    rapid x 4         # 10
    spindle 9000
    cut y 4
    rapid z 6
    unrepeatable tap  # 14
    cut z 1
    cut z 6
    end
    cut z 3           # 18
    home
    """).program
}

const tap = Operation { name: "tap", start: 14, end: 18 }

fn entry_at(confirmed: Size, sent: Size, verdict: Verdict? = none) -> Size {
  choose(sample(), Progress { sent, confirmed }, verdict)
}

test "it backs up over a tool's diameter of confirmed cuts, however much was sent" {
  expect entry_at(9, each(9..=14)) == 7
  expect entry_at(8, 8) == 6 and entry_at(7, 9) == 6
}

test "it backs up no further than the way into the stock" {
  expect entry_at(6, 9) == 5 and entry_at(5, 9) == 5 and entry_at(0, 4) == 0
}

test "a rapid move is no run-up, and the tool doesn't enter with its spindle stopped" {
  expect entry_at(each(10..=13), 14) == 7
}

test "it doesn't back up into an operation that has finished" {
  expect entry_at(each(18, 19), 20) == 18
}

test "an operation that hasn't been sent needs no verdict, and takes none" {
  expect entry_at(14, 14) == 14
  expect entry_at(14, 14, :done("tap")) fails :nothing_in_doubt
  expect entry_at(18, 18, :redo("tap")) fails :nothing_in_doubt
}

test "an operation that may have started goes to the machinist" {
  confirmed = each(14..18)
  sent = each(max(confirmed, 15)..=20)
  expect entry_at(confirmed, sent) fails :needs_machinist(asked) and asked == tap
  expect entry_at(confirmed, sent, :done("other")) fails :needs_machinist(_)
  expect entry_at(confirmed, sent, :done("tap")) == 18
  expect entry_at(confirmed, sent, :redo("tap")) == 14
}
