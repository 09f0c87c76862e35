import ./job

// The operation is commands 5 to 8.
fn sample() -> Program {
  job.parse("""
    stock 10 10 5 cell 1 clearance 5
    home
    tool 1 diameter 4
    spindle 300
    feed 210
    rapid x 5 y 5 z 7
    unrepeatable tap
    cut z 1
    cut z 7
    end
    spindle 0
    home
    """).program
}

fn limit(sent: Size, confirmed: Size, is_stopping: Bool) -> Size {
  Progress { sent, confirmed }.send_limit(sample(), 3, is_stopping)
}

test "the feeder keeps the buffer full" {
  expect limit(0, 0, false) == 3 and limit(3, 1, false) == 4 and limit(10, 10, false) == 11
}

test "an unrepeatable operation waits until the buffer is empty" {
  expect limit(5, 4, false) == 5 and limit(5, 5, false) == 8
  expect not Progress { sent: 6, confirmed: 4 }.is_possible_for(sample())
}

test "a feeder that's stopping finishes an operation, and doesn't start one" {
  expect limit(3, 2, true) == 3 and limit(5, 5, true) == 5 and limit(8, 8, true) == 9
}
