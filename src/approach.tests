import ./carving
import ./job

const setup = """
  stock 30 30 10 cell 1 clearance 5
  home
  tool 1 diameter 20
  spindle 900
  feed 100
  rapid x 15 y 15
  cut z 4
  rapid z 12
  tool 2 diameter 4
  offset x 15 y 15 z 10
  length 0.5
  spindle 7000
  coolant on

  """

const settings = """
  home
  tool 2 diameter 4
  offset x 15 y 15 z 10
  length 0.5
  feed 100
  spindle 7000
  coolant on

  """

// Returns the approach to where the job ends.
fn approach_after(text: Str) -> Text {
  done = job.parse(text)
  approach = build(carving.metal_after(done, done.program.size()), done.program.last_state())
  approach.commands.map(next => next.line()).join("\n")
}

test "in an open pocket, the tool comes down quickly to just above the floor" {
  expect approach_after(setup + "cut x 1 y 0 z -7.5")
    == settings + "rapid x 1 y 0\nrapid z -5.5\ncut z -7.5"
}

test "beside a wall, it feeds down from above the wall" {
  expect approach_after(setup + "rapid x 8\ncut z -6.5")
    == settings + "rapid x 8 y 0\nrapid z 0.5\ncut z -6.5"
}

test "it needs no cut to reach a place that's well clear" {
  expect approach_after(setup + "rapid z -3") == settings + "rapid x 0 y 0\nrapid z -3"
}

test "before the first tool, there's nowhere to go but home" {
  expect approach_after("stock 9 9 9 cell 1 clearance 5\nhome")
    == "home\noffset x 0 y 0 z 0\nlength 0\nspindle 0\ncoolant off"
}

test "the furthest place can be named under the largest offsets" {
  far = "offset x 0 y 0 z 0\nlength 0\ncut x 2000 y -2000 z -2000\n"
  expect approach_after(setup + far + "offset x -2000 y 2000 z 2000\nlength 2000")
    .ends_with("rapid x 4000 y -4000\nrapid z -3999\ncut z -6000")
}
