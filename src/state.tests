import ./job
import ./mill { Mill }
import ./reference { Reference }
import ./words

const stock_line = "stock 3 3 4 cell 1 clearance 2.5"

// These meet the top of the stock and the ends of the mill's reach, alone and added together.
const lengths: List<Text> = ["0", "4", "4.001", "-0.001", "0.001", "-1.25", "9.5", "2000", "-2000"]

type Length = Int where 0 <= it < 9
type Setting = Int where 1 <= it <= 3

type Line =
  | home
  | tool(Setting)
  | offset(Length, Length, Length)
  | length(Length)
  | spindle(Setting)
  | feed(Setting)
  | coolant(Bool)
  | rapid(Length?, Length?, Length)
  | cut(Length?, Length?, Length)
  | level_cut(Length, Length?)
  | unrepeatable
  | end

fn axis_words(name: Str, length: Length?) -> Text {
  length.map(index => " {name} {lengths[index]}") else ""
}

fn axes(x: Length?, y: Length?, z: Length?) -> Text {
  axis_words("x", x) + axis_words("y", y) + axis_words("z", z)
}

fn Line.written(self) -> Text {
  match self {
    :home => "home"
    :tool(number) => "tool {number} diameter 1.{number}"
    :offset(x, y, z) => "offset{axes(x, y, z)}"
    :length(length) => "length {lengths[length]}"
    :spindle(setting) => "spindle {(setting - 2) * 500}"
    :feed(setting) => "feed {setting * 70}"
    :coolant(is_on) => if is_on { "coolant on" } else { "coolant off" }
    :rapid(x, y, z) => "rapid{axes(x, y, z)}"
    :cut(x, y, z) => "cut{axes(x, y, z)}"
    :level_cut(x, y) => "cut{axes(x, y, none)}"
    :unrepeatable => "unrepeatable tap"
    :end => "end"
  }
}

fn expect_agreement(actual: State, expected: Reference) {
  expect [actual.tip.x, actual.tip.y, actual.tip.z] == expected.tip
  expect [actual.offset.x, actual.offset.y, actual.offset.z] == expected.offset
  expect (actual.tool?.number else 0) == expected.tool
  expect (actual.tool?.diameter else 0) == expected.diameter
  expect actual.length == expected.length and actual.spindle == expected.spindle
  expect (actual.feed else 0) == expected.feed and actual.has_coolant == expected.has_coolant
  expect actual.in_operation == (expected.operation is not none)
}

test "the planner and the mill do with each line what the reference does" (
  is_set_up: Bool,
  lines: List<Line>,
) {
  // With no metal, the mill has no reason of its own for an alarm.
  start = job.parse("{stock_line}\nmetal 0 3*0\nmetal 1 3*0\nmetal 2 3*0")
  var planned = copy start.program, machine = Mill.new(start.metal)
  var expected = Reference.new(stock_line)
  setup: List<Line> = if is_set_up { [:home, :tool(1), :spindle(3), :feed(1)] } else { [:home] }
  for line in setup + lines {
    next = command.parse(words.split(line.written()))
    if expected.after(line.written()) is some(after) {
      expected = after
      planned.add(next)
      _ = machine.run(next)
    } else {
      expect planned.add(next) fails _
      expect machine.run(next) fails _
    }

    expect_agreement(planned.last_state(), expected)
    expect_agreement(machine.state, expected)
  }
}

const example: Str = embed "../examples/reel-plate.job"

test "the example job means what the reference says" {
  states = job.parse(example).program.states
  steps = reference.steps(example)
  expect states.size == steps.size + 1
  for index, step in steps { expect_agreement(states[index + 1], step.after) }
}
