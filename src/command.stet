// The commands that the mill understands, and how they're written.
import ./units { Coordinate, Extent, Point, millimeters }
import ./words { mistake }

pub type ToolNumber = Int where 1 <= it <= 999
pub type Rpm = Int where -100_000 <= it <= 100_000  // A negative speed turns backward.
pub type FeedRate = Int where 1 <= it <= 100_000    // Millimeters per minute.

// A coordinate before the offsets are added. Its range is wide enough to name any place that the
// mill can reach, whatever the offsets are.
pub type WorkCoordinate = Int where -6_000_000 <= it <= 6_000_000

// A flat-ended cutter.
pub data Tool { number: ToolNumber, diameter: Extent }

// Where a move ends. An axis that's left out stays where it is.
pub data Target { x: WorkCoordinate? = none, y: WorkCoordinate? = none, z: WorkCoordinate? = none }
  where x is not none or y is not none or z is not none

pub type Command =
  | home
  | tool(Tool)
  | offset(Point)
  | length(Coordinate)
  | spindle(Rpm)
  | feed(FeedRate)
  | coolant(Bool)
  | rapid(Target)
  | cut(Target)
  | unrepeatable(Text)
  | end

pub fn parse(line: [Str]) -> Command {
  match line {
    ["home"] => :home
    ["tool", number, "diameter", diameter] =>
      :tool(Tool { number: words.whole_number(number, 1, 999), diameter: words.extent(diameter) })
    ["offset", "x", x, "y", y, "z", z] =>
      :offset(Point { x: words.coordinate(x), y: words.coordinate(y), z: words.coordinate(z) })
    ["length", length] => :length(words.coordinate(length))
    ["spindle", rpm] => :spindle(words.whole_number(rpm, -100_000, 100_000))
    ["feed", rate] => :feed(words.whole_number(rate, 1, 100_000))
    ["coolant", "on"] => :coolant(true)
    ["coolant", "off"] => :coolant(false)
    ["rapid", ..] => :rapid(parse_target(line[1..]))
    ["cut", ..] => :cut(parse_target(line[1..]))
    ["unrepeatable", name] => :unrepeatable(parse_name(name))
    ["end"] => :end
    else => fail words.not_a_command(line)
  }
}

fn parse_target(axes: [Str]) -> Target {
  if axes.is_empty() { fail mistake("a move needs at least one of x, y and z") }

  var x: WorkCoordinate? = none, y: WorkCoordinate? = none, z: WorkCoordinate? = none
  for pair in axes.chunks(2) {
    match pair {
      ["x", word] if x is none => x = parse_work_coordinate(word)
      ["y", word] if y is none => y = parse_work_coordinate(word)
      ["z", word] if z is none => z = parse_work_coordinate(word)
      else => fail mistake("a move takes x, y and z, each at most once and with a number")
    }
  }

  Target { x, y, z }
}

fn parse_work_coordinate(word: Str) -> WorkCoordinate { words.length(word, -6_000_000, 6_000_000) }

// The machinist types an operation's name in a shell, so it's kept to characters that are safe
// there.
fn parse_name(word: Str) -> Text {
  is_plain = word.bytes.all(c => c.is_letter() or c.is_digit() or c is '-' | '_')
  if not is_plain or word.starts_with("-") or word.size > 64 {
    fail mistake("a name has up to 64 letters, digits, _ and -, and doesn't start with -")
  }

  word
}

pub fn Command.line(self) -> Text {
  match self {
    :home => "home"
    :tool(tool) => "tool {tool.number} diameter {millimeters(tool.diameter)}"
    :offset(offset) => "offset {offset.axes()}"
    :length(length) => "length {millimeters(length)}"
    :spindle(rpm) => "spindle {rpm}"
    :feed(rate) => "feed {rate}"
    :coolant(is_on) => if is_on { "coolant on" } else { "coolant off" }
    :rapid(target) => "rapid{target.axes()}"
    :cut(target) => "cut{target.axes()}"
    :unrepeatable(name) => "unrepeatable {name}"
    :end => "end"
  }
}

fn Target.axes(self) -> Text { axis("x", @x) + axis("y", @y) + axis("z", @z) }

fn axis(name: Str, value: WorkCoordinate?) -> Text {
  if value is some(microns) { " {name} {millimeters(microns)}" } else { "" }
}
