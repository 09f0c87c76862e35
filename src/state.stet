// What each command does to the mill's settings and position.
import ./command { Command, FeedRate, Rpm, Target, Tool, WorkCoordinate }
import ./stock { Stock }
import ./units { Coordinate, Point }

// `tip` is where the middle of the tool's end really is, so the offsets are already in it.
pub data State {
  tip: Point,
  tool: Tool? = none,
  offset: Point = Point { x: 0, y: 0, z: 0 },
  length: Coordinate = 0,
  spindle: Rpm = 0,
  feed: FeedRate? = none,
  has_coolant: Bool = false,
  in_operation: Bool = false,  // between `unrepeatable` and `end`
}

pub table Refusal      | message: Str {
  not_homed            | "the first command has to be `home`"
  no_tool              | "a move needs a tool"
  spindle_stopped      | "a cut needs the spindle to be turning"
  no_feed              | "a cut needs a feed rate"
  out_of_reach         | "the mill only reaches 2000 mm from the stock's corner"
  low_tool_change      | "the tool has to be above the stock to be changed"
  low_operation        | "an unrepeatable operation has to begin and end above the stock"
  unended_operation    | "the last unrepeatable operation has no `end`"
  outside_an_operation | "this `end` has no `unrepeatable`"
}

pub fn State.is_above(self, block: Stock) -> Bool { @tip.z > block.top }

pub fn State.can_cut(self) -> Bool { @spindle != 0 and @feed is not none }

pub fn State.after(self, next: Command, block: Stock) -> State {
  if @refusal(next, block) is some(reason) { fail reason }

  match next {
    :home => State { ..self, tip: block.home() }
    :tool(tool) => State { ..self, tool, length: 0, spindle: 0 }
    :offset(offset) => State { ..self, offset }
    :length(length) => State { ..self, length }
    :spindle(spindle) => State { ..self, spindle }
    :feed(feed) => State { ..self, feed }
    :coolant(has_coolant) => State { ..self, has_coolant }
    :rapid(target) | :cut(target) => State { ..self, tip: @destination(target) }
    :unrepeatable(_) => State { ..self, in_operation: true }
    :end => State { ..self, in_operation: false }
  }
}

// Tool changes and the edges of operations are kept above the stock, so that a restart always has
// a place to enter that's after them.
fn State.refusal(self, next: Command, block: Stock) -> Refusal? {
  match next {
    :tool(_) if not @is_above(block) => :low_tool_change
    :rapid(_) | :cut(_) if @tool is none => :no_tool
    :cut(_) if @spindle == 0 => :spindle_stopped
    :cut(_) if @feed is none => :no_feed
    :unrepeatable(_) if @in_operation => :unended_operation
    :end if not @in_operation => :outside_an_operation
    :unrepeatable(_) | :end if not @is_above(block) => :low_operation
    else => none
  }
}

fn State.destination(self, target: Target) -> Point {
  Point {
    x: along_axis(@tip.x, target.x, @offset.x),
    y: along_axis(@tip.y, target.y, @offset.y),
    z: along_axis(@tip.z, target.z, @offset.z + @length),
  }
}

fn along_axis(current: Coordinate, wanted: WorkCoordinate?, offset: WorkCoordinate) -> Coordinate {
  position = wanted else return current
  Coordinate.of(position + offset) else fail Refusal.out_of_reach
}
