// What each command does to the mill's settings and position.
import ./command { Command, FeedRate, Rpm, Target, Tool, WorkCoordinate }
import ./stock { Stock }
import ./units { Coordinate, Point }

// `tip` is where the middle of the tool's end really is, so the offsets are already in it.
pub data State {
  tip: Point,
  tool: Tool? = none,
  offset: Point = Point { x: 0, y: 0, z: 0 },
  length: Coordinate = 0,
  spindle: Rpm = 0,
  feed: FeedRate? = none,
  has_coolant: Bool = false,
  in_operation: Bool = false,  // between `unrepeatable` and `end`
}

pub table Refusal      | message: Str {
  not_homed            | "the first command has to be `home`"
  no_tool              | "a move needs a tool"
  spindle_stopped      | "a cut needs the spindle to be turning"
  no_feed              | "a cut needs a feed rate"
  out_of_reach         | "the mill only reaches 2000 mm from the stock's corner"
  low_tool_change      | "the tool has to be above the stock to be changed"
  low_operation        | "an unrepeatable operation has to begin and end above the stock"
  unended_operation    | "the last unrepeatable operation has no `end`"
  outside_an_operation | "this `end` has no `unrepeatable`"
}

pub fn State.is_above(self, block: Stock) -> Bool { @tip.z > block.top }

pub fn State.can_cut(self) -> Bool { @spindle != 0 and @feed is not none }

// No command takes away the tool or the feed rate, so the other state has to have its own.
pub spec fn State.is_covered_by(self, other: State) -> Bool {
  (@tool is none or other.tool is not none) and (@feed is none or other.feed is not none)
}

pub fn State.after(self, next: Command, block: Stock) -> State {
  // The planner and the mill both run this, so neither would notice a slip in it. These claims say
  // what README.md does, for one part of the state at a time.
  claim succeeds == @allows(next, block)
  claim if succeeds {
    result.tool == if next is :tool(tool) { some(tool) } else { @tool }
  }

  claim if succeeds {
    result.offset == if next is :offset(offset) { offset } else { @offset }
  }

  claim if succeeds {
    result.feed == if next is :feed(rate) { some(rate) } else { @feed }
  }

  claim if succeeds {
    result.has_coolant == if next is :coolant(is_on) { is_on } else { @has_coolant }
  }

  claim if succeeds {
    result.length == match next {
      :length(length) => length
      :tool(_) => 0
      else => @length
    }
  }

  claim if succeeds {
    result.spindle == match next {
      :spindle(rpm) => rpm
      :tool(_) => 0
      else => @spindle
    }
  }

  claim if succeeds {
    result.in_operation == (next is :unrepeatable(_) or (@in_operation and next is not :end))
  }

  claim if succeeds {
    (result.tip.x, result.tip.y, result.tip.z) == match next {
      :home => (0, 0, block.top + block.clearance)
      :rapid(target) | :cut(target) => @aim(target)
      else => (@tip.x, @tip.y, @tip.z)
    }
  }

  if @refusal(next, block) is some(reason) { fail reason }

  match next {
    :home => State { ..self, tip: block.home() }
    :tool(tool) => State { ..self, tool, length: 0, spindle: 0 }
    :offset(offset) => State { ..self, offset }
    :length(length) => State { ..self, length }
    :spindle(spindle) => State { ..self, spindle }
    :feed(feed) => State { ..self, feed }
    :coolant(has_coolant) => State { ..self, has_coolant }
    :rapid(target) | :cut(target) => State { ..self, tip: @destination(target) }
    :unrepeatable(_) => State { ..self, in_operation: true }
    :end => State { ..self, in_operation: false }
  }
}

// Where a move would end, whether or not the mill can reach that far.
spec fn State.aim(self, target: Target) -> (Int, Int, Int) {
  (
    if target.x is some(x) { x + @offset.x } else { @tip.x },
    if target.y is some(y) { y + @offset.y } else { @tip.y },
    if target.z is some(z) { z + @offset.z + @length } else { @tip.z },
  )
}

spec fn State.can_move_to(self, target: Target) -> Bool {
  (x, y, z) = @aim(target)
  @tool is not none and max(x.abs(), max(y.abs(), z.abs())) <= 2_000_000
}

spec fn State.allows(self, next: Command, block: Stock) -> Bool {
  match next {
    :tool(_) => @tip.z > block.top
    :rapid(target) => @can_move_to(target)
    :cut(target) => @can_move_to(target) and @spindle != 0 and @feed is not none
    :unrepeatable(_) => @tip.z > block.top and not @in_operation
    :end => @tip.z > block.top and @in_operation
    :home | :offset(_) | :length(_) | :spindle(_) | :feed(_) | :coolant(_) => true
  }
}

// Tool changes and the edges of operations are kept above the stock, so that a restart always has
// a place to enter that's after them.
fn State.refusal(self, next: Command, block: Stock) -> Refusal? {
  match next {
    :tool(_) if not @is_above(block) => :low_tool_change
    :rapid(_) | :cut(_) if @tool is none => :no_tool
    :cut(_) if @spindle == 0 => :spindle_stopped
    :cut(_) if @feed is none => :no_feed
    :unrepeatable(_) if @in_operation => :unended_operation
    :end if not @in_operation => :outside_an_operation
    :unrepeatable(_) | :end if not @is_above(block) => :low_operation
    else => none
  }
}

fn State.destination(self, target: Target) -> Point {
  Point {
    x: along_axis(@tip.x, target.x, @offset.x),
    y: along_axis(@tip.y, target.y, @offset.y),
    z: along_axis(@tip.z, target.z, @offset.z + @length),
  }
}

fn along_axis(current: Coordinate, wanted: WorkCoordinate?, offset: WorkCoordinate) -> Coordinate {
  position = wanted else return current
  Coordinate.of(position + offset) else fail Refusal.out_of_reach
}
