// Builds the commands that take a mill that has forgotten everything to the entry point.
import ./command { Command, Target }
import ./grid { Grid }
import ./program { Program }
import ./state { State }
import ./sweep { Sweep }
import ./units { Coordinate, Point }

// Inside the stock, the last rapid move stops this many microns above the highest metal.
const margin = 1000

// Nobody knows where the tool is, so the approach begins with `home`, which lifts it at a feed
// rate.
pub fn build(metal: Grid, goal: State) -> Program {
  require not goal.in_operation and (goal.is_above(metal.stock) or goal.can_cut())
  proved require goal.tool is not none or goal.tip == metal.stock.home()

  claim never fails
  claim never panics
  claim if succeeds { result.stock == metal.stock and result.last_state() == goal }
  claim if succeeds { result.commands.first() == some(Command.home) }
  claim if succeeds { sets_up(result, goal) }
  claim if succeeds {
    every index in 0..result.commands.size { is_harmless(result, index, metal, goal) }
  }

  var approach = Program.new(metal.stock)
  approach.add(:home)
  if goal.tool is some(tool) { approach.add(:tool(tool)) }
  approach.add(:offset(goal.offset))
  approach.add(:length(goal.length))
  if goal.feed is some(rate) { approach.add(:feed(rate)) }
  approach.add(:spindle(goal.spindle))
  approach.add(:coolant(goal.has_coolant))
  if goal.tip == metal.stock.home() { return approach }

  hover = hover_height(metal, goal)
  approach.add(:rapid(Target { x: goal.tip.x - goal.offset.x, y: goal.tip.y - goal.offset.y }))
  approach.add(:rapid(at_height(hover, goal)))
  if goal.tip.z < hover { approach.add(:cut(at_height(goal.tip.z, goal))) }
  approach
}

// A rapid move stays above all the metal that may be near it, and only goes sideways at the safe
// height, where there are no clamps. A cut only goes straight down to the goal, with the goal's
// tool and settings. The tool is only changed at home.
pub spec fn is_harmless(approach: Program, index: Int, metal: Grid, goal: State) -> Bool {
  0 <= index < approach.commands.size and match approach.commands[index] {
    :rapid(_) => approach.sweep(index) is some(move)
      and metal.is_clear_above(move.bounds(), move.lowest_z() - 1)
      and (is_vertical(move) or move.lowest_z() >= metal.stock.top + metal.stock.clearance)
    :cut(_) => approach.sweep(index) is some(move)
      and approach.states[index + 1] == goal
      and is_vertical(move)
      and move.from.z > move.to.z
    :home => index == 0
    :tool(_) => approach.states[index].tip == metal.stock.home()
    :unrepeatable(_) | :end => false
    :offset(_) | :length(_) | :spindle(_) | :feed(_) | :coolant(_) => true
  }
}

spec fn is_vertical(move: Sweep) -> Bool { move.from.x == move.to.x and move.from.y == move.to.y }

// The program begins by going home, and giving each of the goal's settings.
pub spec fn sets_up(way_in: Program, goal: State) -> Bool {
  next = way_in.commands
  after_tool = if goal.tool is none { 1 } else { 2 }
  size = setup_size(goal)
  size <= next.size
    and next[0] is :home
    and (if goal.tool is some(tool) { next[1] == :tool(tool) })
    and next[after_tool] == :offset(goal.offset)
    and next[after_tool + 1] == :length(goal.length)
    and (if goal.feed is some(rate) { next[after_tool + 2] == :feed(rate) })
    and next[size - 2] == :spindle(goal.spindle)
    and next[size - 1] == :coolant(goal.has_coolant)
}

// The program's settings replace all those of a mill that's in the state `before`.
pub spec fn takes_over(way_in: Program, before: State, goal: State) -> Bool {
  sets_up(way_in, goal) and not before.in_operation and before.is_covered_by(goal)
}

spec fn setup_size(goal: State) -> Int {
  5 + (if goal.tool is none { 0 } else { 1 }) + (if goal.feed is none { 0 } else { 1 })
}

spec fn has_part(whole: Program, at: Int, part: Program) -> Bool {
  whole.stock == part.stock
    and 0 <= at
    and at + part.commands.size <= whole.commands.size
    and every index in 0..part.commands.size { whole.commands[at + index] == part.commands[index] }
}

// In the middle of a job, the mill hasn't forgotten its settings. Once an approach has given its
// own, it passes through the same states there as it does alone.
pub proof fn works_in_mid_job(way_in: Program, goal: State, whole: Program, at: Int, index: Int) {
  require has_part(whole, at, way_in) and takes_over(way_in, whole.states[at], goal)
  require setup_size(goal) <= index <= way_in.commands.size

  claim whole.states[at + index] == way_in.states[index]

  if index > setup_size(goal) {
    works_in_mid_job(way_in, goal, whole, at, index - 1)
  } else {
    // Alone or in mid-job, the settings lead to the same state.
    setup_reaches(way_in, goal, way_in, 0)
    setup_reaches(way_in, goal, whole, at)
  }
}

proof fn setup_reaches(way_in: Program, goal: State, whole: Program, at: Int) {
  require has_part(whole, at, way_in) and takes_over(way_in, whole.states[at], goal)

  claim whole.states[at + setup_size(goal)]
    == State { ..goal, tip: whole.stock.home(), in_operation: false }
}

pub proof fn rapid_misses_metal(
  approach: Program,
  index: Int,
  metal: Grid,
  goal: State,
  point: Point,
) {
  require is_harmless(approach, index, metal, goal) and approach.commands[index] is :rapid(_)
  require approach.touches(index, point)

  claim not metal.holds(point)

  if approach.sweep(index) is some(move) { sweep.touches_only_in_bounds(move, point) }
}

// How low the tool can go over the goal by a rapid move.
fn hover_height(metal: Grid, goal: State) -> Coordinate {
  if goal.is_above(metal.stock) { return goal.tip.z }
  tool = goal.tool else panic("only a tool can leave home")
  footprint = Sweep { from: goal.tip, to: goal.tip, diameter: tool.diameter }.bounds()
  max(goal.tip.z, metal.highest_in(footprint) + margin)
}

fn at_height(z: Coordinate, goal: State) -> Target { Target { z: z - goal.offset.z - goal.length } }
