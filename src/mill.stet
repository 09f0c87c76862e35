// A simulated mill, with a workpiece on its table.
//
// The mill knows the true height of the metal at the middle of each cell. It works that out without
// the feeder's geometry, so that the tests can judge one by the other.
import ./command { Command }
import ./grid { Grid }
import ./state { Refusal, State }
import ./sweep { Sweep }
import ./units { Point }

// These are in millimeters per minute.
const rapid_rate = 5000
const lift_rate = 300

const tool_change_time = 5s

pub type Mill { pub readonly state: State, pub readonly piece: Grid, is_homed: Bool = false }

// The mill has refused a command, or has stopped just short of a crash.
pub data Alarm { message: Text }

pub fn Mill.new(take piece: Grid) -> Mill {
  Mill { state: State { tip: piece.stock.home() }, piece }
}

// Forgets every setting, as a controller does when it loses its computer. The tool stays where it
// is, which may be deep in the metal.
pub fn Mill.reset(edit self) {
  @state = State { tip: @state.tip }
  @is_homed = false
}

// Returns how long the command takes.
pub fn Mill.run(edit self, next: Command) -> Duration {
  if next is :home { @is_homed = true }
  if not @is_homed { fail Alarm { message: Refusal.not_homed.message } }
  after = @state.after(next, @piece.stock) catch refusal { fail Alarm { message: refusal.message } }

  if next is :rapid(_) | :cut(_) {
    tool = @state.tool else panic("a move without a tool is refused")
    move = Sweep { from: @state.tip, to: after.tip, diameter: tool.diameter }
    if next is :cut(_) {
      @cut(move)
    } else if @hits_metal(move) {
      fail Alarm { message: "a rapid move would hit metal" }
    }
  }

  duration = time_taken(next, @state, after.tip)
  @state = after
  duration
}

fn time_taken(next: Command, before: State, to: Point) -> Duration {
  from = before.tip
  match next {
    :rapid(_) => travel_time(from, to, rapid_rate)
    :cut(_) => travel_time(from, to, before.feed else panic("a cut without a feed is refused"))
    :home => {
      lifted = Point { ..from, z: max(from.z, to.z) }
      travel_time(from, lifted, lift_rate) + travel_time(lifted, to, rapid_rate)
    }
    :tool(_) => tool_change_time
    :offset(_) | :length(_) | :spindle(_) | :feed(_) | :coolant(_) | :unrepeatable(_) | :end => 0s
  }
}

fn travel_time(from: Point, to: Point, rate: Int) -> Duration {
  microns = from.distance_to(to).to_int() else panic("the mill's reach is finite")
  60ms * microns / rate
}

// The cutter counts as a hair wider than it is, so that rounding can't decide a point on its rim.
fn Mill.cut(edit self, move: Sweep) {
  radius = F64(move.diameter) / 2.0 + 0.0001
  rows = @piece.rows_under(move.bounds())
  columns = @piece.columns_under(move.bounds())
  for row in rows.start..rows.end {
    for column in columns.start..columns.end {
      if @piece.heights[row][column] <= move.lowest_z() { continue }
      z = @lowest_pass(move, radius, row, column) else continue
      @piece.lower(row, column, z.round().to_int_clamped(0, @piece.stock.top))
    }
  }
}

// Brushing the metal by less than a micron isn't a crash.
fn Mill.hits_metal(self, move: Sweep) -> Bool {
  radius = F64(move.diameter - 1) / 2.0
  rows = @piece.rows_under(move.bounds())
  columns = @piece.columns_under(move.bounds())
  for row in rows.start..rows.end {
    for column in columns.start..columns.end {
      height = @piece.heights[row][column]
      if height == 0 or height <= move.lowest_z() { continue }
      if @lowest_pass(move, radius, row, column) is some(z) and z < F64(height - 1) { return true }
    }
  }

  false
}

// Returns the lowest that the cutter gets while it's over the middle of a cell, if it ever is.
fn Mill.lowest_pass(self, move: Sweep, radius: F64, row: Int, column: Int) -> F64? {
  block = @piece.stock
  x = middle(column, block.cell, block.width) - F64(move.from.x)
  y = middle(row, block.cell, block.depth) - F64(move.from.y)
  (east, north) = (F64(move.to.x - move.from.x), F64(move.to.y - move.from.y))
  length = (east * east + north * north).sqrt()
  if length == 0.0 {
    return if x * x + y * y <= radius * radius { F64(move.lowest_z()) } else { none }
  }

  ahead = (x * east + y * north) / length
  aside = (y * east - x * north) / length
  if aside.abs() > radius { return none }
  half_chord = (radius * radius - aside * aside).sqrt()
  enters = max(ahead - half_chord, 0.0)
  leaves = min(ahead + half_chord, length)
  if enters > leaves { return none }
  slope = F64(move.to.z - move.from.z) / length
  F64(move.from.z) + min(slope * enters, slope * leaves)
}

// The last cell may hang over the stock's edge, and that part of it holds no metal.
fn middle(index: Int, cell: Int, edge: Int) -> F64 {
  F64(index * cell + min((index + 1) * cell, edge)) / 2.0
}
