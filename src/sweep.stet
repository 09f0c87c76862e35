// The space that a cutter passes through in one straight move.
import ./units { Coordinate, Extent, Point }

// A move is divided into this many steps, so that places along it can be tested exactly.
pub const steps = 1 << 20

pub type Step = Int where 0 <= it <= steps

pub data Sweep { from: Point, to: Point, diameter: Extent }

// A cell starts inside the stock, though it may end beyond it.
pub type CellStart = Int where 0 <= it < 1_000_000

// The ground that one cell of a grid stands on.
pub data Square { x: CellStart, y: CellStart, size: Extent }

// At some step, this point was inside the cutter, which goes up without end from its flat tip.
pub spec fn Sweep.touches(self, point: Point) -> Bool {
  any step in 0..=steps { @touches_at(step, point) }
}

spec fn Sweep.touches_at(self, step: Int, point: Point) -> Bool {
  place(@from.z, @to.z, step) <= point.z * steps and @reaches(step, point.x, point.y)
}

// At some step, the cutter stood over the whole square with its end at `height` or below.
pub spec fn Sweep.clears(self, square: Square, height: Int) -> Bool {
  any step in 0..=steps { @clears_at(step, square, height) }
}

spec fn Sweep.clears_at(self, step: Int, square: Square, height: Int) -> Bool {
  place(@from.z, @to.z, step) <= height * steps
    and @reaches(step, square.x, square.y)
    and @reaches(step, square.x + square.size, square.y)
    and @reaches(step, square.x, square.y + square.size)
    and @reaches(step, square.x + square.size, square.y + square.size)
}

spec fn Sweep.reaches(self, step: Int, x: Int, y: Int) -> Bool {
  across = x * steps - place(@from.x, @to.x, step)
  along = y * steps - place(@from.y, @to.y, step)
  4 * (across * across + along * along) <= (@diameter * steps) * (@diameter * steps)
}

// A coordinate of the cutter at a step, multiplied by `steps` to keep it whole.
spec fn place(from: Int, to: Int, step: Int) -> Int { from * steps + (to - from) * step }

// Returns the height that the move is sure to have cut the whole square down to. A square that's
// only partly cut may still hold metal at its old height, so the result for it is none.
//
// Floating point only suggests where to look, and an exact test decides.
pub fn Sweep.cleared_height(self, square: Square) -> Int? {
  claim if result is some(height) { @clears(square, height) }

  (lowest, middle) = try @likely_steps(square)
  var step = lowest
  if not @covers(lowest, square) {
    if not @covers(middle, square) { return none }
    step = middle
  }

  cleared = @from.z + ((@to.z - @from.z) * step).ceil_div(steps)

  // This is the step that `clears` asks for.
  prove @clears_at(step, square, cleared)
  cleared
}

fn Sweep.covers(self, step: Step, square: Square) -> Bool {
  right = square.x + square.size
  back = square.y + square.size
  @covers_point(step, square.x, square.y)
    and @covers_point(step, right, square.y)
    and @covers_point(step, square.x, back)
    and @covers_point(step, right, back)
}

fn Sweep.covers_point(self, step: Step, x: Coordinate, y: Coordinate) -> Bool {
  claim result == @reaches(step, x, y)

  across = i128((x - @from.x) * steps - (@to.x - @from.x) * step)
  along = i128((y - @from.y) * steps - (@to.y - @from.y) * step)
  diameter = i128(@diameter * steps)
  4 * (across * across + along * along) <= diameter * diameter
}

// Estimates the run of steps for which the cutter is over the whole square. Returns the step where
// the cutter is lowest, and the middle one in case rounding has put the first just outside the run.
fn Sweep.likely_steps(self, square: Square) -> (Step, Step)? {
  var first = 0.0, last = 1.0
  for x in [square.x, square.x + square.size] {
    for y in [square.y, square.y + square.size] {
      (enters, leaves) = try @time_over(x, y)
      first = max(first, enters)
      last = min(last, leaves)
      if first > last { return none }
    }
  }

  lowest = if @to.z < @from.z { (last * F64(steps)).floor() } else { (first * F64(steps)).ceil() }
  middle = (first + last) / 2.0 * F64(steps)
  (lowest.to_int_clamped(0, steps), middle.to_int_clamped(0, steps))
}

// Estimates when the cutter comes over a point and when it leaves, as fractions of the move.
fn Sweep.time_over(self, x: Coordinate, y: Coordinate) -> (F64, F64)? {
  (move_x, move_y) = (F64(@to.x - @from.x), F64(@to.y - @from.y))
  (point_x, point_y) = (F64(x - @from.x), F64(y - @from.y))
  length_squared = move_x * move_x + move_y * move_y
  if length_squared == 0.0 { return (0.0, 1.0) }

  radius = F64(@diameter) / 2.0
  aside = point_x * move_y - point_y * move_x
  room = radius * radius * length_squared - aside * aside
  if room < 0.0 { return none }
  nearest = point_x * move_x + point_y * move_y
  ((nearest - room.sqrt()) / length_squared, (nearest + room.sqrt()) / length_squared)
}

// The rectangle that the cutter stays inside, with its edges.
pub data Bounds { left: Int, right: Int, front: Int, back: Int }

pub fn Sweep.bounds(self) -> Bounds {
  radius = @diameter.ceil_div(2)
  Bounds {
    left: min(@from.x, @to.x) - radius,
    right: max(@from.x, @to.x) + radius,
    front: min(@from.y, @to.y) - radius,
    back: max(@from.y, @to.y) + radius,
  }
}

pub fn Sweep.lowest_z(self) -> Coordinate { min(@from.z, @to.z) }

// So metal that's outside the bounds, or below `lowest_z`, is out of the cutter's way.
pub proof fn touches_only_in_bounds(move: Sweep, point: Point) {
  require move.touches(point)

  claim move.bounds().left <= point.x <= move.bounds().right
  claim move.bounds().front <= point.y <= move.bounds().back
  claim point.z >= move.lowest_z()

  prove every step in 0..=steps {
    if move.touches_at(step, point) {
      move.bounds().left <= point.x <= move.bounds().right
        and move.bounds().front <= point.y <= move.bounds().back
        and point.z >= move.lowest_z()
    }
  } by {
    stays_in_bounds(move, step, point.x, point.y)
  }
}

proof fn stays_in_bounds(move: Sweep, step: Step, x: Int, y: Int) {
  require move.reaches(step, x, y)

  claim move.bounds().left <= x <= move.bounds().right
  claim move.bounds().front <= y <= move.bounds().back
  claim place(move.from.z, move.to.z, step) >= move.lowest_z() * steps

  across = x * steps - place(move.from.x, move.to.x, step)
  along = y * steps - place(move.from.y, move.to.y, step)
  within_radius(across, along, move.diameter * steps)
}

proof fn within_radius(across: Int, along: Int, diameter: Int) {
  require diameter >= 0 and 4 * (across * across + along * along) <= diameter * diameter

  claim -diameter <= 2 * across <= diameter and -diameter <= 2 * along <= diameter
}

// So testing a square's corners is enough.
pub proof fn touches_all_it_clears(move: Sweep, square: Square, height: Int, point: Point) {
  require move.clears(square, height) and point.z >= height
  require square.x <= point.x <= square.x + square.size
  require square.y <= point.y <= square.y + square.size

  claim move.touches(point)

  prove every step in 0..=steps {
    if move.clears_at(step, square, height) { move.touches_at(step, point) }
  } by {
    corners_suffice(move, step, square, height, point.x, point.y)
  }
}

proof fn corners_suffice(move: Sweep, step: Step, square: Square, height: Int, x: Int, y: Int) {
  require move.clears_at(step, square, height)
  require square.x <= x <= square.x + square.size and square.y <= y <= square.y + square.size

  claim move.reaches(step, x, y)

  middle_x = place(move.from.x, move.to.x, step)
  middle_y = place(move.from.y, move.to.y, step)
  an_end_is_furthest(
    square.x * steps - middle_x,
    x * steps - middle_x,
    (square.x + square.size) * steps - middle_x,
  )
  an_end_is_furthest(
    square.y * steps - middle_y,
    y * steps - middle_y,
    (square.y + square.size) * steps - middle_y,
  )
}

proof fn an_end_is_furthest(low: Int, inner: Int, high: Int) {
  require low <= inner <= high

  claim inner * inner <= low * low or inner * inner <= high * high
}
