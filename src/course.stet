// A quick estimate of where a move cuts, for passing over the cells that it can't lower.
//
// It only saves work. A mistake here could leave a cell too high, but never too low.
import ./sweep { Sweep }
import ./units { Extent, Point }

// The move is seen from its lower end, whichever way it goes. `east` and `north` make one micron of
// its length, and it rises by one micron for each `run`.
pub type Course {
  pub readonly move: Sweep,
  low_end: Point,
  length: F64,
  east: F64,
  north: F64,
  run: F64,
}

pub fn Course.new(move: Sweep) -> Course {
  claim result.move == move

  (low, high) = if move.to.z < move.from.z { (move.to, move.from) } else { (move.from, move.to) }
  (across, along) = (F64(high.x - low.x), F64(high.y - low.y))
  length = (across * across + along * along).sqrt()
  (east, north) = if length == 0.0 { (1.0, 0.0) } else { (across / length, along / length) }

  // A level move is taken to rise by a micron, which still leaves all of it below the next height.
  Course { move, low_end: low, length, east, north, run: length / F64(max(high.z - low.z, 1)) }
}

// A square of cells, `side` of them each way, that starts at a row and a column.
pub data Patch { row: Size, column: Size, side: Extent, cell: Extent }

// How far the corner of a square is from its middle, if its side is 1. That's half the square root
// of 2, rounded up so that the estimate can only look at too many cells.
const half_diagonal = 0.7072

// If this is false, the move clears none of the patch's cells to below `height`.
pub inline fn Course.may_lower(self, patch: Patch, height: Int) -> Bool {
  if height <= max(@low_end.z, 0) { return false }

  // To clear a cell, the cutter has to reach at least half a cell beyond its middle. That's up to
  // `spread` from the patch's middle. The extra micron is far more than any rounding.
  (cell, side) = (F64(patch.cell), F64(patch.side))
  spread = (side - 1.0) * cell * half_diagonal
  reach = (F64(@move.diameter) - cell) / 2.0 + spread + 1.0

  x = (F64(patch.column) + side / 2.0) * cell - F64(@low_end.x)
  y = (F64(patch.row) + side / 2.0) * cell - F64(@low_end.y)
  ahead = x * @east + y * @north
  aside = y * @east - x * @north

  // Only this much of the move is below `height`.
  low_length = min(@length, (F64(height) - F64(@low_end.z)) * @run)
  beyond = ahead - max(min(ahead, low_length), 0.0)
  beyond * beyond + aside * aside <= reach * reach
}
