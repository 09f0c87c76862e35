import ./units { Point }

const block = Stock { width: 7500, depth: 6000, top: 5000, cell: 1000, clearance: 1000 }

fn drawn(grid: Grid) -> Text {
  grid.heights.reversed().map(row => row.map(height => "{height / 1000}").join("")).join("\n")
}

fn slot(z: Int) -> Sweep {
  Sweep { from: Point { x: -9000, y: 3000, z }, to: Point { x: 4000, y: 3000, z }, diameter: 4200 }
}

test "a cut lowers only the cells that it wholly covers, and a higher one puts nothing back" {
  var grid = Grid.uncut(block)
  grid.cut(slot(2000))
  grid.cut(slot(4000))
  expect drawn(grid) == """
    55555555
    22225555
    22222555
    22222555
    22225555
    55555555
    """
}

test "a cut below the stock leaves no metal" {
  var grid = Grid.uncut(block)
  grid.cut(slot(-3000))
  expect grid.heights[2][0] == 0
}

test "a cell counts if the rectangle so much as touches it" {
  var grid = Grid.uncut(block)
  grid.cut(slot(2000))
  inside = Bounds { left: -50_000, right: 3999, front: 1001, back: 4999 }
  expect grid.highest_in(inside) == 2000
  expect grid.highest_in(Bounds { ..inside, right: 4000 }) == 5000
  expect grid.highest_in(Bounds { ..inside, front: 1000 }) == 5000
  expect grid.highest_in(Bounds { ..inside, right: -1 }) == 0
}

// Places are in quarters of a millimeter, in and around the block.
type Quarters = Int where -8 <= it <= 40
type Place = (Quarters, Quarters, Quarters)

fn point(place: Place) -> Point {
  Point { x: place.0 * 250, y: place.1 * 250, z: place.2 * 125 }
}

// Walks along the move, and returns the lowest that the cutter gets while it's over the whole cell.
fn sampled_height(move: Sweep, row: Int, column: Int, radius: F64) -> F64 {
  var lowest = 5000.0
  for sample in 0..=200 {
    along = F64(sample) / 200.0
    x = F64(move.from.x) + along * F64(move.to.x - move.from.x)
    y = F64(move.from.y) + along * F64(move.to.y - move.from.y)
    z = F64(move.from.z) + along * F64(move.to.z - move.from.z)
    across = (x - F64(column * 1000 + 500)).abs() + 500.0
    deep = (y - F64(row * 1000 + 500)).abs() + 500.0
    if (across * across + deep * deep).sqrt() <= radius { lowest = min(lowest, max(z, 0.0)) }
  }

  lowest
}

test "a cut agrees with a walk along it" (from: Place, to: Place, is_wide: Bool) {
  move = Sweep { from: point(from), to: point(to), diameter: if is_wide { 6000 } else { 3000 } }
  radius = F64(move.diameter) / 2.0
  var grid = Grid.uncut(block)
  grid.cut(move)
  for row, heights in grid.heights {
    for column, height in heights {
      // The walk's samples are up to 85 microns apart, and 30 in height.
      expect F64(height) >= sampled_height(move, row, column, radius + 85.0) - 30.0
      expect F64(height) <= sampled_height(move, row, column, radius - 1.0) + 2.0
    }
  }
}
