import ./grid_text
import ./stock { Stock }
import ./units { millimeters }
import ./words

fn Mill.run_lines(edit self, lines: Str) -> Duration {
  var total = 0s
  for line in lines.lines() { total += @run(command.parse(words.split(line))) }
  total
}

// The tool is left at the end of a slot that's 2 mm deep.
fn mill_in_slot() -> Mill {
  block = Stock { width: 10_000, depth: 4000, top: 5000, cell: 1000, clearance: 5000 }
  var mill = Mill.new(Grid.uncut(block))
  _ = mill.run_lines(
    "home\ntool 1 diameter 2\nspindle 900\nfeed 60\nrapid x 2 y 2\ncut z 3\ncut x 6"
  )
  mill
}

test "a cut lowers each cell whose middle it passes over" {
  expect grid_text.lines(mill_in_slot().piece) == "metal 1 1*5 6*3 3*5\nmetal 2 1*5 6*3 3*5\n"
}

test "a rapid move may follow a slot or leave it upward, but may not go into metal" {
  var mill = mill_in_slot()
  expect mill.run_lines("rapid x 2\nrapid z 9\nrapid x 4\nrapid z 3") succeeds
  before = copy mill
  expect mill.run_lines(each("rapid x 8", "rapid z 2.9", "rapid y 9 z 6")) fails Alarm {
    message: "a rapid move would hit metal",
  }

  expect mill == before
}

test "a move takes as long as its rate says" {
  var mill = mill_in_slot()
  expect mill.run_lines("cut x 9") == 3s
  expect mill.run_lines("rapid z 8") == 60ms
}

test "after a reset, the tool is still in the metal, and the settings are gone" {
  var mill = mill_in_slot()
  mill.reset()
  expect mill.state == State { tip: Point { x: 6000, y: 2000, z: 3000 } }
  expect mill.run_lines("feed 60") fails Alarm { message: "the first command has to be `home`" }
  expect mill.run_lines("home\ncut x 1") fails Alarm { message: "a move needs a tool" }
}

// The tool is over a place on an uncut block, and is ready to cut.
fn mill_over(block: Stock, diameter: Int, x: Int, y: Int) -> Mill {
  var mill = Mill.new(Grid.uncut(block))
  _ = mill.run_lines("home\ntool 1 diameter {millimeters(diameter)}\nspindle 900\nfeed 60")
  _ = mill.run_lines("rapid x {millimeters(x)} y {millimeters(y)}")
  mill
}

test "a rapid move may go down beside a stock whose last cells hang over its edge" {
  block = Stock { width: 10_100, depth: 10_000, top: 5000, cell: 1000, clearance: 5000 }
  var mill = mill_over(block, 4000, 12_300, 4500)
  expect mill.run_lines("rapid z 1") succeeds
}

// These are in tenths of a millimeter.
type Length = Int where 1 <= it <= 40
type Position = Int where -20 <= it <= 60

test "whatever the cells' size, the mill finds metal in the block, and none outside it" (
  size: (Length, Length, Length),
  diameter: Length,
  place: (Position, Position),
) {
  (width, depth, cell) = size
  (x, y) = place
  block = Stock {
    width: width * 100,
    depth: depth * 100,
    top: 5000,
    cell: cell * 100,
    clearance: 5000,
  }

  var careless = mill_over(block, diameter * 100, x * 100, y * 100), careful = copy careless
  _ = careful.run_lines("cut z 1")

  // The tool misses the nearest point of the block.
  if not is_within(diameter, x - x.clamp(0, width), y - y.clamp(0, depth)) {
    expect careless.run_lines("rapid z 1") succeeds
    expect careful.piece == Grid.uncut(block)
  }

  for front in 0..depth by cell {
    for left in 0..width by cell {
      // The tool covers the furthest corner of the metal in this cell.
      across = max(x - left, min(left + cell, width) - x)
      along = max(y - front, min(front + cell, depth) - y)
      if is_within(diameter, across, along) {
        expect careless.run_lines("rapid z 1") fails Alarm { .. }
        expect careful.piece.heights[front / cell][left / cell] == 1000
      }
    }
  }
}

fn is_within(diameter: Int, across: Int, along: Int) -> Bool {
  4 * (across * across + along * along) <= diameter * diameter
}
