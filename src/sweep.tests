fn move(from: (Int, Int, Int), to: (Int, Int, Int)) -> Sweep {
  Sweep {
    from: Point { x: from.0, y: from.1, z: from.2 },
    to: Point { x: to.0, y: to.1, z: to.2 },
    diameter: 10_000,
  }
}

fn square_at(x: Int, y: Int) -> Square { Square { x, y, size: 1000 } }

test "a plunge clears the squares that are wholly under the cutter" {
  plunge = move((0, 0, 9000), (0, 0, 2000))
  expect plunge.cleared_height(square_at(2000, 3000)) == 2000  // Its far corner is on the rim.
  expect plunge.cleared_height(square_at(2001, 3000)) is none
}

test "a level cut leaves the squares along its edge" {
  slot = move((0, 0, 3000), (50_000, 0, 3000))
  expect slot.cleared_height(square_at(20_000, 3900)) == 3000
  expect slot.cleared_height(square_at(20_000, 4100)) is none
  expect slot.cleared_height(square_at(54_500, 0)) is none
}

test "a ramp clears a square to the lowest height at which it covered all of it" {
  // The cutter is over all of this square until its middle is at x = 24, where z is 7.6.
  square = square_at(20_000, 2000)
  expect move((0, 0, 10_000), (100_000, 0, 0)).cleared_height(square) is some(7600 | 7601)
  expect move((100_000, 0, 0), (0, 0, 10_000)).cleared_height(square) is some(7600 | 7601)
}

test "the longest move with the widest cutter doesn't overflow" {
  longest = move((-2_000_000, -2_000_000, 2_000_000), (2_000_000, 2_000_000, -2_000_000))
  expect Sweep { ..longest, diameter: 1_000_000 }.cleared_height(square_at(0, 0)) is some(height)
    and -353_600 < height < -353_500
}
