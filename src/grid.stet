// The height of the metal in each cell of the stock.
import ./course { Course, Patch }
import ./stock { Stock }
import ./sweep { Bounds, Square, Sweep }
import ./units { Extent, Point }

// A cell that has been cut right through has a height of 0.
pub type Height = Int where 0 <= it <= 1_000_000

// `heights[row][column]`. Rows go along y, and columns along x.
pub type Grid { pub readonly stock: Stock, pub readonly heights: List<List<Height>> }
  claim @heights.size == @stock.rows()
  claim every row in @heights { row.size == @stock.columns() }
  claim every row in @heights {
    every height in row { height <= @stock.top }
  }

// The rows or the columns from `start` up to `end`, which is left out.
pub data Span { start: Size, end: Size }

// The part of a span that's among the `count` rows or columns from `first` on.
pub fn Span.within(self, first: Size, count: Size) -> Span {
  Span { start: max(@start, first), end: min(@end, first + count) }
}

// The point is in the block, and no higher than the cell that it's in.
pub spec fn Grid.holds(self, point: Point) -> Bool {
  0 <= point.x < @stock.width
    and 0 <= point.y < @stock.depth
    and point.z <= @heights[point.y / @stock.cell][point.x / @stock.cell]
}

pub fn Grid.uncut(block: Stock) -> Grid {
  claim result.stock == block
  claim every row in result.heights {
    every height in row { height == block.top }
  }

  row: List<Height> = List.filled(block.columns(), block.top)
  Grid { stock: block, heights: List.filled(block.rows(), row) }
}

pub fn Grid.lower(edit self, row: Size, column: Size, height: Height) {
  require row < @heights.size and column < @heights[row].size

  @heights[row][column] = min(@heights[row][column], height)
}

pub fn Grid.rows_under(self, bounds: Bounds) -> Span {
  cells_between(bounds.front, bounds.back, @stock.cell, @stock.rows())
}

pub fn Grid.columns_under(self, bounds: Bounds) -> Span {
  cells_between(bounds.left, bounds.right, @stock.cell, @stock.columns())
}

// A cell's edges belong to it.
pub spec fn overlaps(index: Int, cell: Int, low: Int, high: Int) -> Bool {
  index * cell <= high and low <= (index + 1) * cell
}

fn cells_between(low: Int, high: Int, cell: Extent, count: Extent) -> Span {
  claim result.end <= count
  claim every index in 0..count {
    if overlaps(index, cell, low, high) { result.start <= index < result.end }
  }

  Span {
    start: (low - 1).floor_div(cell).clamp(0, count),
    end: (high.floor_div(cell) + 1).clamp(0, count),
  }
}

// No cell that touches the rectangle holds metal above `height`.
pub spec fn Grid.is_clear_above(self, bounds: Bounds, height: Int) -> Bool {
  every row in 0..@heights.size {
    every column in 0..@heights[row].size {
      if overlaps(row, @stock.cell, bounds.front, bounds.back)
          and overlaps(column, @stock.cell, bounds.left, bounds.right) {
        @heights[row][column] <= height
      }
    }
  }
}

pub fn Grid.highest_in(self, bounds: Bounds) -> Height {
  claim @is_clear_above(bounds, result)
  claim result <= @stock.top

  rows = @rows_under(bounds)
  columns = @columns_under(bounds)
  var highest: Height = 0
  for row in rows.start..rows.end {
    for column in columns.start..columns.end { highest = max(highest, @heights[row][column]) }
  }

  highest
}

// Each cell is as high as it was before, unless one of the moves cleared it to its height.
pub spec fn Grid.is_cut_from(self, before: Grid, moves: [Sweep]) -> Bool {
  @stock == before.stock and every row in 0..@heights.size {
    every column in 0..@heights[row].size {
      @heights[row][column] == before.heights[row][column] or any move in moves {
        move.clears(@stock.square(row, column), @heights[row][column])
      }
    }
  }
}

// Lowers the cells that a cut is sure to have cleared.
pub fn Grid.cut(edit self, move: Sweep) {
  claim @is_cut_from(old self, [move])

  _ = @cut_within(Course.new(move), @rows_under(move.bounds()), @columns_under(move.bounds()))
}

// Does that for just these cells, and returns how high the highest of them is left.
pub fn Grid.cut_within(edit self, course: Course, rows: Span, columns: Span) -> Height {
  require rows.end <= @stock.rows() and columns.end <= @stock.columns()

  claim @is_cut_from(old self, [course.move])

  var highest: Height = 0
  for row in rows.start..rows.end {
    for column in columns.start..columns.end {
      height = @heights[row][column]
      if course.may_lower(Patch { row, column, side: 1, cell: @stock.cell }, height)
          and course.move.cleared_height(@stock.square(row, column)) is some(cleared)
          and cleared < height {
        @heights[row][column] = max(cleared, 0)
      }

      highest = max(highest, @heights[row][column])
    }
  }

  highest
}
