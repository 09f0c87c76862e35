// The block of metal that a job starts from, and how it's divided into cells.
import ./sweep { Square }
import ./units { Extent, Point, millimeters }
import ./words { mistake }

// This keeps a height grid within 200 MB.
const max_cells = 25_000_000

// The block reaches from (0, 0, 0) to (width, depth, top). `clearance` is how far above it the tool
// can travel without meeting a clamp.
pub data Stock { width: Extent, depth: Extent, top: Extent, cell: Extent, clearance: Extent }

pub fn parse(line: [Str]) -> Stock {
  ["stock", width, depth, top, "cell", cell, "clearance", clearance] =
    line else fail mistake("expected `stock WIDTH DEPTH HEIGHT cell SIZE clearance HEIGHT`")
  block = Stock {
    width: words.extent(width),
    depth: words.extent(depth),
    top: words.extent(top),
    cell: words.extent(cell),
    clearance: words.extent(clearance),
  }

  if block.columns() * block.rows() > max_cells {
    fail mistake("the stock has more than {max_cells.with_commas()} cells, so make them larger")
  }

  block
}

pub fn Stock.line(self) -> Text {
  size = "{millimeters(@width)} {millimeters(@depth)} {millimeters(@top)}"
  "stock {size} cell {millimeters(@cell)} clearance {millimeters(@clearance)}"
}

// The last column and row may hang over the edge.
pub fn Stock.columns(self) -> Extent { @width.ceil_div(@cell) }
pub fn Stock.rows(self) -> Extent { @depth.ceil_div(@cell) }

pub fn Stock.home(self) -> Point { Point { x: 0, y: 0, z: @top + @clearance } }

pub fn Stock.square(self, row: Size, column: Size) -> Square {
  Square { x: column * @cell, y: row * @cell, size: @cell }
}
