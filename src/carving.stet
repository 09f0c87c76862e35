// Lowers a grid by many cuts, without looking at each cell under each of them.
//
// A cell ends up as low as its deepest cut, whatever their order. So the deepest go first, and the
// rest pass over each patch of cells that's already as low as they could make it.
import ./course { Course, Patch }
import ./grid { Grid, Height, Span }
import ./sweep { Sweep }
import ./units { Extent }

// The grid is divided into square blocks, and those into tiles. Sides are counted in cells.
const tile_side = 4
const tiles_across = 8
const block_side = tile_side * tiles_across

// No cell of a block, or of one of its tiles, is higher than its ceiling.
data Block { ceiling: Height, tile_ceilings: [Height; tiles_across * tiles_across] }

// For a move that's near no more cells than this, it's quicker just to look at them.
const few_cells = 400

pub fn is_worthwhile(move: Sweep, cell: Extent) -> Bool {
  bounds = move.bounds()
  (bounds.right - bounds.left) * (bounds.back - bounds.front) > few_cells * cell * cell
}

pub fn cut_all(edit metal: Grid, take moves: List<Sweep>) {
  claim metal.is_cut_from(old metal, old moves)

  (top, cell) = (metal.stock.top, metal.stock.cell)
  uncut = Block { ceiling: top, tile_ceilings: [top; tiles_across * tiles_across] }
  var blocks = List.filled(
    metal.stock.rows().ceil_div(block_side),
    List.filled(metal.stock.columns().ceil_div(block_side), uncut),
  )

  moves.sort_by_int(move => move.lowest_z())
  for move in moves {
    course = Course.new(move)
    rows = metal.rows_under(move.bounds())
    columns = metal.columns_under(move.bounds())
    for row in rows.start / block_side..rows.end.ceil_div(block_side) {
      for column in columns.start / block_side..columns.end.ceil_div(block_side) {
        edit block = blocks[row][column]
        patch = Patch { row: row * block_side, column: column * block_side, side: block_side, cell }
        if course.may_lower(patch, block.ceiling) {
          block.cut(
            edit metal,
            course,
            rows.within(patch.row, block_side),
            columns.within(patch.column, block_side),
          )
        }
      }
    }
  }
}

// Cuts each of the block's tiles that has a cell in these rows and columns.
fn Block.cut(edit self, edit metal: Grid, course: Course, rows: Span, columns: Span) {
  claim metal.is_cut_from(old metal, [course.move])

  cell = metal.stock.cell
  all_rows = Span { start: 0, end: metal.stock.rows() }
  all_columns = Span { start: 0, end: metal.stock.columns() }
  for row in rows.start / tile_side..rows.end.ceil_div(tile_side) {
    for column in columns.start / tile_side..columns.end.ceil_div(tile_side) {
      edit ceiling = @tile_ceilings[row % tiles_across * tiles_across + column % tiles_across]
      patch = Patch { row: row * tile_side, column: column * tile_side, side: tile_side, cell }
      if course.may_lower(patch, ceiling) {
        ceiling = metal.cut_within(
          course,
          all_rows.within(patch.row, tile_side),
          all_columns.within(patch.column, tile_side),
        )
      }
    }
  }

  @ceiling = @tile_ceilings.max() else panic("a block has tiles")
}
