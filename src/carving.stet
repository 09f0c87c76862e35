// Works out the metal that a job's confirmed cuts have left.
//
// A cell ends up as low as its deepest cut, whatever their order. There are two ways to get there,
// which give the same grid and differ only in speed:
// - A small move goes straight to `Grid.cut`, which looks at each cell near it.
// - That would take minutes for many broad moves, so those are kept for `cut_all`. It takes the
//   deepest first, and the rest pass over each patch of cells that's already as low as they could
//   make it. For a small move, that bookkeeping costs more than it saves.
//
// Either way, `Course.may_lower` is a quick estimate that picks the cells to look at, and a cell is
// only lowered by `Grid.cut_within`, once the exact test in `Sweep.cleared_height` has allowed it.
import ./course { Course, Patch }
import ./grid { Grid, Height, Span }
import ./job { Job }
import ./sweep { Sweep }
import ./units { Extent, Point }

// Returns the metal that may remain once the first `confirmed` commands have run.
pub fn metal_after(fed: Job, confirmed: Size) -> Grid {
  require confirmed <= fed.program.commands.size

  claim never panics

  // A cell is as high as it was at the start, unless one of the confirmed cuts went that low over
  // all of it.
  claim is_explained(fed, result, confirmed)

  // So the grid leaves out no metal that may be there.
  claim every point: Point {
    if may_have_metal_at(fed, point, confirmed) { result.holds(point) }
  }

  var metal = fed.metal, broad = List<Sweep>()
  for index in 0..confirmed {
    invariant is_explained(fed, metal, confirmed)
    invariant every move in broad { has_cut(fed, move, confirmed) }

    if fed.program.commands[index] is :cut(_) and fed.program.sweep(index) is some(move) {
      if is_broad(move, metal.stock.cell) { broad.push(move) } else { metal.cut(move) }
    }
  }

  cut_all(edit metal, broad)

  prove every point: Point {
    if may_have_metal_at(fed, point, confirmed) { metal.holds(point) }
  } by {
    keeps_uncut_metal(fed, metal, confirmed, point)
  }

  metal
}

// For a move that's near no more cells than this, it's quicker just to look at them.
const few_cells = 400

fn is_broad(move: Sweep, cell: Extent) -> Bool {
  bounds = move.bounds()
  (bounds.right - bounds.left) * (bounds.back - bounds.front) > few_cells * cell * cell
}

// The grid is divided into square blocks, and those into tiles. Sides are counted in cells.
const tile_side = 4
const tiles_across = 8
const block_side = tile_side * tiles_across

// No cell of a block, or of one of its tiles, is higher than its ceiling.
data Block { ceiling: Height, tile_ceilings: [Height; tiles_across * tiles_across] }

fn cut_all(edit metal: Grid, take moves: List<Sweep>) {
  claim metal.is_cut_from(old metal, old moves)

  (top, cell) = (metal.stock.top, metal.stock.cell)
  uncut = Block { ceiling: top, tile_ceilings: [top; tiles_across * tiles_across] }
  var blocks = List.filled(
    metal.stock.rows().ceil_div(block_side),
    List.filled(metal.stock.columns().ceil_div(block_side), uncut),
  )

  moves.sort_by_int(move => move.lowest_z())
  for move in moves {
    course = Course.new(move)
    rows = metal.rows_under(move.bounds())
    columns = metal.columns_under(move.bounds())
    for row in rows.start / block_side..rows.end.ceil_div(block_side) {
      for column in columns.start / block_side..columns.end.ceil_div(block_side) {
        edit block = blocks[row][column]
        patch = Patch { row: row * block_side, column: column * block_side, side: block_side, cell }
        if course.may_lower(patch, block.ceiling) {
          block.cut(
            edit metal,
            course,
            rows.within(patch.row, block_side),
            columns.within(patch.column, block_side),
          )
        }
      }
    }
  }
}

// Cuts each of the block's tiles that has a cell in these rows and columns.
fn Block.cut(edit self, edit metal: Grid, course: Course, rows: Span, columns: Span) {
  claim metal.is_cut_from(old metal, [course.move])

  cell = metal.stock.cell
  all_rows = Span { start: 0, end: metal.stock.rows() }
  all_columns = Span { start: 0, end: metal.stock.columns() }
  for row in rows.start / tile_side..rows.end.ceil_div(tile_side) {
    for column in columns.start / tile_side..columns.end.ceil_div(tile_side) {
      edit ceiling = @tile_ceilings[row % tiles_across * tiles_across + column % tiles_across]
      patch = Patch { row: row * tile_side, column: column * tile_side, side: tile_side, cell }
      if course.may_lower(patch, ceiling) {
        ceiling = metal.cut_within(
          course,
          all_rows.within(patch.row, tile_side),
          all_columns.within(patch.column, tile_side),
        )
      }
    }
  }

  @ceiling = @tile_ceilings.max() else panic("a block has tiles")
}

spec fn has_cut(fed: Job, move: Sweep, confirmed: Int) -> Bool {
  confirmed <= fed.program.commands.size and any index in 0..confirmed {
    fed.program.commands[index] is :cut(_) and fed.program.sweep(index) == move
  }
}

// There was metal here when the job began, and no confirmed cut has passed through it.
pub spec fn may_have_metal_at(fed: Job, point: Point, confirmed: Int) -> Bool {
  fed.metal.holds(point) and not any index in 0..confirmed {
    fed.program.touches(index, point) and fed.program.commands[index] is :cut(_)
  }
}

pub spec fn is_explained(fed: Job, metal: Grid, confirmed: Int) -> Bool {
  metal.stock == fed.metal.stock
    and confirmed <= fed.program.commands.size
    and every row in 0..metal.heights.size {
      every column in 0..metal.heights[row].size {
        metal.heights[row][column] == fed.metal.heights[row][column] or any index in 0..confirmed {
          fed.program.commands[index] is :cut(_)
            and fed.program.sweep(index) is some(move)
            and move.clears(metal.stock.square(row, column), metal.heights[row][column])
        }
      }
    }
}

proof fn keeps_uncut_metal(fed: Job, metal: Grid, confirmed: Int, point: Point) {
  require is_explained(fed, metal, confirmed) and may_have_metal_at(fed, point, confirmed)

  claim metal.holds(point)

  row = point.y / metal.stock.cell
  column = point.x / metal.stock.cell
  square = metal.stock.square(row, column)
  height = metal.heights[row][column]
  prove every index in 0..confirmed {
    if fed.program.sweep(index) is some(move)
        and move.clears(square, height)
        and point.z >= height {
      fed.program.touches(index, point)
    }
  } by {
    if fed.program.sweep(index) is some(move) {
      sweep.touches_all_it_clears(move, square, height, point)
    }
  }
}
