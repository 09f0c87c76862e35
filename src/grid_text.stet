// Writes a grid as a job's `metal` lines, and reads them back. `metal 3 10*12 4*9.5` says that
// row 3 has ten cells that are 12 mm high, and then four that are 9.5 mm high.
import ./grid { Grid }
import ./units { millimeters }
import ./words { mistake }

// Rows that haven't been cut are left out.
pub fn lines(metal: Grid) -> Text {
  var text = ""
  for row, heights in metal.heights {
    if heights.all(height => height == metal.stock.top) { continue }
    text.add("metal {row}")
    for run in heights.chunks_by(height => height) { text.add(" {run.size}*{millimeters(run[0])}") }

    text.add("\n")
  }

  text
}

// `line` is the words that come after `metal`.
pub fn read_line(edit metal: Grid, line: [Str]) {
  claim metal.stock == old metal.stock

  [row_word, ..] = line else fail mistake("expected `metal ROW COUNT*HEIGHT ...`")
  row = words.whole_number(row_word, 0, metal.stock.rows() - 1)
  columns = metal.stock.columns()
  wrong_width = mistake("a row of this stock has {columns.with_noun("cell", "cells")}")
  var start = 0
  for run in line[1..] {
    (count, some(height_word)) = run.cut('*') else fail mistake("`{run}` should be COUNT*HEIGHT")
    end = start + words.whole_number(count, 1, columns)
    height = words.length(height_word, 0, metal.stock.top)
    if end > columns { fail wrong_width }
    for column in start..end { metal.lower(row, column, height) }
    start = end
  }

  if start < columns { fail wrong_width }
}
