// Describes a run for the machinist.
import ./carving
import ./entry
import ./grid { Grid, Height }
import ./run { Run }
import ./state { State }
import ./units { millimeters }

// The most characters across a map.
const map_size = 72

pub fn report(run: Run) -> Text {
  confirmed = run.progress.confirmed
  var lines: List<Text> = ["run {run.number}: {run.job.tally(confirmed)}"]
  if run.broke is some(line) { lines.push(lost_cuts(run.number, line)) }
  if confirmed < run.progress.sent {
    lines.push("sent but not confirmed: {run.job.describe_lines(confirmed, run.progress.sent)}")
  }

  for operation in entry.operations_in_doubt(run.job, run.trusted()) {
    lines.push("unrepeatable and in doubt: {operation.name}")
  }

  // Until the first command has sent the tool home, nothing is known about the mill.
  if confirmed > 0 {
    lines.push("\n{settings(run.job.program.states[confirmed])}")
  }

  lines.push("\n{map(carving.metal_after(run.job, run.trusted().confirmed))}")
  lines.join("\n")
}

pub fn lost_cuts(run_number: Size, line: Int) -> Text {
  "run {run_number}: cuts from line {line} on don't count"
}

fn settings(at: State) -> Text {
  tool = at.tool.map(tool => "{tool.number}, {millimeters(tool.diameter)} mm across") else "none"
  feed = at.feed.map(rate => "{rate} mm/min") else "none"
  """
    After the last confirmed command:
      tool     {tool}
      tip      {at.tip.axes()}
      offset   {at.offset.axes()}
      length   {millimeters(at.length)}
      spindle  {at.spindle} rpm
      feed     {feed}
      coolant  {if at.has_coolant { "on" } else { "off" }}
    """
}

// Draws the stock from above. Each character shows the highest of its cells, and stands for twice
// as many rows as columns, because that's its own shape.
fn map(metal: Grid) -> Text {
  block = metal.stock
  scale = max(block.columns().ceil_div(map_size), block.rows().ceil_div(map_size))
  var text =
    "Metal that may remain (# uncut, 0 to 9 tenths of {millimeters(block.top)} mm, . none):"
  for band in metal.heights.chunks(2 * scale).list().reversed() {
    var highest: List<Height> = List.filled(block.columns().ceil_div(scale), 0)
    for row in band {
      for column, height in row {
        highest[column / scale] = max(highest[column / scale], height)
      }
    }

    text.add("\n  {highest.map(height => symbol(height, block.top)).join("")}")
  }

  text
}

fn symbol(height: Height, top: Height) -> Text {
  if height == top { "#" } else if height == 0 { "." } else { "{height * 10 / top}" }
}
