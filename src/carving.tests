import ./command { Command, Target, Tool }
import ./grid_text
import ./stock { Stock }
import ./units { millimeters }

const stock_line = "stock 20 10 5 cell 1 clearance 10\n"
const ready = "home\ntool 1 diameter 4\nspindle 900\nfeed 100\n"
const slot = stock_line + ready + "rapid x 5 y 5\ncut z 3\ncut x 15\nrapid z 1\n"

test "only the confirmed cuts remove metal, and a rapid move removes none" {
  fed = job.parse(slot)
  expect grid_text.lines(metal_after(fed, 5)) == ""
  expect grid_text.lines(metal_after(fed, 6)) == "metal 4 4*5 2*3 14*5\nmetal 5 4*5 2*3 14*5\n"
  expect grid_text.lines(metal_after(fed, 7)) == "metal 4 4*5 12*3 4*5\nmetal 5 4*5 12*3 4*5\n"
  expect metal_after(fed, 8) == metal_after(fed, 7)
}

test "a job can start from metal that's already been cut" {
  left = metal_after(job.parse(slot), 7)
  expect job.parse(stock_line + "home\n" + grid_text.lines(left)).metal == left
}

// However the grid is worked out, it has to be what comes of trying every cut on every cell.
fn plain_metal_after(fed: Job, confirmed: Size) -> Grid {
  var metal = fed.metal
  for index in 0..confirmed {
    if fed.program.commands[index] is not :cut(_) { continue }
    move = fed.program.sweep(index) else panic("a cut has a tool")
    for row in 0..metal.stock.rows() {
      for column in 0..metal.stock.columns() {
        cleared = move.cleared_height(metal.stock.square(row, column)) else continue
        metal.lower(row, column, cleared.clamp(0, metal.stock.top))
      }
    }
  }

  metal
}

// Lengths are in ticks. The stock is 69.5 by 37.5 cells, and a cell is 10 ticks.
table Scale | tick: Int {
  fine      | 1
  usual     | 10
  coarse    | 1000
}

type Across = Int where -150 <= it <= 850
type Along = Int where -150 <= it <= 550
type Up = Int where -20 <= it <= 120
type Nudge = Int where -12 <= it <= 12
type Diameter = Int where 1 <= it <= 900

type Action =
  | cut(Across, Along, Up)
  | level_cut(Across, Along)
  | plunge(Up)
  | creep(Nudge, Nudge, Nudge)  // a few short moves, all alike
  | from_afar(Across, Along, Up)
  | tool(Diameter)

type Actions = List<Action> where it.size <= 12

fn job_text(tick: Int, actions: [Action]) -> Text {
  var commands: List<Command> = [:home, :feed(100)], x = 300, y = 200, z = 50
  for action in [Action.tool(300), :plunge(90)] + actions {
    match action {
      :cut(to_x, to_y, to_z) => (x, y, z) = (to_x, to_y, to_z)
      :level_cut(to_x, to_y) => (x, y) = (to_x, to_y)
      :plunge(to_z) => z = to_z
      :creep(east, north, up) => for _ in 0..4 {
        commands.push(:cut(Target { x: x * tick, y: y * tick, z: z * tick }))
        (x, y, z) = (x + east, y + north, z + up)
      }
      :from_afar(to_x, to_y, to_z) => {
        commands.push(:rapid(Target { x: -2_000_000, y: 1_999_999 }))
        (x, y, z) = (to_x, to_y, to_z)
      }
      :tool(diameter) => {
        commands.extend([:home, :tool(Tool { number: 1, diameter: diameter * tick }), :spindle(90)])
        commands.push(:rapid(Target { x: x * tick, y: y * tick }))
        continue
      }
    }

    commands.push(:cut(Target { x: x * tick, y: y * tick, z: z * tick }))
  }

  block = Stock {
    width: 695 * tick,
    depth: 375 * tick,
    top: 100 * tick,
    cell: 10 * tick,
    clearance: 1000,
  }

  // An earlier run has left a groove.
  groove = "metal 20 5*{millimeters(block.top)} 65*{millimeters(40 * tick)}"
  "{block.line()}\n{groove}\n{commands.map(next => next.line()).join("\n")}"
}

test "each cell is as low as the deepest cut that cleared it" (scale: Scale, actions: Actions) {
  fed = job.parse(job_text(scale.tick, actions))
  confirmed = fed.program.size()
  expect metal_after(fed, confirmed) == plain_metal_after(fed, confirmed)
}
