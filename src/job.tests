import ./command { Tool }
import ./progress { Progress }
import ./state { State }
import ./units { Extent, Point }

const header = "stock 20 10 5 cell 1 clearance 10\n"
const ready = "home\ntool 1 diameter 4\nspindle 900\nfeed 100\n"

fn state_after(commands: Str) -> State { parse(header + commands).program.last_state() }

fn complaint(text: Str) -> Text {
  _ = parse(text) catch e { return "{e.line}: {e.message}" }
  "accepted"
}

test "offsets shift the moves that come after them, and don't move the tool" {
  shifted = ready + "offset x 10 y 5 z 5\nlength 0.25\n"
  expect state_after(shifted).tip == Point { x: 0, y: 0, z: 15_000 }
  expect state_after(shifted + "cut x 1 z -2").tip == Point { x: 11_000, y: 0, z: 3250 }
}

test "a tool change stops the spindle and clears the length offset, and keeps the rest" {
  expect state_after(ready + "offset x 1 y 2 z 3\nlength 1\ncoolant on\ntool 2 diameter 1")
    == State {
      tip: Point { x: 0, y: 0, z: 15_000 },
      tool: Tool { number: 2, diameter: 1000 },
      offset: Point { x: 1000, y: 2000, z: 3000 },
      feed: 100,
      has_coolant: true,
    }
}

test "a job starts with its stock, and then goes home" {
  expect complaint("# nothing\n") == "1: the job has no `stock` line"
  expect complaint("\nhome") == "2: expected `stock WIDTH DEPTH HEIGHT cell SIZE clearance HEIGHT`"
  expect complaint("stock 1000 1000 1 cell 0.1 clearance 1")
    == "1: the stock has more than 25,000,000 cells, so make them larger"
  expect complaint("stock 500 500.001 1 cell 0.1 clearance 1")
    == "1: the stock has more than 25,000,000 cells, so make them larger"
  expect complaint(header + "coolant on") == "2: the first command has to be `home`"
}

test "a move that the mill would refuse is found before the job runs" {
  expect complaint(header + "home\nrapid x 1") == "3: a move needs a tool"
  expect complaint(header + ready + "spindle 0\ncut x 1")
    == "7: a cut needs the spindle to be turning"
  expect complaint(header + "home\ntool 1 diameter 1\nspindle 1\ncut x 1")
    == "5: a cut needs a feed rate"
  expect complaint(header + ready + "length 1\nrapid z 2000")
    == "7: the mill only reaches 2000 mm from the stock's corner"
  expect complaint(header + ready + "cut z 5\ntool 2 diameter 1")
    == "7: the tool has to be above the stock to be changed"
}

test "an unrepeatable operation is closed, and begins and ends above the stock" {
  start = header + ready
  too_low = "an unrepeatable operation has to begin and end above the stock"
  unended = "the last unrepeatable operation has no `end`"
  expect complaint(start + "unrepeatable a\ncut z 1\ncut z 6\nend") == "accepted"
  expect complaint(start + "cut z 5\nunrepeatable a") == "7: {too_low}"
  expect complaint(start + "unrepeatable a\ncut z 5\nend") == "8: {too_low}"
  expect complaint(start + "unrepeatable a\nunrepeatable b") == "7: {unended}"
  expect complaint(start + "unrepeatable a\n\n") == "6: {unended}"
  expect complaint(start + "end") == "6: this `end` has no `unrepeatable`"
}

type Cells = Int where 1 <= it <= 6
type Cell = Int where 1 <= it <= 100_000

test "any stock and its metal read back as they were written" (
  size: (Cells, Cells, Cell),
  top: Extent,
  clearance: Extent,
  holes: List<(u8, u8, grid.Height)>,
) {
  // The last column and row are only a micron wide.
  (columns, rows, cell) = size
  block = Stock {
    width: (columns - 1) * cell + 1,
    depth: (rows - 1) * cell + 1,
    top,
    cell,
    clearance,
  }

  var metal = Grid.uncut(block)
  for (row, column, height) in holes { metal.lower(Int(row) % rows, Int(column) % columns, height) }
  expect parse("{block.line()}\n{grid_text.lines(metal)}").metal == metal
}

test "a job continues at most one run" {
  expect parse(header + "continues a1").continues?.run_id == "a1"
  expect complaint(header + "continues a1\ncontinues b2") == "3: `continues b2` isn't a command"
}

test "a restart says how far its run had got, or else is taken to know nothing of it" {
  counted = header + "continues a1 sent 9 confirmed 4\n"
  expect parse(counted).continues?.progress == Progress { sent: 9, confirmed: 4 }
  expect parse(header + "continues a1").continues?.progress == Progress { sent: 0, confirmed: 0 }
  expect complaint(header + "continues a1 sent 3 confirmed 4")
    == "2: `4` should be a whole number from 0 to 3"
  expect complaint(counted + "continues b2 sent 0 confirmed 0").ends_with("isn't a command")
}

test "a restart may say where its plan knew the tool to have broken" {
  counted = header + "continues a1 sent 9 confirmed 4"
  expect parse(counted).continues is some(Continuation { broke: none, .. })
  expect parse(counted + " broke 7").continues?.broke == 7
  expect parse(counted + " broke 7").continues?.progress == Progress { sent: 9, confirmed: 4 }
  expect complaint(counted + " broke 0").starts_with("2: `0` should be a whole number from 1 to ")
  expect complaint(counted + each(" broke", " broke 7 broke 6")).ends_with("isn't a command")
}

test "`complete` isn't a command, and only blank lines and comments may follow it" {
  ending = each("complete", "complete\r\n", "  complete  # by hand\n \n# checked twice")
  expect parse(header + ready + ending).program == parse(header + ready).program
  expect complaint(header + "complete now") == "2: `complete now` isn't a command"
}

test "any other line after `complete` is a mistake" {
  extra = each("home", "complete", "metal 0 20*1", "continues a1", header, "nonsense")
  expect complaint("{header}home\ncomplete\n\n# A comment.\n{extra}")
    == "6: only blank lines and comments may follow `complete`"
}

test "a restart needs its `complete` line, and a first job doesn't" {
  restart = header + each("continues a1\n", "continues a1 sent 9 confirmed 4\n") + ready
  expect parse(restart + each("", "# complete\n")).check_runnable() fails CutShort {}
  parse(restart + "complete").check_runnable()
  parse(header + ready + each("", "complete")).check_runnable()
}

test "a row of metal has to fit the stock" {
  expect complaint(header + "metal") == "2: expected `metal ROW COUNT*HEIGHT ...`"
  expect complaint(header + "metal 10 20*1") == "2: `10` should be a whole number from 0 to 9"
  expect complaint(header + "metal 0 20") == "2: `20` should be COUNT*HEIGHT"
  expect complaint(header + "metal 0 19*1") == "2: a row of this stock has 20 cells"
  expect complaint(header + "metal 0 19*1 2*1") == "2: a row of this stock has 20 cells"
  expect complaint(header + "metal 0 20*6")
    == "2: `6` should be millimeters from 0 to 5, with at most three decimals"
}
