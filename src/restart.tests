// Generated jobs are interrupted at generated moments, and are judged by the simulated mill and by
// the reference.
import ./command { Command, Target, Tool }
import ./entry { BadEntry, Verdict }
import ./job
import ./journal
import ./mill { Mill }
import ./progress { Progress }
import ./reference { Step }
import ./sample_runs { first_run }
import ./units { Point }

// The odd one's last cells hang over its edges, and its safe height is inside an approach's margin.
table Block | line: Str {
  even      | "stock 10 8 4 cell 1 clearance 3"
  odd       | "stock 9.3 7.1 4 cell 0.9 clearance 0.25"
}

// Lengths are in quarters of a millimeter, so that the middle of a move is a whole micron.
type Across = Int where -4 <= it <= 44
type Up = Int where -2 <= it <= 20
type Shift = Int where -4 <= it <= 4

type Action =
  | cut(Across, Across, Up)
  | level_cut(Across, Across)
  | rapid(Across, Across, Up)
  | hop(Across, Across)
  | change_tool(Shift)
  | shift(Shift, Shift, Shift, Shift)
  | pause_spindle
  | coast(Up)
  | home
  | tap(Across, Across, Up)

type Actions = List<Action> where it.size <= 25

fn place(x: Int, y: Int) -> Target { Target { x: x * 250, y: y * 250 } }
fn place_at(x: Int, y: Int, z: Int) -> Target { Target { ..place(x, y), z: z * 250 } }

const lift = Command.rapid(Target { z: 6500 })

fn Action.commands(self, name: Str) -> List<Command> {
  match self {
    :cut(x, y, z) => [:cut(place_at(x, y, z))]
    :level_cut(x, y) => [:cut(place(x, y))]
    :rapid(x, y, z) => [:rapid(place_at(x, y, z))]
    :hop(x, y) => [lift, :rapid(place(x, y))]
    :change_tool(size) => [
      lift,
      :tool(Tool { number: size + 5, diameter: (size + 5) * 750 }),
      :spindle(800),
    ]
    :shift(x, y, z, length) => [
      :offset(Point { x: x * 250, y: y * 250, z: z * 250 }),
      :length(length * 250),
    ]
    :coast(z) => [:spindle(0), :rapid(Target { z: z * 250 }), :coolant(false), :spindle(-600)]
    :home => [:home]
    :pause_spindle => [:spindle(0), :coolant(true), :spindle(700), :feed(50)]
    :tap(x, y, z) => [
      lift,
      :rapid(place(x, y)),
      :unrepeatable(name),
      :cut(Target { z: z * 250 }),
      :cut(Target { z: 6500 }),
      :end,
    ]
  }
}

// Returns a job without the rapid moves that would crash, and a mill that has run all of it.
fn sound_job(block: Block, actions: [Action]) -> (Text, Mill) {
  var text = "{block.line}\nhome\ntool 1 diameter 5\nspindle 900\nfeed 100\ncut x 4 y 4 z 2\n"
  start = job.parse(text)
  var machine = Mill.new(start.metal)
  for next in start.program.commands { _ = machine.run(next) }
  for number, action in actions {
    for next in action.commands("tap{number}") {
      _ = machine.run(next) catch _ { continue }
      text.add("{next.line()}\n")
    }
  }

  (text, machine)
}

// The mill got `ahead` commands further than the journal knows, and perhaps halfway through one
// more. `back` is how many lines the machinist would like to go back by.
data Crash { confirmed: u8, ahead: u8, is_mid_move: Bool, back: u8? }

// The tool snapped in command `lost`, and the mill went on confirming. The machinist finishes the
// operations whose bits are set in `by_hand`, and any that the mill had begun.
data Snap { confirmed: u8, lost: u8, by_hand: u8, back: u8? }

type Mishap = crash(Crash) | snap(Snap)
type Crashes = List<Crash> where 1 <= it.size <= 4
type Mishaps = List<Mishap> where it.size <= 3

// What a mishap leaves for the planner. `trusted` commands count, and `certain` is the piece as
// they left it. `done` has the start and the end of each operation whose verdict is `done`.
type Aftermath {
  run: Run,
  trusted: Size,
  certain: Grid,
  verdicts: Verdicts = Map(),
  done: List<(Int, Int)> = [],
}

fn Aftermath.decide(edit self, name: Str, start: Int, end: Int, is_done: Bool) {
  @verdicts[name] = if is_done { :done } else { :redo }
  if is_done { @done.push((start, end)) }
}

type Bench { machine: Mill, taps_begun: Set<Text> = Set() }

fn Bench.new(text: Str) -> Bench { Bench { machine: Mill.new(job.parse(text).metal) } }

fn Bench.run(edit self, commands: [Command]) {
  for next in commands {
    _ = @machine.run(next)
    if next is :unrepeatable(name) { expect @taps_begun.add(name) }
  }
}

fn Bench.stop_halfway(edit self, to: Point) {
  from = @machine.state.tip
  middle = Target { x: (from.x + to.x) / 2, y: (from.y + to.y) / 2, z: (from.z + to.z) / 2 }
  @run([:offset(Point { x: 0, y: 0, z: 0 }), :length(0), :cut(middle)])
}

// The feeder has sent as much as it may, to a mill with room for six commands.
fn run_at(text: Str, confirmed: Size) -> Run {
  run = first_run(text, Progress { sent: confirmed, confirmed })
  sent = run.progress.send_limit(run.job.program, 6, false)
  Run { ..run, progress: Progress { sent, confirmed } }
}

// Has the mill finish `ran` of the run's commands, of which `trusted` will count.
fn Bench.run_until(edit self, take run: Run, trusted: Size, ran: Size) -> Aftermath {
  @machine.reset()
  @run(run.job.program.commands[..trusted])
  certain = copy @machine.piece
  @run(run.job.program.commands[trusted..ran])
  Aftermath { run, trusted, certain }
}

// Runs a job up to a crash, and returns the text of its restart.
fn Bench.interrupt(edit self, text: Str, crash: Crash) -> Text {
  program = job.parse(text).program
  confirmed = Int(crash.confirmed) % program.size()
  run = run_at(text, confirmed)
  ran = confirmed + Int(crash.ahead) % (run.progress.sent - confirmed + 1)
  var aftermath = @run_until(run, confirmed, ran)

  // The machinist finishes an operation that the mill has begun, and has it redone otherwise.
  if entry.operations_in_doubt(run.job, run.progress) is [operation] {
    aftermath.decide(operation.name, operation.start, operation.end, is_done: ran > operation.start)
    if operation.start < ran < operation.end { @run(program.commands[ran..operation.end]) }
  } else if crash.is_mid_move and ran < run.progress.sent and program.commands[ran] is :cut(_) {
    @stop_halfway(program.states[ran + 1].tip)
  }

  aftermath.checked_restart(text, crash.back)
}

// Runs a job up to where its tool snaps, and returns the text of its restart.
fn Bench.snap(edit self, text: Str, snap: Snap) -> Text {
  program = job.parse(text).program
  confirmed = program.size() - Int(snap.confirmed) % (program.size() + 1)
  run = run_at(text, confirmed)
  lost = Int(snap.lost) % run.progress.sent
  var aftermath = @run_until(Run { ..run, broke: run.job.lines[lost] }, min(lost, confirmed), lost)
  if program.commands[lost] is :cut(_) { @stop_halfway(program.states[lost + 1].tip) }

  steps = reference.steps(text)
  for start in 0..run.progress.sent {
    :unrepeatable(name) = program.commands[start] else continue
    end = start + 1 + (program.commands[start..].find(:end) else panic("an operation ends"))
    if end <= aftermath.trusted { continue }
    is_done = start < lost or (snap.by_hand >> (aftermath.verdicts.size % 8)) & 1 == 1
    aftermath.decide(name, start, end, is_done)
    if is_done {
      @cut_by_hand(steps[start..end])
      if start >= lost { expect @taps_begun.add(name) }
    }
  }

  aftermath.checked_restart(text, snap.back)
}

fn Bench.cut_by_hand(edit self, steps: [Step]) {
  for step in steps.filter(step => step.verb == "cut") {
    @machine.reset()
    @run([:home, :tool(Tool { number: 1, diameter: step.before.diameter }), :spindle(1), :feed(1)])
    (from, to) = (step.before.tip, step.after.tip)
    @run([:rapid(Target { x: from[0], y: from[1] }), :cut(Target { z: min(from[2], to[2]) })])
  }
}

// Plans the restart of the job in `text`, checks it as it's saved, and returns that text.
fn Aftermath.checked_restart(self, text: Str, back: u8?) -> Text {
  planned = plan_going_back(@run, text, @verdicts, back)
  saved_text = planned.job_text(@run)
  saved = job.parse(saved_text)
  saved.check_runnable()
  expect saved_text.ends_with("\ncomplete\n") and saved_text.count("complete") == 1
  expect saved.continues?.run_id == "a1" and saved.continues?.progress == @run.progress
  expect journal.next_run_number(@run, saved) == 2
  expect saved.metal == planned.metal and saved.metal == carving.metal_after(@run.job, @trusted)
  expect holds_at_least(saved.metal, @certain)

  if back is none {
    expect @done.all(((start, _)) => (start >= planned.entry) == (start > @trusted))
  }

  if @done.all(((start, _)) => start < planned.entry) {
    fed = @run.job.program
    expect saved.program.commands == planned.approach.commands + fed.commands[planned.entry..]
    expect saved.program.states[planned.approach.size()..] == fed.states[planned.entry..]
  }

  check_restart(planned, saved_text, reference.steps(text), @done)
  saved_text
}

// Plans from a line that's some way before the usual one, or just after it. If the reference says
// that the line has to be refused, this checks that it is, and returns the usual plan.
fn plan_going_back(run: Run, text: Str, verdicts: Verdicts, back: u8?) -> Restart {
  usual = plan(run, verdicts)
  distance = back else return usual
  latest = run.job.lines.get(usual.entry) else text.lines().size
  line = latest + 1 - Int(distance) % (latest + 1)
  steps = reference.steps(text)
  index = if line == 1 { 0 } else { reference.steps(text.lines()[..line - 1].join("\n")).size }
  may_enter = index <= usual.entry
    and steps.get(index) is some(Step { before: at, .. })
    and at.operation is none
    and (at.tip[2] > at.top or (at.spindle != 0 and at.feed != 0))
    and every later in index..run.trusted().confirmed { steps[later].verb != "end" }

  if not may_enter {
    expect plan(run, verdicts, line) fails BadEntry(_)
    return usual
  }

  planned = plan(run, verdicts, line)
  expect planned.entry == index and planned.metal == usual.metal
  planned
}

// The restart is the job from its entry on, with an approach for each operation that's done.
fn check_restart(planned: Restart, saved_text: Str, steps: [Step], done: [(Int, Int)]) {
  saved = job.parse(saved_text)
  restart_steps = reference.steps(saved_text)
  var at = planned.approach.size(), kept_from = planned.entry
  check_approach(restart_steps[..at], saved.metal)
  for number, (start, end) in done.filter(((start, _)) => start >= planned.entry) {
    expect restart_steps[at..].starts_with(steps[kept_from..start])
    at += start - kept_from
    bypass = restart_steps[at..][..planned.bypasses[number].approach.size()]
    check_approach(bypass, saved.metal)
    expect bypass.last()?.after == steps[end - 1].after
    (at, kept_from) = (at + bypass.size, end)
  }

  expect restart_steps[at..] == steps[kept_from..]
}

fn check_approach(steps: [Step], metal: Grid) {
  expect steps[0].verb == "home"
  for step in steps[1..] {
    (from, to) = (step.before.tip, step.after.tip)
    if step.verb == "rapid" { expect not meets_metal(step, metal) }
    if step.verb == "tool" { expect from == [0, 0, step.before.safe_height] }
    if from[..2] != to[..2] { expect min(from[2], to[2]) >= step.before.safe_height }
  }
}

fn holds_at_least(metal: Grid, other: Grid) -> Bool {
  every row, heights in metal.heights {
    every column, height in heights { height >= other.heights[row][column] }
  }
}

// Walks along a move, and looks for a cell that the cutter is in.
fn meets_metal(move: Step, metal: Grid) -> Bool {
  (from, to, diameter) = (move.before.tip, move.after.tip, move.before.diameter)
  cell = metal.stock.cell
  for sample in 0..=10 {
    x = from[0] + (to[0] - from[0]) * sample / 10
    y = from[1] + (to[1] - from[1]) * sample / 10
    z = from[2] + (to[2] - from[2]) * sample / 10
    for row, heights in metal.heights {
      for column, height in heights {
        across = x - x.clamp(column * cell, (column + 1) * cell)
        along = y - y.clamp(row * cell, (row + 1) * cell)
        is_over = 4 * (across * across + along * along) <= diameter * diameter
        if is_over and z <= height { return true }
      }
    }
  }

  false
}

// Whatever the mishaps, the last restart finishes the piece, and each tap is begun just once.
fn check_same_piece(block: Block, actions: [Action], mishaps: [Mishap]) {
  (original, undisturbed) = sound_job(block, actions)
  var bench = Bench.new(original), current = original
  for mishap in mishaps {
    current = match mishap {
      :crash(crash) => bench.interrupt(current, crash)
      :snap(snap) => bench.snap(current, snap)
    }
  }

  bench.machine.reset()
  bench.run(job.parse(current).program.commands)
  expect bench.machine.piece == undisturbed.piece and bench.machine.state == undisturbed.state
  expect bench.taps_begun.size == actions.count(action => action is :tap(_, _, _))
}

test "however a job is interrupted, the piece comes out the same" (
  block: Block,
  actions: Actions,
  crashes: Crashes,
) {
  check_same_piece(block, actions, crashes.map(crash => Mishap.crash(crash)))
}

test "wherever a tool snaps, the piece comes out the same" (
  block: Block,
  actions: Actions,
  first: Snap,
  later: Mishaps,
) {
  check_same_piece(block, actions, [Mishap.snap(first)] + later)
}

fn passes_check(text: Str) -> Bool {
  job.parse(text).check_runnable() catch _ { return false }
  true
}

test "a restart passes check, unless it has lost more than its final newline" (
  block: Block,
  actions: Actions,
  crashes: Crashes,
  column: u8,
) {
  var current = sound_job(block, actions).0
  var bench = Bench.new(current)
  for crash in crashes { current = bench.interrupt(current, crash) }
  expect passes_check(current) and passes_check(current.trim_suffix("\n"))

  // It's cut just before each line, and somewhere inside it.
  var start = 0
  for line in current.lines() {
    expect not passes_check(current[..start])
    expect not passes_check(current[..start + Int(column) % max(line.size, 1)])
    start += line.size + 1
  }
}

// The operation changes every setting, and the job goes on from where it ends.
const job_with_operation = """
  stock 20 10 5 cell 1 clearance 5
  home
  tool 1 diameter 4
  rapid x 3 y 3 z 6
  unrepeatable tap
  tool 2 diameter 3
  offset x 1 y 2 z 5
  length 0.5
  feed 70
  coolant on
  spindle -100
  cut x 9 z 1
  end
  cut y 7
  """

test "an approach from home takes the place of a later operation that's done" {
  progress = Progress { sent: each(4..=13), confirmed: 2 }
  run = first_run(job_with_operation, progress)
  expect plan(run, Map.of_pairs([("tap", Verdict.done)])).job_text(run).contains("""
    # The job of run 1, from line 4.
    rapid x 3 y 3 z 6

    # An approach in place of tap, which is done.
    home
    tool 2 diameter 3
    offset x 1 y 2 z 5
    length 0.5
    feed 70
    spindle -100
    coolant on
    rapid x 9 y 1
    rapid z 1

    # The job goes on.
    cut y 7

    """)
  expect plan(run, Map.of_pairs([("tap", Verdict.redo)]))
    .job_text(run)
    .contains(job_with_operation.cut_text("diameter 4\n").1 else panic("the job has that tool"))
}
