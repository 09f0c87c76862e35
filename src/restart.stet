// Makes the job that continues an interrupted run.
import ./approach
import ./carving
import ./command { Command }
import ./entry { Operation, Verdicts }
import ./grid { Grid }
import ./grid_text
import ./program { Program }
import ./run { Run }
import ./state { State }
import ./units { Point }

// `entry` is the index of the first of the old job's commands that's kept.
pub data Restart { entry: Size, metal: Grid, approach: Program, bypasses: List<Bypass> }

// An approach that takes the place of an operation that comes after the entry, and is done.
pub data Bypass { operation: Operation, approach: Program }

// `from` is the line to enter at, if the machinist has chosen one.
pub fn plan(run: Run, verdicts: Verdicts, from: Int? = none) -> Restart {
  require run.progress.sent <= run.job.program.size()
  proved require run.is_sound()

  // A plan can always be made, unless it's up to the machinist, or their line is refused.
  claim never panics
  claim terminates
  claim fails == (entry.choose(run.job, run.trusted(), verdicts, from) fails _)

  claim if succeeds {
    carving.is_explained(run.job, result.metal, run.trusted().confirmed)
  }

  // The grid is the same wherever the restart enters.
  claim if succeeds {
    result.metal == carving.metal_after(run.job, run.trusted().confirmed)
  }

  claim if succeeds {
    entry.choose(run.job, run.trusted(), verdicts, from) returns choice
      and result.entry == choice.entry
      and result.bypasses.map(bypass => bypass.operation) == choice.left_out
  }

  claim if succeeds {
    leads_safely_to(result.approach, run.job.program.states[result.entry], result.metal, run)
  }

  // `approach.works_in_mid_job` shows that one that takes over does the same as it does alone.
  claim if succeeds {
    every bypass in result.bypasses { bypass.is_safe(result.metal, run) }
  }

  choice = entry.choose(run.job, run.trusted(), verdicts, from)
  metal = carving.metal_after(run.job, run.trusted().confirmed)
  way_in = approach_to(choice.entry, metal, run)
  var bypasses = List<Bypass>()
  for operation in choice.left_out {
    invariant every bypass in bypasses { bypass.is_safe(metal, run) }

    proof program.later_state_covers(run.job.program, operation.start, operation.end)
    bypasses.push(Bypass { operation, approach: approach_to(operation.end, metal, run) })
  }

  Restart { entry: choice.entry, metal, approach: way_in, bypasses }
}

// Returns an approach to where the job was just before this command.
fn approach_to(index: Size, metal: Grid, run: Run) -> Program {
  proved require index <= run.job.program.size() and metal.stock == run.job.program.stock
  proved require entry.can_enter(run.job.program, run.job.program.states[index])
  proved require every point: Point {
    if carving.may_have_metal_at(run.job, point, run.trusted().confirmed) { metal.holds(point) }
  }

  claim never panics
  claim terminates
  claim leads_safely_to(result, run.job.program.states[index], metal, run)

  way_in = approach.build(metal, run.job.program.states[index]) catch refusal {
    panic("the mill would refuse the approach: {refusal.message}")
  }

  proof harmless_approach_avoids_metal(way_in, metal, run)
  way_in
}

// The rules that every approach keeps.
spec fn leads_safely_to(way_in: Program, goal: State, metal: Grid, run: Run) -> Bool {
  approach.sets_up(way_in, goal)
    and way_in.last_state() == goal
    and (every index in 0..way_in.commands.size {
      approach.is_harmless(way_in, index, metal, goal)
    })
    // The harm that must never happen, in words that don't rest on how the grid is worked out.
    and avoids_metal(way_in, run)
}

// It leads from where the job was at the operation's start to where it was at its end.
spec fn Bypass.is_safe(self, metal: Grid, run: Run) -> Bool {
  states = run.job.program.states
  @operation.is_in(run.job.program)
    and leads_safely_to(@approach, states[@operation.end], metal, run)
    and approach.takes_over(@approach, states[@operation.start], states[@operation.end])
}

// No rapid move takes any part of the tool through a point that may still be metal.
spec fn avoids_metal(way_in: Program, run: Run) -> Bool {
  every index in 0..way_in.commands.size {
    every point: Point {
      if way_in.commands[index] is :rapid(_) and way_in.touches(index, point) {
        not carving.may_have_metal_at(run.job, point, run.trusted().confirmed)
      }
    }
  }
}

proof fn harmless_approach_avoids_metal(way_in: Program, metal: Grid, run: Run) {
  require every index in 0..way_in.commands.size {
    approach.is_harmless(way_in, index, metal, way_in.last_state())
  }

  require every point: Point {
    if carving.may_have_metal_at(run.job, point, run.trusted().confirmed) { metal.holds(point) }
  }

  claim avoids_metal(way_in, run)

  prove every index in 0..way_in.commands.size {
    every point: Point {
      if way_in.commands[index] is :rapid(_) and way_in.touches(index, point) {
        not metal.holds(point)
      }
    }
  } by {
    approach.rapid_misses_metal(way_in, index, metal, way_in.last_state(), point)
  }
}

// Says where the restart enters the job that was interrupted.
pub fn Restart.place(self, run: Run) -> Text {
  claim if @entry < run.job.lines.size { result == "line {run.job.lines[@entry]}" }

  if run.job.lines.get(@entry) is some(line) { "line {line}" } else { "the end" }
}

pub fn Restart.job_text(self, run: Run) -> Text {
  var text = "{@metal.stock.line()}\n{run.continuation().line()}\n\n# The approach.\n"
  add_commands(edit text, @approach.commands)

  text.add("\n# The job of run {run.number}, from {@place(run)}.\n")
  var kept_from = @entry
  for bypass in @bypasses {
    add_commands(edit text, run.job.program.commands[kept_from..bypass.operation.start])
    text.add("\n# An approach in place of {bypass.operation.name}, which is done.\n")
    add_commands(edit text, bypass.approach.commands)
    text.add("\n# The job goes on.\n")
    kept_from = bypass.operation.end
  }

  add_commands(edit text, run.job.program.commands[kept_from..])

  text.add("\n# The metal that may be there when this job starts.\n")
  text.add(grid_text.lines(@metal))
  text.add("complete\n")
  text
}

fn add_commands(edit text: Text, commands: [Command]) {
  for next in commands { text.add("{next.line()}\n") }
}
