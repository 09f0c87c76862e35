// Makes the job that continues an interrupted run.
import ./approach
import ./entry { Verdicts }
import ./grid { Grid }
import ./grid_text
import ./journal { Run }
import ./program { Program }
import ./units { Point }

// `entry` is the index of the first of the old job's commands that's kept.
pub data Restart { entry: Size, metal: Grid, approach: Program }

pub fn plan(run: Run, verdicts: Verdicts) -> Restart {
  require run.progress.is_possible_for(run.job.program)
  proved require run.is_sound()

  // A plan can always be made, unless it's up to the machinist.
  claim never panics
  claim terminates
  claim fails == (entry.choose(run.job, run.progress, verdicts) fails _)

  claim if succeeds { run.job.is_explained(result.metal, run.progress.confirmed) }
  claim if succeeds {
    result.entry == entry.choose(run.job, run.progress, verdicts).entry
  }

  claim if succeeds {
    result.approach.last_state() == run.job.program.states[result.entry]
  }

  claim if succeeds {
    every index in 0..result.approach.commands.size {
      approach.is_harmless(result.approach, index, result.metal, result.approach.last_state())
    }
  }

  // The harm that must never happen, in words that don't rest on how the grid is worked out.
  claim if succeeds { avoids_metal(result.approach, run) }

  entry_index = entry.choose(run.job, run.progress, verdicts).entry
  metal = run.job.metal_after(run.progress.confirmed)
  prove metal.stock == run.job.program.stock
  prove entry.can_enter(run.job.program, run.job.program.states[entry_index])
  way_in = approach.build(metal, run.job.program.states[entry_index]) catch refusal {
    panic("the mill would refuse the approach: {refusal.message}")
  }

  proof harmless_approach_avoids_metal(way_in, metal, run)
  Restart { entry: entry_index, metal, approach: way_in }
}

// No rapid move takes any part of the tool through a point that may still be metal.
spec fn avoids_metal(way_in: Program, run: Run) -> Bool {
  every index in 0..way_in.commands.size {
    every point: Point {
      if way_in.commands[index] is :rapid(_) and way_in.touches(index, point) {
        not run.job.may_have_metal_at(point, run.progress.confirmed)
      }
    }
  }
}

proof fn harmless_approach_avoids_metal(way_in: Program, metal: Grid, run: Run) {
  require every index in 0..way_in.commands.size {
    approach.is_harmless(way_in, index, metal, way_in.last_state())
  }

  require every point: Point {
    if run.job.may_have_metal_at(point, run.progress.confirmed) { metal.holds(point) }
  }

  claim avoids_metal(way_in, run)

  prove every index in 0..way_in.commands.size {
    every point: Point {
      if way_in.commands[index] is :rapid(_) and way_in.touches(index, point) {
        not metal.holds(point)
      }
    }
  } by {
    approach.rapid_misses_metal(way_in, index, metal, way_in.last_state(), point)
  }
}

// Says where the restart enters the job that was interrupted.
pub fn Restart.place(self, run: Run) -> Text {
  if run.job.lines.get(@entry) is some(line) { "line {line}" } else { "the end" }
}

pub fn Restart.job_text(self, run: Run) -> Text {
  counts = "sent {run.progress.sent} confirmed {run.progress.confirmed}"
  var text = "{@metal.stock.line()}\ncontinues {run.id} {counts}\n\n# The approach.\n"
  for next in @approach.commands { text.add("{next.line()}\n") }

  text.add("\n# The job of run {run.number}, from {@place(run)}.\n")
  for next in run.job.program.commands[@entry..] { text.add("{next.line()}\n") }

  text.add("\n# The metal that may be there when this job starts.\n")
  text.add(grid_text.lines(@metal))
  text.add("complete\n")
  text
}
