// Chooses where in an interrupted job the work starts again.
import ./program { Program }
import ./progress { Progress }
import ./state { State }

// An unrepeatable operation is the commands from `start` up to `end`, which is left out.
pub data Operation { name: Text, start: Size, end: Size }

// What the machinist has decided about the operation with this name.
pub type Verdict = done(Text) | redo(Text)

pub type Undecided =
  | needs_machinist(Operation)
  | nothing_in_doubt  // There's a verdict, but no operation for it to be about.

// Part of an operation has been sent, and its end hasn't been confirmed.
spec fn is_in_doubt(job: Program, progress: Progress) -> Bool {
  progress.sent <= job.commands.size
    and (job.states[progress.confirmed].in_operation
      or any index in progress.confirmed..progress.sent { job.commands[index] is :unrepeatable(_) })
}

pub fn operation_in_doubt(job: Program, progress: Progress) -> Operation? {
  require progress.is_possible_for(job)

  claim (result is not none) == is_in_doubt(job, progress)
  claim if result is some(operation) {
    operation.start <= progress.confirmed < operation.end <= job.commands.size
      and job.commands[operation.start] == :unrepeatable(operation.name)
      and job.commands[operation.end - 1] is :end
      and every index in operation.start + 1..operation.end { job.states[index].in_operation }
  }

  next = progress.confirmed
  is_starting = next < progress.sent and job.commands[next] is :unrepeatable(_)
  if not is_starting and not job.states[next].in_operation { return none }

  var start = next, end = next + 1
  while job.states[start].in_operation {
    invariant job.states[start].in_operation or job.commands.get(start) is some(:unrepeatable(_))

    start -= 1
  }

  while job.states[end].in_operation { end += 1 }
  :unrepeatable(name) = job.commands[start] else panic("only `unrepeatable` starts an operation")
  Operation { name, start, end }
}

// Returns how many of the job's commands the restart leaves out.
pub fn choose(job: Program, progress: Progress, verdict: Verdict?) -> Size {
  require progress.is_possible_for(job)

  // The machinist is needed just when an operation is in doubt.
  claim if verdict is none { fails == is_in_doubt(job, progress) }

  // A verdict is accepted just when it names that operation.
  claim if verdict is some(:done(name) | :redo(name)) {
    succeeds == (operation_in_doubt(job, progress) is some(operation) and operation.name == name)
  }

  claim if succeeds {
    result <= job.commands.size and can_enter(job, job.states[result])
  }

  // An operation that has been sent is only sent again if its end wasn't confirmed, and the
  // machinist has asked for that by its name.
  claim if succeeds {
    every index in result..progress.sent {
      if job.commands[index] is :unrepeatable(name) {
        verdict == some(Verdict.redo(name))
          and every later in index..progress.confirmed { job.commands[later] is not :end }
      }
    }
  }

  // No unconfirmed command is left out, unless it's in an operation that the machinist says is
  // done.
  claim if succeeds and result > progress.confirmed {
    any start in 0..=progress.confirmed {
      job.commands[start] is :unrepeatable(name)
        and verdict == some(Verdict.done(name))
        and every index in start + 1..result { job.states[index].in_operation }
    }
  }

  operation = operation_in_doubt(job, progress) else {
    if verdict is not none { fail Undecided.nothing_in_doubt }
    return back_up(job, progress.confirmed)
  }

  match verdict {
    some(:done(name)) if name == operation.name => operation.end
    some(:redo(name)) if name == operation.name => operation.start
    else => fail Undecided.needs_machinist(operation)
  }
}

// Going down into the stock has to be done by a cut.
pub fn can_enter(job: Program, at: State) -> Bool {
  claim if at.in_operation { not result }

  not at.in_operation and (at.is_above(job.stock) or at.can_cut())
}

// Goes back over a tool's diameter of confirmed cutting, so that the tool comes down in the open
// and is moving when it meets the metal. It needn't go back further than the tool's way into the
// stock.
fn back_up(job: Program, confirmed: Size) -> Size {
  require confirmed <= job.size() and not job.states[confirmed].in_operation

  claim result <= confirmed and can_enter(job, job.states[result])
  claim every index in result..confirmed { job.commands[index] is not :unrepeatable(_) }

  var entry = confirmed, run_up = 0.0
  while not job.states[entry].is_above(job.stock) {
    // An operation ends above the stock, so the loop stops before it could step back into one.
    invariant entry <= confirmed and not job.states[entry].in_operation

    here = job.states[entry]
    if here.can_cut() and here.tool is some(tool) and run_up >= F64(tool.diameter) { break }
    entry -= 1
    if job.commands[entry] is :cut(_) { run_up += job.states[entry].tip.distance_to(here.tip) }
  }

  entry
}
