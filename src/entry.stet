// Chooses where in an interrupted job the work starts again, and which operations it leaves out.
import ./job { Job }
import ./program { Program }
import ./progress { Progress }
import ./state { State }

// An unrepeatable operation is the commands from `start` up to `end`, which is left out. `name` is
// what the machinist knows it by.
pub data Operation { name: Text, start: Size, end: Size }

// What the machinist has decided about an operation.
pub type Verdict = done | redo

// Each verdict, by the name of its operation.
pub type Verdicts = Map<Text, Verdict>

pub type Undecided =
  | needs_machinist(List<Operation>)  // These have no verdict.
  | nothing_in_doubt                  // There's a verdict, but no operation for it to be about.
  | not_in_doubt(Text)                // No operation that's in doubt has this name.

// `fed` is the job that the operations are in.
pub fn Undecided.message(self, fed: Job) -> Text {
  match self {
    :needs_machinist(operations) => operations.map(operation => operation.question(fed)).join("\n")
    :nothing_in_doubt => "no operation is in doubt, so leave out --done and --redo"
    :not_in_doubt(name) => "nobody asked about `{name}`, so leave out its verdict"
  }
}

fn Operation.question(self, fed: Job) -> Text {
  """
    Nobody knows how far `{@name}` got ({fed.describe_lines(@start, @end)}), and it's unrepeatable.
    Once the mill has stopped, free the tool and look at the workpiece. Then plan again with:
      --done {@name}  if it's finished, by the mill or by hand
      --redo {@name}  if it's safe to run from its start
    """
}

// Why the restart can't enter at the line that the machinist chose.
pub type BadEntry =
  | no_command
  | too_late(latest_line: Int)
  | in_operation(line: Int)
  | cannot_cut(line: Int)
  | repeats_operation(end_line: Int)

pub fn BadEntry.message(self) -> Text {
  match self {
    :no_command => "the job has no command from that line on"
    :too_late(line) => "--from only goes back, so choose line {line} or an earlier one"
    :in_operation(line) => "line {line} can't be entered: it's inside an unrepeatable operation"
    :cannot_cut(line) =>
      "line {line} can't be entered: the tool is down, with its spindle stopped or no feed rate"
    :repeats_operation(line) =>
      "a finished unrepeatable operation would run again, so choose a line after {line}, its end"
  }
}

// The restart keeps the job's commands from `entry` on, apart from the operations in `left_out`.
pub data Choice { entry: Size, left_out: List<Operation> }

// An operation starts with this command, which has been sent, and its end hasn't been confirmed.
spec fn is_in_doubt(job: Program, progress: Progress, start: Int) -> Bool {
  0 <= start < progress.sent <= job.commands.size
    and job.commands[start] is :unrepeatable(_)
    and every later in start..progress.confirmed { job.commands[later] is not :end }
}

// It reaches from an `unrepeatable` to the first `end` after that.
pub spec fn Operation.is_in(self, job: Program) -> Bool {
  @start < @end <= job.commands.size
    and job.commands[@start] is :unrepeatable(_)
    and job.commands[@end - 1] is :end
    and every index in @start + 1..@end { job.states[index].in_operation }
}

// It's known by its own name, with its line too if another operation in doubt has that name.
spec fn Operation.is_well_named(self, fed: Job, progress: Progress) -> Bool {
  is_shared = any other in 0..progress.sent {
    other != @start
      and is_in_doubt(fed.program, progress, other)
      and fed.program.commands[other] == fed.program.commands.get(@start)
  }

  fed.program.commands.get(@start) is some(:unrepeatable(own))
    and @name == if is_shared { "{own}@{fed.lines[@start]}" } else { own }
}

pub fn operations_in_doubt(fed: Job, progress: Progress) -> List<Operation> {
  require progress.sent <= fed.program.size() and not fed.program.last_state().in_operation

  claim every start in 0..progress.sent {
    is_in_doubt(fed.program, progress, start)
      == any operation in result { operation.start == start }
  }

  claim every operation in result {
    operation.is_in(fed.program) and operation.start < progress.sent
  }

  claim every operation in result { operation.is_well_named(fed, progress) }
  claim if fed.program.states[progress.confirmed].in_operation {
    result.first() is some(operation) and operation.start < progress.confirmed
  }

  // They're in the job's order.
  claim every later in 0..result.size {
    every earlier in 0..later { result[earlier].end <= result[later].start }
  }

  first = first_unended(fed.program, progress.confirmed)
  shared = shared_names(fed.program, first, progress.sent)
  var found = List<Operation>()
  for start in first..progress.sent {
    invariant every operation in found {
      operation.is_in(fed.program) and first <= operation.start < start
    }

    invariant every operation in found { operation.is_well_named(fed, progress) }
    invariant every index in first..start {
      if fed.program.commands[index] is :unrepeatable(_) {
        any operation in found { operation.start == index }
      }
    }

    invariant every later in 0..found.size {
      every earlier in 0..later { found[earlier].end <= found[later].start }
    }

    :unrepeatable(name) = fed.program.commands[start] else continue
    known_as: Text = if shared.has(name) { "{name}@{fed.lines[start]}" } else { name }
    found.push(Operation { name: known_as, start, end: operation_end(fed.program, start) })
  }

  found
}

// Returns the names that more than one of these commands gives to an operation.
fn shared_names(job: Program, start: Size, end: Size) -> Set<Text> {
  require start <= end <= job.size()

  claim every name: Text { result.has(name) == is_used_twice(name, job, start, end) }

  var seen = Set<Text>(), shared = Set<Text>()
  for index in start..end {
    invariant every name: Text { seen.has(name) == is_used(name, job, start, index) }
    invariant every name: Text { shared.has(name) == is_used_twice(name, job, start, index) }

    if job.commands[index] is :unrepeatable(name) and not seen.add(name) { _ = shared.add(name) }
  }

  shared
}

spec fn is_used(name: Text, job: Program, start: Int, end: Int) -> Bool {
  any index in start..end {
    job.commands.get(index) is some(:unrepeatable(own)) and own == name
  }
}

spec fn is_used_twice(name: Text, job: Program, start: Int, end: Int) -> Bool {
  any index in start..end {
    job.commands.get(index) is some(:unrepeatable(own))
      and own == name
      and is_used(name, job, start, index)
  }
}

// Returns the start of the operation that's under way after these commands, or else their count.
fn first_unended(job: Program, confirmed: Size) -> Size {
  require confirmed <= job.size()

  claim result <= confirmed and not job.states[result].in_operation
  claim every index in result + 1..=confirmed { job.states[index].in_operation }
  claim every start in 0..job.commands.size {
    if job.commands[start] is :unrepeatable(_) {
      (start >= result) == every later in start..confirmed { job.commands[later] is not :end }
    }
  }

  var first = confirmed
  while job.states[first].in_operation { first -= 1 }

  prove every start in 0..first {
    if job.commands[start] is :unrepeatable(_) {
      any later in start..first { job.commands[later] is :end }
    }
  } by {
    if job.commands[start] is :unrepeatable(_) { ends_before(job, start, first) }
  }

  first
}

proof fn ends_before(job: Program, start: Int, outside: Int) {
  require 0 <= start < outside <= job.commands.size
  require job.commands[start] is :unrepeatable(_) and not job.states[outside].in_operation

  claim any later in start..outside { job.commands[later] is :end }

  if not job.states[outside - 1].in_operation and start < outside - 1 {
    ends_before(job, start, outside - 1)
  }
}

fn operation_end(job: Program, start: Size) -> Size {
  require job.commands.get(start) is some(:unrepeatable(_)) and not job.last_state().in_operation

  claim start < result <= job.commands.size and job.commands[result - 1] is :end
  claim every index in start + 1..result { job.states[index].in_operation }

  var end = start + 1
  while job.states[end].in_operation { end += 1 }
  end
}

// `from` is the line to enter at, if the machinist has chosen one.
pub fn choose(fed: Job, progress: Progress, verdicts: Verdicts, from: Int? = none) -> Choice {
  require progress.sent <= fed.program.size() and not fed.program.last_state().in_operation

  spec in_doubt = operations_in_doubt(fed, progress)

  // The verdicts are accepted just when they name the operations in doubt, and nothing else.
  claim (not (fails Undecided))
    == (in_doubt.all(operation => verdicts.has(operation.name))
      and every name, _ in verdicts { in_doubt.any(operation => operation.name == name) })

  // Only a chosen line can be refused as well. If it's allowed, the restart enters just there.
  spec latest = usual_entry(fed.program, progress.confirmed, in_doubt, verdicts)
  claim if not (fails Undecided) and from is none { succeeds and result.entry == latest }
  claim if not (fails Undecided) and from is some(line) {
    succeeds == may_go_back_to(fed.commands_before(line), fed.program, progress.confirmed, latest)
  }

  claim if succeeds and from is some(line) { result.entry == fed.commands_before(line) }

  claim if succeeds {
    result.entry <= fed.program.size() and can_enter(fed.program, fed.program.states[result.entry])
  }

  // An operation that has been sent is only sent again if it's in doubt, and the machinist has
  // asked for that by its name.
  claim if succeeds {
    every index in result.entry..progress.sent {
      if fed.program.commands[index] is :unrepeatable(_) {
        any operation in in_doubt {
          operation.start == index
            and (verdicts.get(operation.name) == Verdict.redo or result.left_out.has(operation))
        }
      }
    }
  }

  // No unconfirmed command is left out, unless it's in an operation that the machinist says is
  // done.
  claim if succeeds and result.entry > progress.confirmed {
    any operation in in_doubt {
      operation.start <= progress.confirmed
        and operation.end == result.entry
        and verdicts.get(operation.name) == Verdict.done
    }
  }

  claim if succeeds {
    every operation in result.left_out {
      in_doubt.has(operation)
        and operation.start >= result.entry
        and verdicts.get(operation.name) == Verdict.done
    }
  }

  operations = operations_in_doubt(fed, progress)
  check_verdicts(operations, verdicts)

  usual = usual_entry(fed.program, progress.confirmed, operations, verdicts)
  entry = if from is some(line) {
    entry_at_line(fed, progress.confirmed, usual, line)
  } else {
    usual
  }

  left_out = operations.filter(operation => {
    operation.start >= entry and verdicts.get(operation.name) == Verdict.done
  })

  Choice { entry, left_out }
}

fn check_verdicts(in_doubt: [Operation], verdicts: Verdicts) {
  open = in_doubt.filter(operation => not verdicts.has(operation.name))
  if not open.is_empty() { fail Undecided.needs_machinist(open) }

  asked = Set.of(in_doubt.map(operation => operation.name))
  for name, _ in verdicts {
    if in_doubt.is_empty() { fail Undecided.nothing_in_doubt }
    if not asked.has(name) { fail Undecided.not_in_doubt(name) }
  }
}

// Where the restart enters if no line is chosen.
fn usual_entry(job: Program, confirmed: Size, in_doubt: [Operation], verdicts: Verdicts) -> Size {
  if in_doubt.first() is some(first) and first.start <= confirmed {
    if verdicts.get(first.name) == Verdict.done { first.end } else { first.start }
  } else {
    back_up(job, confirmed)
  }
}

// There's a command here, no later than the usual entry. The tool can be brought to it, and no
// operation has finished since.
spec fn may_go_back_to(index: Int, job: Program, confirmed: Int, usual: Int) -> Bool {
  0 <= index < job.commands.size
    and index <= usual
    and can_enter(job, job.states[index])
    and every later in index..confirmed { job.commands.get(later) is not some(:end) }
}

// Returns the command that a line stands for, if a restart may enter there in place of `usual`.
fn entry_at_line(fed: Job, confirmed: Size, usual: Size, line: Int) -> Size {
  require confirmed <= fed.program.size()

  claim succeeds == may_go_back_to(fed.commands_before(line), fed.program, confirmed, usual)
  claim if succeeds { result == fed.commands_before(line) }

  entry = fed.commands_before(line)
  own_line = fed.lines.get(entry) else fail BadEntry.no_command
  if entry > usual { fail BadEntry.too_late(fed.lines[usual]) }

  // An operation whose end is confirmed isn't in doubt, so it has no verdict that could let it run
  // again.
  if fed.program.commands[..confirmed].find_last_where(next => next is :end) is some(last_end)
      and entry <= last_end {
    fail BadEntry.repeats_operation(fed.lines[last_end])
  }

  at = fed.program.states[entry]
  if at.in_operation { fail BadEntry.in_operation(own_line) }
  if not can_enter(fed.program, at) { fail BadEntry.cannot_cut(own_line) }
  entry
}

// Going down into the stock has to be done by a cut.
pub fn can_enter(job: Program, at: State) -> Bool {
  claim if at.in_operation { not result }

  not at.in_operation and (at.is_above(job.stock) or at.can_cut())
}

// Goes back over a tool's diameter of confirmed cutting, so that the tool comes down in the open
// and is moving when it meets the metal. It needn't go back further than the tool's way into the
// stock.
fn back_up(job: Program, confirmed: Size) -> Size {
  require confirmed <= job.size() and not job.states[confirmed].in_operation

  claim result <= confirmed and can_enter(job, job.states[result])
  claim every index in result..confirmed { job.commands[index] is not :unrepeatable(_) }

  var entry = confirmed, run_up = 0.0
  while not job.states[entry].is_above(job.stock) {
    // An operation ends above the stock, so the loop stops before it could step back into one.
    invariant entry <= confirmed and not job.states[entry].in_operation

    here = job.states[entry]
    if here.can_cut() and here.tool is some(tool) and run_up >= F64(tool.diameter) { break }
    entry -= 1
    if job.commands[entry] is :cut(_) { run_up += job.states[entry].tip.distance_to(here.tip) }
  }

  entry
}
