// How far a run has got, and how much further the feeder may send.
import ./program { Program }

// These count commands from the start of the job. Those from `confirmed` up to `sent` may have run
// in full, in part or not at all.
pub data Progress { sent: Size = 0, confirmed: Size = 0 } where confirmed <= sent

pub fn Progress.is_behind(self, other: Progress) -> Bool {
  @sent < other.sent or @confirmed < other.confirmed
}

// An unrepeatable operation is only sent once all that's before it has been confirmed. So it's in
// doubt for as short a time as it can be, and an interruption alone leaves at most one in doubt. A
// broken tool's report can add others, which the mill has confirmed.
pub fn Progress.is_possible_for(self, job: Program) -> Bool {
  @sent <= job.size() and every index in @confirmed..@sent {
    index == @confirmed or job.commands[index] is not :unrepeatable(_)
  }
}

// Returns how many commands should have been sent by now. A feeder that's stopping sends only what
// finishes an unrepeatable operation.
pub fn Progress.send_limit(self, job: Program, buffer_size: Size, is_stopping: Bool) -> Size {
  require @is_possible_for(job)

  claim result >= @sent and Progress { ..self, sent: result }.is_possible_for(job)

  // The mill's buffer never overflows, and an idle mill is always given more.
  claim result == @sent or result - @confirmed <= buffer_size
  claim if @confirmed == @sent < job.size() and buffer_size > 0 {
    (result > @sent) == (not is_stopping or job.states[@sent].in_operation)
  }

  // A feeder that's stopping begins no new work, however full the buffer is.
  claim if is_stopping {
    every index in @sent..result { job.states[index].in_operation }
  }

  var limit = @sent
  while limit < job.size() and limit - @confirmed < buffer_size {
    if job.commands[limit] is :unrepeatable(_) and limit > @confirmed { break }
    if is_stopping and not job.states[limit].in_operation { break }
    limit += 1
  }

  limit
}

// Whether going on to `later` sends the start of an unrepeatable operation.
pub fn Progress.starts_operation(self, later: Progress, job: Program) -> Bool {
  job.commands[@sent..later.sent].any(next => next is :unrepeatable(_))
}
