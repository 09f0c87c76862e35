// Keeps the mill's buffer full, and the journal ahead of the mill.
import tasks
import ./link { Link, Trouble }
import ./program { Program }
import ./progress { Progress }
import ./protocol { Reply }
import ./recorder { Recorder }

pub type Ending = finished | stopped | alarm(Text) | interrupted(Trouble)

pub data Outcome { ending: Ending, progress: Progress }

// Fails only if the journal can't be written, and then sends nothing more.
pub fn feed(
  job: Program,
  edit mill: Link,
  edit recorder: Recorder,
  is_stopping: fn() -> Bool,
) -> Outcome {
  claim before Link.send(_, _, _, end) {
    last Recorder.record(_, recorded) returned _ and recorded.sent == end
  }

  // Each batch starts where the last one ended, so no command is sent twice or skipped.
  claim before Link.send(_, program, start, end) {
    program == job and start < end and has_sent(start)
  }

  // The start of an unrepeatable operation is in two records, in case the last is damaged.
  claim before Link.send(_, _, start, end) {
    if any index in start..end { job.commands.get(index) is some(:unrepeatable(_)) } {
      Recorder.record(_, Progress { sent: end, confirmed: start }).calls.size >= 2
    }
  }

  // The journal never takes back what was sent.
  claim before Recorder.record(_, recorded) {
    every Link.send(_, _, _, end) returned _ { end <= recorded.sent }
  }

  // The journal only calls a command confirmed once the mill has said that it's done.
  claim before Recorder.record(_, recorded) { mill_confirmed(recorded.confirmed) }

  // The run is only reported as finished if the journal says so.
  claim if succeeds {
    last Recorder.record(_, recorded) returned _ and recorded == result.progress
  }

  claim if succeeds and result.ending is :finished {
    result.progress.confirmed == job.size() and has_sent(job.size())
  }

  var progress = Progress {}
  loop {
    // Both counts say just what has passed over the link.
    invariant has_sent(progress.sent) and mill_confirmed(progress.confirmed)

    next = Progress { ..progress, sent: progress.send_limit(job, mill.buffer_size, is_stopping()) }
    recorder.record(next)

    // A damaged last record looks like a torn one, and is ignored. With two, that can't hide the
    // start of an operation.
    if progress.starts_operation(next, job) { recorder.record(next) }

    if next.confirmed == next.sent {
      return Outcome {
        ending: if next.sent == job.size() { :finished } else { :stopped },
        progress: next,
      }
    }

    replies = {
      if next.sent > progress.sent { mill.send(job, progress.sent, next.sent) }
      mill.receive()
    } catch trouble {
      ending: Ending = if tasks.is_canceled() { :stopped } else { :interrupted(trouble) }
      return Outcome { ending, progress: next }
    }

    progress = next
    if apply_replies(edit progress, replies) is some(ending) {
      recorder.record(progress)
      return Outcome { ending, progress }
    }
  }
}

// The latest batch was written in full and ended at `count`, or there's been none and that's 0.
spec fn has_sent(count: Int) -> Bool {
  (count == 0 and not Link.send called)
    or (last Link.send(_, _, _, end) returned _ and end == count)
}

// The mill has replied `done` for each of the job's first `count` commands.
spec fn mill_confirmed(count: Int) -> Bool {
  every number in 1..=count {
    any Link.receive(_) returned replies {
      any reply in replies { reply is :done(finished) and finished == number }
    }
  }
}

// Counts the confirmations, and returns why the run can't go on if it can't.
fn apply_replies(edit progress: Progress, replies: [Reply]) -> Ending? {
  claim progress.sent == old progress.sent and progress.confirmed >= old progress.confirmed

  // Only the mill's own word confirms a command.
  claim every count in old progress.confirmed + 1..=progress.confirmed {
    any reply in replies { reply is :done(finished) and finished == count }
  }

  for reply in replies {
    match reply {
      :done(count) if count == progress.confirmed + 1 and count <= progress.sent =>
        progress.confirmed = count
      :working => {}
      :done(_) | :ready(_) => return :interrupted(:garbled)
      :alarm(reason) => return :alarm(reason)
    }
  }

  none
}

test "a confirmation that's out of turn, or of what wasn't sent, ends the run" {
  var progress = Progress { sent: 2, confirmed: 0 }
  expect apply_replies(edit progress, [:done(1), each(Reply.done(1), :done(3), :ready(8))])
    == :interrupted(:garbled)
  expect progress.confirmed == 1
  expect apply_replies(edit progress, [:done(2), :done(3)]) == :interrupted(:garbled)
  expect progress.confirmed == 2
}
