// One feeding of a job to the mill, as the journal knows it.
import ./continuation { Continuation }
import ./job { Job }
import ./progress { Progress }

// If a broken tool has been reported, `broke` is the line of the job from which nothing counts.
pub data Run { number: Size, id: Text, job: Job, progress: Progress, broke: Int? = none }

// The run's progress, as if the mill had confirmed nothing with a broken tool.
pub fn Run.trusted(self) -> Progress {
  claim result.sent == @progress.sent and result.confirmed <= @progress.confirmed

  // A command is trusted just when it was confirmed, and comes before any line that's reported.
  claim every index in 0..@job.lines.size {
    (index < result.confirmed)
      == (index < @progress.confirmed and not (@broke is some(line) and @job.lines[index] >= line))
  }

  line = @broke else return @progress
  Progress { ..@progress, confirmed: min(@progress.confirmed, @job.commands_before(line)) }
}

// What a restart that's planned now says about the run.
pub fn Run.continuation(self) -> Continuation {
  Continuation { run_id: @id, progress: @progress, broke: @broke }
}

// The feeder could have got this far in the job, and each of the job's operations has an end.
pub spec fn Run.is_sound(self) -> Bool {
  @progress.is_possible_for(@job.program) and not @job.program.last_state().in_operation
}
