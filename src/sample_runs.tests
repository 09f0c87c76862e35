// Runs and their journals, put together without feeding a job.
import ./job
import ./journal_format
import ./progress { Progress }
import ./run { Run }
import ./shop { sample_job }

pub fn first_run(job_text: Str, progress: Progress) -> Run {
  Run { number: 1, id: "a1", job: job.parse(job_text), progress }
}

// The file of a run of the sample job. Until it has sent something, it has only its first record.
pub fn sample_journal(sent: Size = 0, confirmed: Size = 0, run_id: Str = "a1") -> Text {
  beginning = journal_format.beginning(run_id, sample_job)
  if sent == 0 { return beginning }
  beginning + journal_format.record(run_id, Progress { sent, confirmed })
}
