import ./entry { Verdict }
import ./restart
import ./shop { sample_job }

// Returns a run as each of its records shows it, oldest first.
fn history(buffer_size: Size) -> List<Run> {
  var run = Run { number: 1, id: "a1", job: job.parse(sample_job), progress: Progress {} }
  var seen: List<Run> = [run]
  while run.progress.confirmed < run.job.program.size() {
    sent = run.progress.send_limit(run.job.program, buffer_size, false)
    confirmed = run.progress.confirmed + if sent == run.progress.sent { 1 } else { 0 }
    run.progress = Progress { sent, confirmed }
    seen.push(run)
  }

  seen
}

type SmallBuffer = Int where 1 <= it <= 8

test "a restart is accepted just when it knows all that the journal does" (
  buffer_size: SmallBuffer,
  moment: u8,
) {
  runs = history(buffer_size)
  planned_at = Int(moment) % runs.size
  known = runs[planned_at]
  in_doubt = entry.operations_in_doubt(known.job, known.progress)
  planned = restart.plan(known, Map.of(in_doubt, operation => (operation.name, Verdict.redo)))
  saved = job.parse(planned.job_text(known))
  for at, latest in runs {
    if at <= planned_at {
      expect next_run_number(latest, saved) == 2
    } else {
      expect next_run_number(latest, saved) fails _
    }
  }
}
