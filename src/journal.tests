import ./continuation { Continuation }
import ./entry { Verdict }
import ./progress { Progress }
import ./restart
import ./sample_runs { first_run }
import ./shop { sample_job }

// Returns a run as each of its records shows it, oldest first.
fn history(buffer_size: Size) -> List<Run> {
  var run = first_run(sample_job, Progress {})
  var seen: List<Run> = [run]
  while run.progress.confirmed < run.job.program.size() {
    sent = run.progress.send_limit(run.job.program, buffer_size, false)
    confirmed = run.progress.confirmed + if sent == run.progress.sent { 1 } else { 0 }
    run.progress = Progress { sent, confirmed }
    seen.push(run)
  }

  seen
}

type SmallBuffer = Int where 1 <= it <= 8

test "a restart is accepted just when it knows all that the journal does" (
  buffer_size: SmallBuffer,
  moment: u8,
) {
  runs = history(buffer_size)
  planned_at = Int(moment) % runs.size
  known = runs[planned_at]
  in_doubt = entry.operations_in_doubt(known.job, known.progress)
  planned = restart.plan(known, Map.of(in_doubt, operation => (operation.name, Verdict.redo)))
  saved = job.parse(planned.job_text(known))
  for at, latest in runs {
    if at <= planned_at {
      expect next_run_number(latest, saved) == 2
    } else {
      expect next_run_number(latest, saved) fails _
    }
  }
}

test "a restart of a reported run has to know that line, or an earlier one" {
  progress = Progress { sent: 14, confirmed: 12 }
  run = first_run(sample_job, progress)
  planned_with = each(none, some(9), some(10), some(11))
  known = Run { ..run, broke: planned_with }
  saved = job.parse(restart.plan(known, Map()).job_text(known))
  expect saved.continues == Continuation { run_id: "a1", progress, broke: planned_with }
  expect next_run_number(run, saved) == 2

  reported = Run { ..run, broke: 10 }
  if planned_with is some(9 | 10) {
    expect next_run_number(reported, saved) == 2
    expect next_run_number(
      Run { ..reported, progress: Progress { ..progress, sent: 15 } },
      saved,
    ) fails :stale
  } else {
    expect next_run_number(reported, saved) fails :tool_broke(10)
  }
}
