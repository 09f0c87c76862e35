// A run's file is damaged, or is taken out of the journal.
import server/scenarios { CommandResult, wait }
import ./sample_runs { sample_journal }
import ./shop {
  broke, commands_run, continued, desk, failure, feed, interrupt, plan, start_feeding, status, taps,
  with_shop, write_run,
}

fn take_out(run: Int) -> List<u8> {
  desk().edit_disk(disk => disk.files.swap_remove("part/{run}.journal"))
    else panic("the run was saved")
}

fn journal_files() -> List<(Text, List<u8>)> {
  desk().edit_disk(disk => {
    disk.files.map((path, bytes) => (path, bytes)).filter(((path, _)) => path.starts_with("part/"))
  })
}

fn missing(run: Int) -> CommandResult {
  failure(1, "{run}.journal is missing, and the mill has been sent that run, so put it back")
}

test "setting a finished restart aside doesn't tap its thread again" with scenarios {
  with_shop(1, mill => {
    interrupt("job", mill, "cut x 8")
    expect plan("--out second").exit_code == 0 and feed("second").exit_code == 0
    desk().write_file("part/2.journal.damaged", take_out(2))

    planned = plan("--out third")
    _ = feed("third")
    expect taps(mill) == 1
    expect planned == missing(2)
  })
}

// A first run and its restart. An older build fed the restart, so it has no marker.
const tapping_journal = """
  rejoin-journal 1 run 00000000000000d1 job 169 bb04ee02
  stock 40 20 10 cell 1 clearance 5
  home
  tool 1 diameter 4
  spindle 8000
  feed 200
  rapid x 5 y 5 z 12
  cut z 8
  cut x 35
  rapid z 12
  unrepeatable tap
  cut z 4
  cut z 12
  end
  home

  sent 0000000000 confirmed 0000000000 b1c5f407
  sent 0000000006 confirmed 0000000005 b35e5a08

  """

const restart_journal = """
  rejoin-journal 1 run 00000000000000d2 job 293 25c7ac9e
  stock 40 20 10 cell 1 clearance 5
  continues 00000000000000d1 sent 6 confirmed 5

  # The approach.
  home
  tool 1 diameter 4
  offset x 0 y 0 z 0
  length 0
  feed 200
  spindle 8000
  coolant off
  rapid x 5 y 5 z 15
  rapid z 12

  cut z 8
  cut x 35
  rapid z 12
  unrepeatable tap
  cut z 4
  cut z 12
  end
  home
  complete

  sent 0000000000 confirmed 0000000000 eba4cb67
  sent 0000000017 confirmed 0000000016 e5768b87

  """

test "a damaged run's message says to leave it there, and mending it is enough" with scenarios {
  with_shop(1, _ => {
    write_run(1, tapping_journal)
    write_run(2, restart_journal.replace("approach", "approacH"))
    refused = plan("--out rest")
    expect refused.exit_code == 1 and refused.stdout == "" and status() == refused
    expect refused.stderr.contains("Don't remove or rename it")

    write_run(2, restart_journal)
    expect plan("--out rest") == continued(2, 22)
  })
}

// Plans whatever the latest run has left, and returns what was printed and saved.
fn plan_rest(out: Str) -> (CommandResult, Text?) {
  var planned = plan("--out {out}")
  if planned.exit_code == 4 { planned = plan("--out {out} --done tap") }
  (planned, desk().read_file(out))
}

// A run's feeder is killed after so many seconds, unless it has finished. Later on, the run's file
// may be lost.
data Fate { seconds: Seconds, is_lost: Bool }
type Seconds = Int where 1 <= it <= 25
type Restarts = List<Fate> where 1 <= it.size <= 3

test "whichever runs are lost, the journal answers as before or names the latest" (
  first: Fate,
  restarts: Restarts,
) with scenarios {
  with_shop(1, mill => {
    var next = "job", lost = List<Int>(), latest = 0
    for fate in [first] + restarts {
      feeding = start_feeding(next)
      if feeding.wait_for_exit(1s * fate.seconds) is none { feeding.signal(:kill) }
      wait(1m)
      latest += 1
      if fate.is_lost { lost.push(latest) }
      next = "after-{latest}"
      if plan_rest(next).1 is none { break }
    }

    // The first run isn't a restart.
    if latest == 1 { return }

    answers = (status(), plan_rest("before"))
    taken = lost.map(run => take_out(run))
    if lost.has(latest) {
      (files, heard) = (journal_files(), mill.stderr())
      refusal = missing(latest)
      expect status() == refusal and plan_rest("refused") == (refusal, none)
      expect broke("2") == refusal and feed("job") == refusal
      for run in 1..latest { expect feed("after-{run}") == refusal }
      expect journal_files() == files and mill.stderr() == heard

      write_run(latest, taken[taken.size - 1])
    }

    expect (status(), plan_rest("after")) == answers
  })
}

test "whatever fails, a restart that the mill has run any of can't be lost unnoticed"
    with scenarios {
  with_shop(20, mill => {
    write_run(1, sample_journal())
    expect plan("--out second").exit_code == 0
    _ = simulate(() => feed("second"))
    wait(1m)
    desk().power_loss()
    if commands_run(mill).is_empty() {
      expect status().exit_code == 0
    } else {
      _ = take_out(2)
      expect status() == missing(2)
    }
  })
}

test "an earlier run's file can't stand in for a restart's" with scenarios {
  with_shop(1, mill => {
    interrupt("job", mill, "cut x 8")
    expect plan("--out second").exit_code == 0 and feed("second").exit_code == 0
    write_run(2, take_out(1))
    expect plan("--out third")
      == failure(1, "2.journal isn't the run that the mill was sent, so put that one back")
  })
}
