import tasks
import server/scenarios { CommandResult, HostProcess, becomes_true, read_file, wait }
import ./job
import ./sample_runs { sample_journal }
import ./shop {
  continued, desk, failure, feed, good_piece, interrupt, plan, question, read_run, start_feeding,
  status, taps, wait_for_command, with_shop, write_run,
}

fn out_of_turn() -> CommandResult {
  failure(
    1,
    "only a restart of this journal's latest run can be fed. A new workpiece needs a new journal",
  )
}

fn damaged(run: Int, reason: Str) -> CommandResult {
  advice = "Don't remove or rename it, since it's the only record of what that run did"
  failure(1, "{run}.journal can't be trusted: {reason}. {advice}")
}

test "an uninterrupted job makes the good piece, and leaves nothing to restart" with scenarios {
  with_shop(1, _ => {
    expect feed("job").exit_code == 0
    wait(1s)
    expect read_file("piece") == good_piece
    expect plan("--out rest") == failure(1, "run 1 finished, so there's nothing to restart")
  })
}

test "a job that's interrupted in a slot continues from the confirmed cuts" with scenarios {
  with_shop(1, mill => {
    interrupt("job", mill, "cut x 13")
    expect mill.stdout().contains("cut x 17\n")  // The mill got further than the journal knows.
    expect plan("--out rest") == continued(1, 10)

    rest = desk().read_file("rest") else ""
    expect rest.contains("""
      # The approach.
      home
      tool 1 diameter 4
      offset x 0 y 0 z 5
      length 0
      feed 600
      spindle 9000
      coolant off
      rapid x 8 y 3
      rapid z 1
      cut z -2

      # The job of run 1, from line 10.
      cut x 13
      cut x 17
      """)
    expect rest.ends_with("starts.\nmetal 2 2*5 12*3 6*5\nmetal 3 2*5 12*3 6*5\ncomplete\n")

    expect feed("rest").exit_code == 0
    wait(1s)
    expect read_file("piece") == good_piece and taps(mill) == 1
  })
}

test "an interrupted tap waits for the machinist" with scenarios {
  with_shop(1, mill => {
    interrupt("job", mill, "unrepeatable tap")
    expect plan("--out rest") == CommandResult { exit_code: 4, stdout: question("tap", "17 to 22") }
    expect plan("--out rest --done drill").exit_code == 4
    expect plan("--out rest --done tap --redo tap").exit_code == 2
    expect plan("--out rest --redo tap --redo tap").exit_code == 2
    expect plan("--out rest --done tap --redo drill")
      == failure(1, "nobody asked about `drill`, so leave out its verdict")
    expect desk().read_file("rest") is none

    is_done = each(true, false)
    expect plan(if is_done { "--out rest --done tap" } else { "--out rest --redo tap" }).exit_code
      == 0
    expect feed("rest").exit_code == 0
    wait(1s)
    expect read_file("piece") == good_piece and taps(mill) == if is_done { 1 } else { 2 }
  })
}

test "going back to a chosen line doesn't tap a finished thread again" with scenarios {
  with_shop(1, mill => {
    interrupt("job", mill, "cut z -1")
    expect plan("--out rest --from {each(7, 17, 19, 22)}") == failure(
      1,
      "a finished unrepeatable operation would run again, so choose a line after 22, its end",
    )

    expect plan("--out rest --from 7 --redo tap")
      == failure(1, "no operation is in doubt, so leave out --done and --redo")
    expect desk().read_file("rest") is none

    expect plan("--out rest --from 23").exit_code == 0 and feed("rest").exit_code == 0
    wait(1s)
    expect read_file("piece") == good_piece and taps(mill) == 1
  })
}

test "going back over a tap that's in doubt waits for the machinist" with scenarios {
  with_shop(1, mill => {
    interrupt("job", mill, "unrepeatable tap")
    line = each(7, 17)
    asked = plan("--out rest --from {line}")
    expect asked.exit_code == 4 and asked == plan("--out rest")
    expect plan("--out rest --from 19 --done tap")
      == failure(1, "line 19 can't be entered: it's inside an unrepeatable operation")

    (verdict, total) = each(("--done", 1), ("--redo", 2))
    expect plan("--out rest --from {line} {verdict} tap") == continued(1, line)
    expect feed("rest").exit_code == 0
    wait(1s)
    expect read_file("piece") == good_piece and taps(mill) == total
  })
}

test "a restart can be restarted, and only the newest one can be fed" with scenarios {
  with_shop(1, mill => {
    interrupt("job", mill, "cut x 8")
    expect feed("job") == out_of_turn()
    expect plan("--out second").exit_code == 0
    expect desk().run_command("feed second --mill server:7070 --journal other") == out_of_turn()

    interrupt("second", mill, "rapid x 17 y 3")
    expect feed("second") == out_of_turn()
    expect plan("--out third").exit_code == 0
    expect feed("third").exit_code == 0
    wait(1s)
    expect read_file("piece") == good_piece and taps(mill) == 1
  })
}

// By name, 9.journal comes after 10.journal.
test "a piece that's restarted a dozen times is tapped once" with scenarios {
  with_shop(1, mill => {
    var latest = "job"
    for run in 1..=12 {
      // Run 10 taps the hole, so a restart of any earlier run would tap it again.
      interrupt(latest, mill, if run == 10 { "end" } else { "home" })
      expect status().stdout.starts_with("run {run}: ")
      expect feed(latest) == out_of_turn()

      latest = "after-{run}"
      expect plan("--out {latest}").stdout.starts_with("saved a job that continues run {run} ")
    }

    expect feed("after-9") == out_of_turn()
    expect feed(latest).exit_code == 0
    wait(1s)
    expect read_file("piece") == good_piece and taps(mill) == 1
  })
}

test "the latest run has the highest number, and other files are ignored" with scenarios {
  with_shop(1, _ => {
    for other in ["9999.journal.bak", "9999", "notes.journal"] {
      desk().write_file("part/{other}", "")
    }

    for run in [1, 9, 10, 99, 100, 256, 1000] {
      write_run(run, sample_journal(run_id: "id{run}"))
      expect plan("--out after-{run}").exit_code == 0
      expect desk().read_file("after-{run}") is some(rest)
        and rest.contains("continues id{run} sent 0 confirmed 0\n")
    }
  })
}

test "a run whose number has no next one is refused" with scenarios {
  with_shop(1, _ => {
    write_run(Size.largest(), sample_journal())
    expect plan("--out rest").exit_code == 0
    expect feed("rest") == damaged(Size.largest(), "its number is too high")
  })
}

test "a damaged latest run is never passed over for the one before it" with scenarios {
  with_shop(1, mill => {
    interrupt("job", mill, "cut x 8")
    expect plan("--out second").exit_code == 0
    write_run(2, "")
    refusal = damaged(2, "its header isn't a journal's")
    expect plan("--out third") == refusal and feed("second") == refusal
  })
}

test "a restart of one workpiece can't be fed to another" with scenarios {
  with_shop(1, mill => {
    interrupt("job", mill, "cut x 8")
    expect plan("--out rest").exit_code == 0
    expect desk().run_command("feed job --mill server:7070 --journal other").exit_code == 0
    expect desk().run_command("feed rest --mill server:7070 --journal other") == out_of_turn()

    // Only the run's id tells them apart, so it has to be too long to match by chance.
    run_id = job.parse(desk().read_file("rest") else "").continues?.run_id
    expect run_id?.size == 16
  })
}

test "a restart that was planned from an old copy of the journal can't tap again" with scenarios {
  with_shop(1, mill => {
    _ = start_feeding("job")
    wait_for_command(mill, "cut x 8")
    desk().write_file("backup/1.journal", read_run(1) else "")
    wait_for_command(mill, each("unrepeatable tap", "end"))
    desk().power_loss()
    wait(1m)

    expect desk().run_command("plan --journal backup --out rest").exit_code == 0
    refused = feed("rest")
    expect taps(mill) == 1
    expect refused
      == failure(1, "the run got further than this restart knows, so plan again from this journal")
  })
}

test "a restart that three people feed at once runs once" with scenarios {
  with_shop(20, mill => {
    write_run(1, sample_journal())
    expect plan("--out rest").exit_code == 0

    // The last one comes with the others, during the run or after it.
    delays = [0ms, 0ms, each(0ms, 500ms, 10s)]
    results = simulate(only: [], () => tasks.map(delays, delay => {
      _ = tasks.sleep(delay)
      feed("rest")
    }))

    in_use = failure(1, "another rejoin is using this journal")
    expect results.count(ended => ended.exit_code == 0) == 1
    expect results.count(ended => ended == in_use or ended == out_of_turn()) == 2

    // The simulation may resume the mill late, and it saves its piece just before it falls idle.
    expect becomes_true(1m, () => mill.stderr().count("the mill is idle") == 2)
    expect read_file("piece") == good_piece and taps(mill) == 1
  })
}

test "plan refuses a live, empty or damaged journal, and replaces no file" with scenarios {
  with_shop(1, _ => {
    desk().write_file("part/notes.txt", "")
    expect plan("--out rest") == failure(1, "this journal has no run")
    expect status() == failure(1, "this journal has no run")

    feeding = start_feeding("job")
    wait(1s)
    expect plan("--out rest") == failure(1, "another rejoin is using this journal")
    feeding.signal(:kill)
    expect plan("--out job") == failure(1, "job: it already exists")
    expect plan("--out rest --done tap")
      == failure(1, "no operation is in doubt, so leave out --done and --redo")

    saved = read_run(1) else ""
    write_run(1, saved.replace("cut x 8", "cut x 9"))
    expect plan("--out rest") == damaged(1, "its copy of the job is damaged")
  })
}

test "plan refuses a record that the feeder couldn't have written" with scenarios {
  with_shop(1, _ => {
    (sent, confirmed) = each((28, 27), (16, 14))
    write_run(1, sample_journal(sent, confirmed))
    expect plan("--out rest") == damaged(1, "its last record doesn't fit its job")
  })
}

// Does what a machinist would, whatever state the journal is in, until the job is finished.
fn finish_the_piece(mill: HostProcess) {
  wait(1m)
  var planned = plan("--out last")
  if planned.exit_code == 4 {
    planned = plan(if taps(mill) == 0 { "--out last --redo tap" } else { "--out last --done tap" })
  }

  if not planned.stderr.contains("finished") {
    expect feed(if planned.exit_code == 0 { "last" } else { "job" }).exit_code == 0
  } else if mill.stderr().contains("the piece wasn't saved") {
    // Any visitor makes the mill try again.
    scenarios.connect_to("visitor", 7070)
    _ = scenarios.write("visitor", "\n", 1s)
    scenarios.close("visitor")
  }

  wait(1s)
}

test "whatever fails during the job, the piece comes out good and is tapped once" with scenarios {
  with_shop(20, mill => {
    _ = simulate(() => feed("job"))
    if mill.wait_for_exit(1m) is not none { return }  // piece.tests looks at a mill that has ended.
    finish_the_piece(mill)
    expect read_file("piece") == good_piece and taps(mill) == 1
  })
}

test "whatever fails during the restart, the piece comes out good and is tapped once"
    with scenarios {
  with_shop(1, mill => {
    interrupt("job", mill, "cut x 13")
    simulate(() => if plan("--out rest").exit_code == 0 { _ = feed("rest") })
    if mill.wait_for_exit(1m) is not none { return }
    finish_the_piece(mill)
    expect read_file("piece") == good_piece and taps(mill) == 1
  })
}
