// A slot is interrupted, and its restart reaches the feeder as a copy, an edit or an older build's.
import server/scenarios { CommandResult, wait }
import ./shop {
  Workpiece, check, continued, desk, failure, feed, plan, read_run, status, with_workpiece,
  write_run,
}

const first_job = """
  stock 40 20 10 cell 1 clearance 5
  home
  tool 1 diameter 4
  spindle 8000
  feed 200
  rapid x 5 y 5 z 12
  cut z 8
  cut x 35
  cut y 15
  cut x 15
  rapid z 12
  home

  """

const slot_journal = """
  rejoin-journal 1 run 00000000000000a1 job 149 575c8bcf
  {first_job}
  sent 0000000000 confirmed 0000000000 67fdf4ae
  sent 0000000011 confirmed 0000000008 e57df288

  """

// The first run's restart, as an older build saved it.
const older_restart = """
  stock 40 20 10 cell 1 clearance 5
  continues 00000000000000a1 sent 11 confirmed 8

  # The approach.
  home
  tool 1 diameter 4
  offset x 0 y 0 z 0
  length 0
  feed 200
  spindle 8000
  coolant off
  rapid x 35 y 5
  rapid z 11
  cut z 8

  # The job of run 1, from line 9.
  cut y 15
  cut x 15
  rapid z 12
  home

  # The metal that may be there when this job starts.
  metal 4 4*10 32*8 4*10
  metal 5 4*10 32*8 4*10
  metal 6 34*10 2*8 4*10
  metal 7 34*10 2*8 4*10
  metal 8 34*10 2*8 4*10
  metal 9 34*10 2*8 4*10
  metal 10 34*10 2*8 4*10
  metal 11 34*10 2*8 4*10
  metal 12 34*10 2*8 4*10
  metal 13 34*10 2*8 4*10
  metal 14 34*10 2*8 4*10
  metal 15 34*10 2*8 4*10

  """

const older_restart_journal = """
  rejoin-journal 1 run 00000000000000b2 job 620 357994af
  {older_restart}
  sent 0000000000 confirmed 0000000000 7074cba9
  sent 0000000014 confirmed 0000000012 40b3e210

  """

// The mill is loaded from the older restart, so it has the metal that the first run left.
const slot = Workpiece {
  journal: slot_journal,
  loaded: older_restart,
  mill_options: "--speed 20 --piece piece",
}

test "a journal that holds an older restart works with status, plan and feed" with scenarios {
  with_workpiece(slot, _ => {
    write_run(2, older_restart_journal)
    expect status().stdout
      .starts_with("run 2: 12 of 14 commands confirmed\nsent but not confirmed: lines 19 to 20\n")
    expect plan("--out rest") == continued(2, 18)
    expect feed("rest") == CommandResult { stdout: "finished: 13 of 13 commands confirmed\n" }
  })
}

test "a copy that ends in the middle of a number doesn't spoil the part" with scenarios {
  with_workpiece(slot, mill => {
    expect plan("--out rest").exit_code == 0
    whole = desk().read_file("rest") else ""
    desk().write_file("copy", "{whole.cut_text("cut x 15").0}cut x 1")

    refused = feed("copy")
    expect mill.stdout() == ""
    expect refused.exit_code == 1 and refused.stdout == "" and refused.stderr.contains("cut short")
    expect check("copy") == refused
    expect feed("rest") == CommandResult { stdout: "finished: 14 of 14 commands confirmed\n" }
  })
}

test "wherever a copy ends, the mill gets none of it and the journal gains no run" with scenarios {
  with_workpiece(slot, mill => {
    expect plan("--out rest").exit_code == 0
    whole = desk().read_file("rest") else ""
    for size in 0..whole.size - 1 {
      desk().write_file("copy", whole[..size])
      refused = feed("copy")
      expect refused.exit_code == 1 and refused.stdout == ""
      expect check("copy") == refused
    }

    // The mill says that it's idle as it starts, and then after each visitor.
    wait(1m)
    expect mill.stdout() == "" and mill.stderr() == "the mill is idle\n"
    expect read_run(2) is none

    desk().write_file("copy", whole.trim_suffix("\n"))
    expect feed("copy") == CommandResult { stdout: "finished: 14 of 14 commands confirmed\n" }
  })
}

test "a saved restart has its approach, the rest of the job, its metal and `complete`"
    with scenarios {
  with_workpiece(slot, _ => {
    expect plan("--out rest") == continued(1, 9)
    expect desk().read_file("rest") == older_restart + "complete\n"
    expect check("rest") == CommandResult { stdout: "14 commands\n" }
  })
}

test "a restart without `complete` is refused, though each of its lines is whole" with scenarios {
  with_workpiece(slot, mill => {
    desk().write_file("copy", each(older_restart, older_restart.cut_text("rapid z 12").0))
    refusal =
      failure(1, "the restart was cut short: it has no `complete` line. Copy or plan it again")
    expect check("copy") == refusal and feed("copy") == refusal

    mill.signal(:kill)
    expect feed("copy") == refusal
  })
}

test "a restart can be edited and given `complete` by hand, which the mill never gets"
    with scenarios {
  with_workpiece(slot, mill => {
    edited = older_restart
      .replace("feed 200", "feed 150  # gently")
      .replace("rapid z 12\n", "rapid z 12\ncoolant off\n")
    desk().write_file("edited", edited + "complete  # edited by hand\n\n# checked twice")
    expect check("edited") == CommandResult { stdout: "15 commands\n" }
    expect feed("edited") == CommandResult { stdout: "finished: 15 of 15 commands confirmed\n" }
    expect mill.stdout().ends_with("cut x 15\nrapid z 12\ncoolant off\nhome\n")
  })
}

test "a first job may end with `complete`, but not go on after it" with scenarios {
  with_workpiece(slot, _ => {
    desk().write_file("job", first_job + "complete")
    expect check("job") == CommandResult { stdout: "11 commands\n" }
    desk().write_file("job", first_job + "complete\ncoolant off\n")
    expect check("job")
      == failure(1, "line 14: only blank lines and comments may follow `complete`")
  })
}
