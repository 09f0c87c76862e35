// A tool snaps in a plate's slot, and the mill goes on to confirm the slot and two threads.
import server/scenarios { CommandResult, wait }
import ./shop {
  Workpiece, broke, check, continued, desk, failure, feed, plan, question, read_run, status,
  with_workpiece, write_run,
}

const beginning = """
  rejoin-journal 1 run 00000000000000b1 job 360 39aee01f
  stock 40 12 10 cell 1 clearance 5
  home
  tool 1 diameter 4
  spindle 8000
  feed 200
  rapid x 5 y 3 z 12
  cut z 8
  cut x 20
  cut x 35
  # The way back.
  cut y 9
  cut x 5
  rapid z 12
  tool 2 diameter 4
  feed 70
  rapid x 10 y 9
  unrepeatable tap
  spindle 100
  cut z 3
  spindle -100
  cut z 12
  end
  rapid x 30
  unrepeatable tap
  spindle 100
  cut z 3
  spindle -100
  cut z 12
  end
  spindle 0
  home

  sent 0000000000 confirmed 0000000000 2a15f4c9

  """

const plate = Workpiece {
  journal: beginning + "sent 0000000029 confirmed 0000000029 2202bfc6\n",
  loaded: "stock 40 12 10 cell 1 clearance 5",
}

test "a comment's line stands for the next command, and status leaves out the lost cuts"
    with scenarios {
  with_workpiece(plate, _ => {
    answer = CommandResult { stdout: "run 1: cuts from line 11 on don't count\n" }
    expect broke("10") == answer and broke("12") == answer
    expect status().stdout == """
      run 1: 29 of 29 commands confirmed
      run 1: cuts from line 11 on don't count
      unrepeatable and in doubt: tap@17
      unrepeatable and in doubt: tap@24

      After the last confirmed command:
        tool     2, 4 mm across
        tip      x 0 y 0 z 15
        offset   x 0 y 0 z 0
        length   0
        spindle  0 rpm
        feed     70 mm/min
        coolant  off

      Metal that may remain (# uncut, 0 to 9 tenths of 10 mm, . none):
        ########################################
        ########################################
        ########################################
        ########################################
        ####88888888888888888888888888888888####
        ########################################

      """
  })
}

test "a command that wasn't sent can't be reported" with scenarios {
  with_workpiece(plate, _ => {
    write_run(1, beginning + "sent 0000000008 confirmed 0000000006 7a3577fc\n")
    expect broke("10") == failure(1, "no command from that line on was sent")
  })
}

test "a restart whose plan trusted the lost cuts never reaches the mill" with scenarios {
  with_workpiece(plate, mill => {
    counts = each(" sent 29 confirmed 29 broke 12", " sent 29 confirmed 29", "")
    desk().write_file(
      "old",
      "stock 40 12 10 cell 1 clearance 5\ncontinues 00000000000000b1{counts}\nhome\ncomplete\n",
    )

    expect broke("10").exit_code == 0
    expect feed("old")
      == failure(1, "the tool broke at line 11, which this restart doesn't know, so plan again")

    // The mill says that it's idle as it starts, and then after each visitor.
    wait(1m)
    expect mill.stderr() == "the mill is idle\n" and read_run(2) is none
  })
}

test "each thread needs its own verdict" with scenarios {
  with_workpiece(plate, _ => {
    expect broke("10").exit_code == 0
    (first, second) = (question("tap@17", "17 to 22"), question("tap@24", "24 to 29"))
    expect plan(each("--out rest", "--out rest --done tap"))
      == CommandResult { exit_code: 4, stdout: first + second }
    expect plan("--out rest --done tap@17") == CommandResult { exit_code: 4, stdout: second }
    expect plan("--out rest --done tap@17 --done tap@24 --redo tap")
      == failure(1, "nobody asked about `tap`, so leave out its verdict")
    expect plan("--out rest --done tap@17 --redo tap@17").exit_code == 2
    expect desk().read_file("rest") is none
  })
}

test "the restart does the lost work, and its run starts with no report" with scenarios {
  with_workpiece(plate, mill => {
    expect broke("10").exit_code == 0
    expect plan("--out rest --redo tap@24 --done tap@17") == continued(1, 9)
    expect check("rest") == CommandResult { stdout: "35 commands\n" }
    expect desk().read_file("rest") is some(rest)
      and rest.contains("\ncontinues 00000000000000b1 sent 29 confirmed 29 broke 11\n")

    expect feed("rest") == CommandResult { stdout: "finished: 35 of 35 commands confirmed\n" }
    expect mill.stdout().contains("cut x 35\ncut y 9\ncut x 5\n")
    expect mill.stdout().count("unrepeatable") == 1
    expect mill.stdout().contains("rapid x 30\nunrepeatable tap\n")
    expect status().stdout.starts_with("run 2: 35 of 35 commands confirmed\n\nAfter")
    expect plan("--out more") == failure(1, "run 2 finished, so there's nothing to restart")

    // If the new tool breaks at once, neither run's cuts count.
    expect broke("1").stdout == "run 2: cuts from line 5 on don't count\n"
    expect status().stdout.ends_with("#\n  ####{"8".repeat(32)}####\n  {"#".repeat(40)}\n")
    expect status().stdout.count("8888####") == 1
  })
}
