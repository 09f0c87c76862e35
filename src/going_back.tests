// The machinist chooses the line that a restart enters at, with `plan --from`.
import server/scenarios { CommandResult }
import ./shop {
  Workpiece, broke, check, continued, desk, failure, feed, plan, read_run, with_workpiece,
}

// The mill has confirmed the commands up to line 13.
const plate_journal = """
  rejoin-journal 1 run 00000000000000c1 job 200 15947427
  stock 40 20 10 cell 1 clearance 5
  home
  tool 1 diameter 4
  spindle 8000
  feed 200
  rapid x 5 y 5 z 12
  # The outside pass.
  cut z 8
  cut x 35
  spindle 0
  spindle 6000
  cut y 15
  cut x 15
  cut x 5
  rapid z 12
  home

  sent 0000000000 confirmed 0000000000 a79d092b
  sent 0000000013 confirmed 0000000011 6b8a4f68

  """

const plate = Workpiece { journal: plate_journal, loaded: "stock 40 20 10 cell 1 clearance 5" }

fn saved(name: Str) -> Text { desk().read_file(name) else panic("the restart was saved") }

// What a restart says about the run that it follows.
fn continues_and_metal(name: Str) -> Text {
  saved(name)
    .lines()
    .filter(line => line.starts_with("continues") or line.starts_with("metal"))
    .join("\n")
}

test "a restart enters at the chosen line, and knows all that the usual one does" with scenarios {
  with_workpiece(plate, _ => {
    (chosen, entered, size) = each((7, 8, 18), (12, 12, 15), (1, 2, 19), (13, 13, 14))
    expect plan("--out rest --from {chosen}") == continued(1, entered)
    expect check("rest") == CommandResult { stdout: "{size} commands\n" }

    expect plan("--out usual") == continued(1, 13)
    expect continues_and_metal("rest") == continues_and_metal("usual")
    expect (saved("rest") == saved("usual")) == (entered == 13)
    expect read_run(1) == plate_journal
  })
}

test "the pass is taken again with the settings that it began with" with scenarios {
  with_workpiece(plate, mill => {
    expect plan("--out rest --from 7") == continued(1, 8)
    expect feed("rest") == CommandResult { stdout: "finished: 18 of 18 commands confirmed\n" }
    expect mill.stdout().contains("""
      feed 200
      spindle 8000
      coolant off
      rapid x 5 y 5
      rapid z 12
      cut z 8
      cut x 35
      """)
  })
}

test "a line that's refused gets a reason, and nothing is saved" with scenarios {
  with_workpiece(plate, _ => {
    (line, reason) = each(
      (
        "11",
        "line 11 can't be entered: the tool is down, with its spindle stopped or no feed rate",
      ),
      ("14", "--from only goes back, so choose line 13 or an earlier one"),
      ("17", "the job has no command from that line on"),
      ("99999999999999999999", "the job has no command from that line on"),
    )

    expect plan("--out rest --from {line}") == failure(1, reason)
    expect desk().read_file("rest") is none
  })
}

test "a line has to be a whole number above 0" with scenarios {
  with_workpiece(plate, _ => {
    refused = plan("--out rest --from {each("0", "00", "-3", "+7", "7.0", "x", "")}")
    expect refused.exit_code == 2 and refused.stderr.contains("--from")
    expect desk().read_file("rest") is none
  })
}

test "after a report, a line is no later than the lost work, whose cuts don't count"
    with scenarios {
  with_workpiece(plate, _ => {
    expect broke("12").exit_code == 0
    expect plan("--out usual") == continued(1, 9)
    expect plan("--out rest --from 10")
      == failure(1, "--from only goes back, so choose line 9 or an earlier one")
    expect plan("--out rest --from 7") == continued(1, 8)
    expect continues_and_metal("rest") == continues_and_metal("usual")
    expect saved("rest").contains(" sent 13 confirmed 11 broke 12\n")
    expect feed("rest").exit_code == 0
  })
}

test "a run that finished is refused until it's reported" with scenarios {
  with_workpiece(plate, _ => {
    expect plan("--out rest").exit_code == 0 and feed("rest").exit_code == 0
    expect plan("--out more --from 1")
      == failure(1, "run 2 finished, so there's nothing to restart")

    // The lines are now those of the restart.
    expect broke("20").exit_code == 0
    expect plan("--out more --from 1") == continued(2, 5)
  })
}
