// What the commands answer for journals whose files are written out here, byte for byte.
import server/scenarios { CommandResult }
import ./shop { broke, desk, failure, feed, plan, status, with_shop, write_run }

const tapping_job = """
  stock 40 20 10 cell 1 clearance 5
  home
  tool 1 diameter 4
  spindle 8000
  feed 200
  rapid x 5 y 5 z 12
  unrepeatable tap
  cut z 4
  cut z 12
  end
  rapid y 15
  cut z 8
  cut x 20
  cut x 35
  rapid z 12
  home

  """

// The tap has ended, and the mill has confirmed the commands up to line 13.
const tapped_journal = """
  rejoin-journal 1 run 00000000000000e1 job 189 881c8981
  {tapping_job}
  sent 0000000000 confirmed 0000000000 3c4d09e5
  sent 0000000014 confirmed 0000000012 0c8a205c

  """

// Another run of that job, which has sent nothing.
const unsent_journal = """
  rejoin-journal 1 run 00000000000000e3 job 189 f39ef098
  {tapping_job}
  sent 0000000000 confirmed 0000000000 e6dc219a
  sent 0000000000 confirmed 0000000000 e6dc219a

  """

test "a line or a restart that doesn't fit the run is refused" with scenarios {
  with_shop(1, _ => {
    write_run(1, tapped_journal)
    expect broke("99999999999999999999") == failure(1, "no command from that line on was sent")
    expect plan("--out rest --from 99999999999999999999")
      == failure(1, "the job has no command from that line on")
    expect plan("--out rest --from 6") == failure(
      1,
      "a finished unrepeatable operation would run again, so choose a line after 10, its end",
    )

    desk().write_file(
      "old",
      "stock 40 20 10 cell 1 clearance 5\ncontinues 00000000000000e1\nhome\ncomplete\n",
    )
    expect feed("old")
      == failure(1, "the run got further than this restart knows, so plan again from this journal")
  })
}

test "a marker is only met by the run that it names" with scenarios {
  with_shop(1, _ => {
    write_run(1, tapped_journal)
    desk().write_file("part/fed-2-00000000000000e2", "")
    expect plan("--out rest")
      == failure(1, "2.journal is missing, and the mill has been sent that run, so put it back")

    write_run(2, unsent_journal)
    expect status()
      == failure(1, "2.journal isn't the run that the mill was sent, so put that one back")
  })
}

test "a report that was cut short is named" with scenarios {
  with_shop(1, _ => {
    write_run(1, tapped_journal)
    desk().write_file("part/1.broke-13", "rejoin-report 1 run\n")
    expect status() == failure(1, "1.journal can't be trusted: its report 1.broke-13 is damaged")
  })
}

// A wide tool cuts a ramp, and a narrow one drills two holes. The second hole isn't confirmed.
const ramp_journal = """
  rejoin-journal 1 run 00000000000000e4 job 272 7d945da1
  stock 24 6 10 cell 0.5 clearance 5
  home
  tool 1 diameter 5.3
  spindle 8000
  feed 200
  rapid x 0 y 3 z 11
  cut z 9.5
  cut x 20 z 5.5
  rapid z 11
  tool 2 diameter 1.8
  spindle 8000
  rapid x 10.5 y 2.5
  cut z -1
  cut z 11
  rapid x 22 y 3.5
  cut z 1
  cut z 11
  home
  metal 0 48*2
  metal 1 48*2

  sent 0000000000 confirmed 0000000000 d2ee4845
  sent 0000000016 confirmed 0000000014 251a0d49

  """

test "the map has the job's own metal, a wide tool's cuts and a narrow one's" with scenarios {
  with_shop(1, _ => {
    write_run(1, ramp_journal)
    shown = """
      run 1: 14 of 17 commands confirmed
      sent but not confirmed: lines 16 to 17

      After the last confirmed command:
        tool     2, 1.8 mm across
        tip      x 22 y 3.5 z 11
        offset   x 0 y 0 z 0
        length   0
        spindle  8000 rpm
        feed     200 mm/min
        coolant  off

      Metal that may remain (# uncut, 0 to 9 tenths of 10 mm, . none):
        ################################################
        9988888888887777777777666666666655555555555#####
        98888888888777777777766666666665555555555555####
        98888888888777777777..6666666665555555555555####
        9988888888887777777777666666666655555555555#####
        222222222222222222222222222222222222222222222222

      """
    expect status() == CommandResult { stdout: shown }
  })
}
