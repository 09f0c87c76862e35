// A broken tool is reported through the real main.
import tasks
import server/scenarios { CommandResult, check_all_or_nothing, wait, write_file }
import ./journal_format
import ./main
import ./sample_runs { sample_journal }
import ./shop { broke, desk, failure, feed, plan, start_feeding, status, with_shop, write_run }

fn reported(line: Int) -> CommandResult {
  CommandResult { stdout: "run 1: cuts from line {line} on don't count\n" }
}

test "the earliest line stands, and has to have been sent" with scenarios {
  with_shop(1, _ => {
    write_run(1, sample_journal(12, 9))
    not_sent = failure(1, "no command from that line on was sent")
    before = status()
    expect broke(each("14", "29", "99999999999999999999")) == not_sent and status() == before

    expect broke("13") == reported(13) and broke("9") == reported(9)
    expect broke("10") == reported(9) and broke("9") == reported(9) and broke("14") == not_sent
    expect broke("1") == reported(2)
  })
}

test "a line is a whole number above 0" with scenarios {
  with_shop(1, _ => {
    write_run(1, sample_journal(27, 27))
    before = status()
    expect broke(each("0", "00", "-3", "1.5", "9x", "nine", "")).exit_code == 2
    expect status() == before
  })
}

test "there's nothing to report before a run, or during one" with scenarios {
  with_shop(1, _ => {
    expect broke("2") == failure(1, "part/: no such file or folder")
    desk().write_file("part/notes.txt", "")
    expect broke("2") == failure(1, "this journal has no run")

    feeding = start_feeding("job")
    wait(2s)
    expect broke("2") == failure(1, "another rejoin is using this journal")
    expect feeding.wait_for_exit(1m) == 0
    expect plan("--out rest") == failure(1, "run 1 finished, so there's nothing to restart")
  })
}

test "any damage to a report, even one that no longer stands, is refused" with scenarios {
  with_shop(1, _ => {
    write_run(1, sample_journal(12, 9))
    expect broke("11") == reported(11) and broke("9") == reported(9)
    expect plan("--out rest").exit_code == 0

    line = each(9, 11)
    name = "1.broke-{line}"
    saved = desk().read_file_bytes("part/{name}") else panic("the report was saved")
    var damaged: List<List<u8>> = [
      concat([saved, "\n"]),
      concat([journal_format.report("b2", line)]),
      concat([journal_format.report("a1", line + 1)]),
    ]

    for at in 0..saved.size {
      damaged.push(copy saved[..at])
      damaged.push(concat([saved[..at], [saved[at] ^ 1], saved[at + 1..]]))
    }

    refusal = failure(1, "1.journal can't be trusted: its report {name} is damaged")
    for bytes in damaged {
      desk().write_file("part/{name}", bytes)
      expect status() == refusal
    }

    expect plan("--out other") == refusal and feed("rest") == refusal and broke("8") == refusal
  })
}

test "a report stands beside a torn last record" with scenarios {
  with_shop(1, _ => {
    write_run(1, sample_journal(12, 9) + "sent 00")
    expect broke("9") == reported(9)
    expect status().stdout.starts_with("run 1: 9 of 27 commands confirmed\n{reported(9).stdout}")
  })
}

test "a report is saved whole or not at all, and lasts once it has been answered" with scenarios {
  scenarios.run(main.main, autostart: false, () => {
    write_file("part/1.journal", sample_journal(27, 27))
    if each(false, true) {
      write_file("part/1.broke-20", journal_format.report("a1", 20))
    }

    check_all_or_nothing("broke 9 --journal part", reads: ["status --journal part"])
  })
}

test "of a report and an old restart that come at once, only one is taken" with scenarios {
  with_shop(20, mill => {
    write_run(1, sample_journal(10, 10))
    expect plan("--out rest").exit_code == 0
    delay = each(0ms, 1ms, 100ms)
    results = simulate(only: [], () => tasks.map([true, false], is_report => {
      if is_report { return broke("9") }
      _ = tasks.sleep(delay)
      feed("rest")
    }))

    expect (results[0] == reported(9)) == (mill.stdout() == "")
    expect (results[0] == reported(9)) != (results[1].exit_code == 0)
  })
}
