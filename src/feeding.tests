import server/scenarios { CommandResult, becomes_true, partition, wait }
import ./progress { Progress }
import ./shop {
  check, commands_run, desk, failure, feed, read_run, recorded_progress, sample_job, start_feeding,
  status, wait_for_command, with_shop,
}

test "the mill runs each command once, in order" with scenarios {
  with_shop(1, mill => {
    expect feed("job") == CommandResult { stdout: "finished: 27 of 27 commands confirmed\n" }
    expect mill.stdout() == sample_job.cut('\n').1
    expect recorded_progress() == Progress { sent: 27, confirmed: 27 }
  })
}

test "whatever fails, the mill has run all that's confirmed and only what's sent" with scenarios {
  with_shop(20, mill => {
    _ = simulate(() => feed("job"))
    wait(40s)
    desk().power_loss()
    progress = recorded_progress() else Progress {}
    expect progress.confirmed <= commands_run(mill).size <= progress.sent
    expect progress.sent - progress.confirmed <= 4
  })
}

test "the start of an unrepeatable operation survives the loss of the last record" with scenarios {
  with_shop(1, _ => {
    _ = start_feeding("job")
    expect becomes_true(1m, () => recorded_progress()?.confirmed == 27)
    records = (read_run(1) else "").lines()
    expect records.count(line => line.starts_with("sent 0000000019 confirmed 0000000015")) == 2
  })
}

test "a crash in the job's own moves is reported with its line" with scenarios {
  with_shop(1, _ => {
    desk().write_file("careless", sample_job.replace("cut x 13", "rapid x 13"))
    expect feed("careless")
      == failure(3, "alarm at line 10: a rapid move would hit metal (8 of 27 commands confirmed)")

    // The alarm arrives together with the last confirmation, so nothing more is sent.
    expect recorded_progress() == Progress { sent: 11, confirmed: 8 }
  })
}

test "a job that the mill won't take leaves no run in the journal" with scenarios {
  with_shop(1, mill => {
    desk().write_file("other", "stock 1 1 1 cell 1 clearance 1\nhome")
    expect feed("other") == failure(
      1,
      "the job was refused: the mill is loaded with `stock 20 10 5 cell 1 clearance 5`",
    )
    mill.signal(:kill)
    expect feed("job").exit_code == 1 and recorded_progress() is none
  })
}

test "a saved piece that's fed by mistake doesn't use up the journal" with scenarios {
  with_shop(1, _ => {
    desk().write_file("piece", "stock 20 10 5 cell 1 clearance 5\nmetal 0 20*3\n")
    refusal = failure(1, "line 1: the first command has to be `home`")
    expect feed("piece") == refusal and check("piece") == refusal
    expect feed("job").exit_code == 0
  })
}

test "the feeder stops when the mill dies or the disk fills" with scenarios {
  with_shop(1, mill => {
    feeding = start_feeding("job")
    wait(2s)
    expect recorded_progress() == Progress { sent: 5, confirmed: 1 }
    if each(true, false) {
      mill.signal(:kill)
      expect feeding.wait_for_exit(1m) == 3
      expect feeding.stderr()
        == "rejoin: the connection to the mill was lost (1 of 27 commands confirmed)\n"
    } else {
      desk().set_disk_fault(:full)
      expect feeding.wait_for_exit(1m) == 3
      expect feeding.stderr().starts_with("rejoin: stopped, since the journal can't be written: ")
      wait(1m)
      expect commands_run(mill).size == 5
    }
  })
}

test "two feeders can't share a journal or a mill" with scenarios {
  with_shop(1, mill => {
    first = start_feeding("job")
    wait(1s)
    expect feed("job") == failure(1, "another rejoin is using this journal")
    expect desk().run_command("feed job --mill server:7070 --journal other")
      == failure(1, "the job was refused: the mill is busy")
    expect first.wait_for_exit(1m) == 0 and commands_run(mill).size == 27
  })
}

test "the feeder waits for a long cut, but not for a silent mill" with scenarios {
  with_shop(1, _ => {
    desk().write_file("slow", sample_job.replace("feed 600", "feed 1"))
    feeding = start_feeding("slow")
    expect feeding.wait_for_exit(2m) is none
    partition([desk()])
    expect feeding.wait_for_exit(31s) == 3
  })
}

test "status can look at a run while it's being fed" with scenarios {
  with_shop(1, _ => {
    feeding = start_feeding("job")
    wait(2s)
    expect status().stdout
      .starts_with("run 1: 1 of 27 commands confirmed\nsent but not confirmed: lines 3 to 6\n")
    expect feeding.wait_for_exit(1m) == 0
  })
}

test "a signal stops the feeder with nothing left unconfirmed" with scenarios {
  with_shop(1, mill => {
    feeding = start_feeding("job")
    wait(2s)
    feeding.signal(each(:int, :term, :hup))
    expect feeding.wait_for_exit(1m) == 3
    expect feeding.stderr().ends_with("rejoin: stopped (5 of 27 commands confirmed)\n")
    expect recorded_progress() == Progress { sent: 5, confirmed: 5 }
      and commands_run(mill).size == 5
  })
}

test "a signal lets an unrepeatable operation finish" with scenarios {
  with_shop(1, mill => {
    desk().write_file("pecks", sample_job.replace("cut z -4.5", "cut z -2\ncut z -3\ncut z -4.5"))
    feeding = start_feeding("pecks")
    wait_for_command(mill, "unrepeatable tap")
    expect recorded_progress() == Progress { sent: 21, confirmed: 17 }
    feeding.signal(:term)
    expect feeding.wait_for_exit(1m) == 3
    expect recorded_progress() == Progress { sent: 23, confirmed: 23 }
  })
}

test "a shutdown's second signal doesn't cut the stop short" with scenarios {
  with_shop(1, _ => {
    feeding = start_feeding("job")
    wait(1s)
    feeding.signal(:term)
    wait(1s)
    feeding.signal(each(:term, :hup))
    expect feeding.wait_for_exit(1m) == 3
    expect recorded_progress() == Progress { sent: 5, confirmed: 5 }
  })
}

test "a second Ctrl-C quits at once" with scenarios {
  with_shop(1, _ => {
    feeding = start_feeding("job")
    for _ in 0..2 {
      wait(1s)
      feeding.signal(:int)
    }

    expect feeding.wait_for_exit(100ms) == 3
    expect feeding.stderr().ends_with("rejoin: stopped (1 of 27 commands confirmed)\n")
    expect recorded_progress() == Progress { sent: 5, confirmed: 1 }
  })
}
