// These tests run the real main on simulated machines.
import server/scenarios { CommandResult, run_command, write_file }

test "check counts a job's commands, or says what's wrong" with scenarios {
  scenarios.run(main, autostart: false, () => {
    write_file(
      "good.job",
      "stock 9 9 9 cell 1 clearance 5\nhome\n\n# Nothing is cut.\ncoolant on\n",
    )
    expect run_command("check good.job") == CommandResult { stdout: "2 commands\n" }
    write_file("bad.job", "stock 9 9 9 cell 1 clearance 5\nhone\n")
    expect run_command("check bad.job")
      == CommandResult { exit_code: 1, stderr: "rejoin: line 2: `hone` isn't a command\n" }
    expect run_command("check missing.job")
      == CommandResult { exit_code: 1, stderr: "rejoin: missing.job: no such file or folder\n" }
  })
}
