// These tests run the real main on simulated machines.
import server/scenarios { CommandResult, run_command, write_file }

test "check counts a job's commands, or says what's wrong" with scenarios {
  scenarios.run(main, autostart: false, () => {
    write_file("good.job", "home\n\n# Nothing is cut.\ncoolant on\n")
    expect run_command("check good.job") == CommandResult { stdout: "2 commands\n" }
    write_file("bad.job", "hone\n")
    expect run_command("check bad.job")
      == CommandResult { exit_code: 1, stderr: "rejoin: `hone` isn't a command\n" }
    expect run_command("check missing.job")
      == CommandResult { exit_code: 1, stderr: "rejoin: missing.job: no such file or folder\n" }
  })
}
