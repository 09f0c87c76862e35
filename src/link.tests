// The real feeder talks to a mill that says things which the simulated one never would.
import server/scenarios { CommandResult, read_file_bytes, run_command }
import ./journal_format
import ./main
import ./progress { Progress }

const short_job = "stock 9 9 9 cell 1 clearance 5\nhome\nfeed 1\nfeed 2\nfeed 3\nfeed 4\n"

// Says each piece of the script a second after the last, and then hangs up.
fn scripted_mill(script: [Text]) {
  listener = net.listen("127.0.0.1", 7070)
  :ok(feeder) = listener.next_client() else return
  for piece in script {
    feeder.add(piece)
    _ = tasks.sleep(1s)
  }
}

// `judge` is given how the feeder ended, and its journal's last record.
fn feed_to(script: [Text], judge: fn(CommandResult, Progress?)) {
  scenarios.run(
    main.main,
    autostart: false,
    files: [("job", short_job)],
    beside: () => scripted_mill(script) catch _ {},
    () => {
      ended = run_command("feed job --mill 127.0.0.1:7070 --journal part")
      judge(
        ended,
        read_file_bytes("part/1.journal").map(saved => journal_format.parse(saved).progress),
      )
    },
  )
}

fn cut_short(reason: Str, confirmed: Int) -> CommandResult {
  CommandResult { exit_code: 3, stderr: "rejoin: {reason} ({confirmed} of 5 commands confirmed)\n" }
}

test "replies count however they're split on the way" with scenarios {
  script: List<Text> = [
    "rea",
    "dy 3\n",
    "done 1\nworking\ndo",
    "ne 2\n",
    "done 3\ndone 4\ndone 5",
    "\n",
  ]
  feed_to(script, (ended, recorded) => {
    expect ended == CommandResult { stdout: "finished: 5 of 5 commands confirmed\n" }
    expect recorded == Progress { sent: 5, confirmed: 5 }
  })
}

test "neither a heartbeat nor half a reply confirms a command" with scenarios {
  feed_to(["ready 3\n", "done 1\n", each("working\n", "done 2", "")], (ended, recorded) => {
    expect ended == cut_short("the connection to the mill was lost", 1)
    expect recorded == Progress { sent: 4, confirmed: 1 }
  })
}

test "after a reply that makes no sense, nothing more is confirmed or sent" with scenarios {
  nonsense = each("done 1", "done 3", "done 5", "done 2x", "done", "ok 2", "ready 3", "")
  feed_to(["ready 3\n", "done 1\n", "{nonsense}\ndone 2\n"], (ended, recorded) => {
    expect ended == cut_short("the mill's reply made no sense", 1)
    expect recorded == Progress { sent: 4, confirmed: 1 }
  })
}

test "an alarm confirms what came before it, and nothing after it" with scenarios {
  feed_to(["ready 3\n", "done 1\nalarm jammed\ndone 2\n"], (ended, recorded) => {
    expect ended == cut_short("alarm at line 3: jammed", 1)
    expect recorded == Progress { sent: 3, confirmed: 1 }
  })
}

test "a mill that doesn't say that it's ready gets no run" with scenarios {
  feed_to([each("done 1\n", "working\n", "ready 0\n")], (ended, recorded) => {
    expect ended
      == CommandResult { exit_code: 1, stderr: "rejoin: the mill's reply made no sense\n" }
    expect recorded is none
  })
}
