import server/scenarios { HostProcess, close, read_file, run_command, start_command, wait, write }
import ./main

const stock_line = "stock 10 4 5 cell 1 clearance 5\n"
const setup = "home\ntool 1 diameter 2\nspindle 900\nfeed 60\nrapid x 2 y 2\ncut z 3\n"

fn with_mill(scene: fn(HostProcess)) {
  scenarios.run(main.main, autostart: false, files: [("blank", stock_line)], () => {
    process = start_command("mill blank --listen 127.0.0.1:8090 --buffer 4 --piece piece")
    wait(1s)
    scene(process)
  })
}

// Sends text on a named connection, and returns what comes back first.
fn say(connection: Str, text: Str) -> Text {
  write(connection, text, 1s).map(reply => reply.body).join("")
}

test "the mill confirms each command once it has finished it" with scenarios {
  with_mill(_ => {
    expect say("feeder", stock_line) == "ready 4\n"
    expect say("feeder", "home\ntool 1 diameter 2\n") == "done 1\n"
    wait(5s)
    expect say("feeder", "") == "done 2\n"
  })
}

test "the mill runs what it holds after the feeder has gone, but not half a line" with scenarios {
  with_mill(process => {
    _ = say("feeder", stock_line + setup + "cut x 6\ncut x 9")
    close("feeder")
    wait(20s)
    expect process.stdout() == setup + "cut x 6\n"
    expect read_file("piece") == stock_line + "metal 1 1*5 6*3 3*5\nmetal 2 1*5 6*3 3*5\n"
  })
}

test "a second feeder is turned away, until the first has been silent for a while" with scenarios {
  with_mill(process => {
    expect say("first", stock_line) == "ready 4\n"
    expect say("second", stock_line + "home\n") == "alarm the mill is busy\n"
    wait(31s)
    expect say("third", stock_line) == "ready 4\n"
    expect process.stdout() == ""
  })
}

test "an alarm drops the rest of the buffer" with scenarios {
  with_mill(process => {
    _ = say("feeder", stock_line)
    expect say("feeder", "home\nplunge\ncoolant on\n") == "done 1\nalarm `plunge` isn't a command\n"
    wait(5s)
    expect process.stdout() == "home\n"
  })
}

test "a job for another stock is refused" with scenarios {
  with_mill(_ => {
    expect say("feeder", "stock 10 4 6 cell 1 clearance 5\n")
      == "alarm the mill is loaded with `stock 10 4 5 cell 1 clearance 5`\n"
  })
}

test "the piece can't be saved over a job" with scenarios {
  scenarios.run(main.main, autostart: false, files: [("job", stock_line + setup)], () => {
    expect run_command("mill job --listen 127.0.0.1:8090 --piece ./job").stderr
      == "rejoin: --piece would replace the job\n"
  })
}

test "the mill keeps its workpiece while the disk is too full to save it" with scenarios {
  with_mill(process => {
    scenarios.set_disk_fault(:full)
    _ = say("first", stock_line + setup + "cut x 6\n")
    close("first")
    wait(20s)
    expect process.exit_code() is none
    expect process.stderr().contains("the piece wasn't saved: piece: ")

    scenarios.set_disk_fault(:ok)
    expect say("second", stock_line) == "ready 4\n"
    close("second")
    wait(1s)
    expect read_file("piece") == stock_line + "metal 1 1*5 6*3 3*5\nmetal 2 1*5 6*3 3*5\n"
  })
}

test "the mill loads a restart with or without `complete`, and saves a piece without it"
    with scenarios {
  metal = "metal 1 10*3\n"
  restart = "{stock_line}continues a1\nhome\n{metal}" + each("", "complete\n")
  scenarios.run(main.main, autostart: false, files: [("rest", restart)], () => {
    _ = start_command("mill rest --listen 127.0.0.1:8090 --buffer 4 --piece piece")
    wait(1s)
    expect say("feeder", stock_line) == "ready 4\n"
    close("feeder")
    wait(1s)
    expect read_file("piece") == stock_line + metal
  })
}
