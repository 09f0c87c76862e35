// A simulated shop, for tests that run the real main: a mill, and a desk with a computer on it.
import server/scenarios { CommandResult, HostProcess, TestHost, host, start_command, wait }
import ./journal_format
import ./main
import ./progress { Progress }

// It cuts a slot, taps a hole with a second tool, and cuts across with the first again.
pub const sample_job = """
  stock 20 10 5 cell 1 clearance 5
  home
  tool 1 diameter 4
  offset x 0 y 0 z 5
  spindle 9000
  feed 600
  rapid x 3 y 3 z 1
  cut z -2
  cut x 8
  cut x 13
  cut x 17
  rapid z 1
  tool 2 diameter 3
  length 0.5
  feed 210
  rapid x 10 y 8
  unrepeatable tap
  spindle 300
  cut z -4.5
  spindle -300
  cut z 1
  end
  tool 1 diameter 4
  spindle 9000
  rapid x 17 y 3
  cut z -1
  cut y 9
  home

  """

// What the sample job makes when nothing goes wrong.
pub const good_piece = """
  stock 20 10 5 cell 1 clearance 5
  metal 1 2*5 16*3 2*5
  metal 2 1*5 18*3 1*5
  metal 3 1*5 18*3 1*5
  metal 4 2*5 16*3 1*4 1*5
  metal 5 15*5 4*4 1*5
  metal 6 15*5 4*4 1*5
  metal 7 9*5 2*1 4*5 4*4 1*5
  metal 8 9*5 2*1 4*5 4*4 1*5
  metal 9 15*5 4*4 1*5

  """

const feed_options = "--mill server:7070 --journal part"

pub fn desk() -> TestHost { host("desk") }

// The scene is given the mill's process, which prints each command that it has run.
pub fn with_shop(speed: Int, scene: fn(HostProcess)) {
  with_mill(sample_job, "--buffer 4 --speed {speed} --piece piece", mill => {
    desk().write_file("job", sample_job)
    scene(mill)
  })
}

// A workpiece that has had one run. `journal` is that run's file, and `loaded` is the job that the
// mill takes its metal from.
pub data Workpiece { journal: Text, loaded: Text, mill_options: Text = "--speed 20" }

pub fn with_workpiece(workpiece: Workpiece, scene: fn(HostProcess)) {
  with_mill(workpiece.loaded, workpiece.mill_options, mill => {
    write_run(1, workpiece.journal)
    scene(mill)
  })
}

fn with_mill(loaded: Str, options: Str, scene: fn(HostProcess)) {
  scenarios.run(main.main, autostart: false, files: [("job", loaded)], () => {
    mill = start_command("mill job --listen 0.0.0.0:7070 {options}")
    wait(1s)
    scene(mill)
  })
}

// The program's commands, run at the desk on the journal `part`.

pub fn check(job_file: Str) -> CommandResult { desk().run_command("check {job_file}") }

pub fn feed(job_file: Str) -> CommandResult { desk().run_command("feed {job_file} {feed_options}") }

pub fn start_feeding(job_file: Str) -> HostProcess {
  desk().start_command("feed {job_file} {feed_options}")
}

pub fn status() -> CommandResult { desk().run_command("status --journal part") }

pub fn plan(arguments: Str) -> CommandResult {
  desk().run_command("plan --journal part {arguments}")
}

pub fn broke(line: Str) -> CommandResult { desk().run_command("broke {line} --journal part") }

// What they answer.

pub fn failure(exit_code: Int, message: Str) -> CommandResult {
  CommandResult { exit_code, stderr: "rejoin: {message}\n" }
}

pub fn continued(run: Int, line: Int) -> CommandResult {
  CommandResult { stdout: "saved a job that continues run {run} from line {line}\n" }
}

pub fn question(name: Str, lines: Str) -> Text {
  """
    Nobody knows how far `{name}` got (lines {lines}), and it's unrepeatable.
    Once the mill has stopped, free the tool and look at the workpiece. Then plan again with:
      --done {name}  if it's finished, by the mill or by hand
      --redo {name}  if it's safe to run from its start

    """
}

// The runs' files in that journal.

pub fn write_run(number: Int, contents: [u8]) {
  desk().write_file("part/{number}.journal", contents)
}

pub fn read_run(number: Int) -> Text? { desk().read_file("part/{number}.journal") }

// Returns none if the first run hasn't been saved.
pub fn recorded_progress() -> Progress? {
  journal_format.parse(try desk().read_file_bytes("part/1.journal")).progress
}

// The mill.

// Returns just after the mill has next run this command.
pub fn wait_for_command(mill: HostProcess, command: Str) {
  seen = mill.stdout().size
  var waited = 0s
  while not mill.stdout()[seen..].contains("{command}\n") {
    expect waited < 1m
    wait(50ms)
    waited += 50ms
  }

  wait(100ms)
}

// Cuts the computer's power just after the mill has run a command, and lets the mill run dry.
pub fn interrupt(job_file: Str, mill: HostProcess, after: Str) {
  _ = start_feeding(job_file)
  wait_for_command(mill, after)
  desk().power_loss()
  wait(1m)
}

// The commands that the mill has run, with any that it couldn't print put last.
pub fn commands_run(mill: HostProcess) -> List<Text> {
  printed = mill.stdout().lines().map(line => "{line}")
  printed + mill.stderr()
    .lines()
    .filter_map(line => { "{try line.strip_prefix("ran, but couldn't print: ")}" })
}

// How many times the tap has gone into its hole.
pub fn taps(mill: HostProcess) -> Int { commands_run(mill).count(line => line == "cut z -4.5") }
