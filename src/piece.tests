// The simulated mill is ended and started again, and its piece has to keep its cuts.
import server/scenarios { HostProcess, read_file, set_disk_fault, start_command, wait }
import ./grid { Grid }
import ./job
import ./journal_format
import ./mill { Mill }
import ./shop {
  commands_run, desk, feed, good_piece, plan, sample_job, start_feeding, wait_for_command,
  with_shop,
}

test "a job is finished on the piece of a mill that was ended in mid-run" with scenarios {
  with_shop(1, mill => {
    feeding = start_feeding("job")
    wait_for_command(mill, "cut x 13")
    mill.signal(each(:int, :term, :hup))
    expect mill.wait_for_exit(1s) == 0 and feeding.wait_for_exit(1s) == 3
    expect mill.stdout().ends_with("cut x 13\n")

    _ = start_command("mill piece --listen 0.0.0.0:7070 --piece piece")
    wait(1s)
    expect plan("--out rest").exit_code == 0 and feed("rest").exit_code == 0
    wait(1s)
    expect read_file("piece") == good_piece
  })
}

fn piece_after(count: Int) -> Grid {
  sample = job.parse(sample_job)
  var machine = Mill.new(sample.metal)
  for next in sample.program.commands.first_items(count) { _ = machine.run(next) }
  machine.piece
}

fn confirmed() -> Int {
  saved = desk().read_file_bytes("part/1.journal") else return 0
  journal_format.parse(saved).progress.confirmed
}

// The saved piece has each cut that the journal counts. Beyond the commands that were finished, it
// may only have the one that was under way.
fn check_piece(finished: Int) {
  saved = job.parse(read_file("piece") else "").metal
  expect (any count in confirmed()..=finished + 1 { saved == piece_after(count) })
}

type Signal = int | term | hup

fn Signal.send(self, mill: HostProcess) {
  mill.signal(match self {
    :int => :int
    :term => :term
    :hup => :hup
  })
}

type Mishap = nothing | feeder_dies | output_closes | disk_slows | disk_fills
type Tenths = Int where 0 <= it <= 130

test "however a mill is ended, its piece has what it confirmed, or it says that it hasn't" (
  start: Tenths,
  mishap: Mishap,
  pause: Tenths,
  first: Signal,
  second: Signal?,
) with scenarios {
  with_shop(1, mill => {
    feeding = start_feeding("job")
    wait(100ms * start)
    match mishap {
      :nothing => {}
      :feeder_dies => feeding.signal(:kill)
      :output_closes => mill.close_output()
      :disk_slows => set_disk_fault(:slow(500ms))
      :disk_fills => set_disk_fault(:full)
    }

    wait(100ms * pause)
    finished = commands_run(mill).size
    first.send(mill)
    wait(300ms)
    if second is some(again) { again.send(mill) }

    ended = mill.wait_for_exit(1m)
    if mishap is :disk_fills and ended == 1 {
      expect mill.stderr().contains("rejoin: the piece wasn't saved: piece: ")
    } else {
      expect ended == 0 and not mill.stderr().contains("wasn't saved")
      check_piece(finished)
    }
  })
}

test "whatever fails, a mill that exits with 0 has saved what it confirmed" with scenarios {
  with_shop(20, mill => {
    _ = simulate(() => feed("job"))
    mill.signal(:term)
    if mill.wait_for_exit(1m) == 0 { check_piece(commands_run(mill).size) }
  })
}

test "a mill that can't save as it ends says why, and exits with 1" with scenarios {
  with_shop(1, mill => {
    _ = start_feeding("job")
    wait_for_command(mill, "cut x 13")
    set_disk_fault(:full)
    mill.signal(:term)
    expect mill.wait_for_exit(1s) == 1
    expect mill.stderr().starts_with("the mill is idle\nrejoin: the piece wasn't saved: piece: ")
  })
}

test "a new mill doesn't save uncut stock over a finished piece" with scenarios {
  with_shop(20, mill => {
    expect feed("job").exit_code == 0
    mill.signal(:term)
    expect mill.wait_for_exit(1s) == 0

    again = start_command("mill job --listen 0.0.0.0:7070 --piece piece")
    wait(1s)
    desk().write_file("tiny", "stock 1 1 1 cell 1 clearance 1\nhome")
    expect desk().run_command("feed tiny --mill server:7070 --journal other").exit_code == 1
    wait(5s)
    expect read_file("piece") == good_piece
    expect again.exit_code() == 1
      and again.stderr()
        == "rejoin: piece exists. "
          + "Carry on with it by `mill piece --piece piece`, or choose another file\n"
  })
}
