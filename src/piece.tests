// The simulated mill is ended and started again, and its piece has to keep its cuts.
import server/scenarios { HostProcess, read_file, set_disk_fault, start_command, wait, write_file }
import ./grid { Grid }
import ./job
import ./main
import ./mill { Mill }
import ./shop {
  commands_run, desk, feed, good_piece, plan, recorded_progress, sample_job, start_feeding,
  wait_for_command, with_shop,
}

test "a job is finished on the piece of a mill that was ended in mid-run" with scenarios {
  with_shop(1, mill => {
    feeding = start_feeding("job")
    wait_for_command(mill, "cut x 13")
    mill.signal(each(:int, :term, :hup))
    expect mill.wait_for_exit(1s) == 0 and feeding.wait_for_exit(1s) == 3
    expect mill.stdout().ends_with("cut x 13\n")

    _ = start_command("mill piece --listen 0.0.0.0:7070 --piece piece")
    wait(1s)
    expect plan("--out rest").exit_code == 0 and feed("rest").exit_code == 0
    wait(1s)
    expect read_file("piece") == good_piece
  })
}

fn piece_after(count: Int) -> Grid {
  sample = job.parse(sample_job)
  var machine = Mill.new(sample.metal)
  for next in sample.program.commands.first_items(count) { _ = machine.run(next) }
  machine.piece
}

// The saved piece has each cut that the journal counts. Beyond the commands that were finished, it
// may only have the one that was under way.
fn check_piece(finished: Int) {
  saved = job.parse(read_file("piece") else "").metal
  confirmed = recorded_progress()?.confirmed else 0
  expect (any count in confirmed..=finished + 1 { saved == piece_after(count) })
}

type Signal = int | term | hup

fn Signal.send(self, mill: HostProcess) {
  mill.signal(match self {
    :int => :int
    :term => :term
    :hup => :hup
  })
}

type Mishap = nothing | feeder_dies | output_closes | disk_slows | disk_fills
type Tenths = Int where 0 <= it <= 130

test "however a mill is ended, its piece has what it confirmed, or it says that it hasn't" (
  start: Tenths,
  mishap: Mishap,
  pause: Tenths,
  first: Signal,
  second: Signal?,
) with scenarios {
  with_shop(1, mill => {
    feeding = start_feeding("job")
    wait(100ms * start)
    match mishap {
      :nothing => {}
      :feeder_dies => feeding.signal(:kill)
      :output_closes => mill.close_output()
      :disk_slows => set_disk_fault(:slow(500ms))
      :disk_fills => set_disk_fault(:full)
    }

    wait(100ms * pause)
    finished = commands_run(mill).size
    first.send(mill)
    wait(300ms)
    if second is some(again) { again.send(mill) }

    ended = mill.wait_for_exit(1m)
    if mishap is :disk_fills and ended == 1 {
      expect mill.stderr().contains("rejoin: the piece wasn't saved: piece: ")
    } else {
      expect ended == 0 and not mill.stderr().contains("wasn't saved")
      check_piece(finished)
    }
  })
}

test "whatever fails, a mill that exits with 0 has saved what it confirmed" with scenarios {
  with_shop(20, mill => {
    _ = simulate(() => feed("job"))
    mill.signal(:term)
    if mill.wait_for_exit(1m) == 0 { check_piece(commands_run(mill).size) }
  })
}

test "a mill that can't save as it ends says why, and exits with 1" with scenarios {
  with_shop(1, mill => {
    _ = start_feeding("job")
    wait_for_command(mill, "cut x 13")
    set_disk_fault(:full)
    mill.signal(:term)
    expect mill.wait_for_exit(1s) == 1
    expect mill.stderr().starts_with("the mill is idle\nrejoin: the piece wasn't saved: piece: ")
  })
}

test "a new mill doesn't save uncut stock over a finished piece" with scenarios {
  with_shop(20, mill => {
    expect feed("job").exit_code == 0
    mill.signal(:term)
    expect mill.wait_for_exit(1s) == 0

    again = start_command("mill job --listen 0.0.0.0:7070 --piece piece")
    wait(1s)
    desk().write_file("tiny", "stock 1 1 1 cell 1 clearance 1\nhome")
    expect desk().run_command("feed tiny --mill server:7070 --journal other").exit_code == 1
    wait(5s)
    expect read_file("piece") == good_piece
    expect again.exit_code() == 1
      and again.stderr()
        == "rejoin: piece exists. "
          + "Carry on with it by `mill piece --piece piece`, or choose another file\n"
  })
}

// Mills share one `--piece`. Each is loaded from a blank or from the piece, and is known by a slot.
type Slot = Int where 0 <= it <= 2
type Step = start(Slot, Bool) | cut(Slot) | end(Slot) | move_piece_away
type Steps = List<Step> where it.size <= 12

const blank = "stock 4 40 5 cell 1 clearance 5\n"

fn has_cuts_of(later: Str, earlier: Str) -> Bool {
  earlier.lines().all(line => later.lines().has(line))
}

// Has a mill drill a hole, in rows that no other number touches.
fn drill(slot: Slot, number: Int) {
  moves = "tool 1 diameter 2\nspindle 900\nfeed 60\nrapid x 2 y {2 * number + 1}\ncut z 3\n"
  desk().write_file("hole", "{blank}home\n{moves}")
  _ = desk().run_command("feed hole --mill server:{7070 + slot} --journal hole-{number}")
}

test "whatever mills share a file, its piece loses no cut" (steps: Steps) with scenarios {
  scenarios.run(main.main, autostart: false, files: [("blank", blank)], () => {
    var mills = Map<Int, HostProcess>()
    opening: List<Step> = [:start(0, false), :start(1, false)]
    for number, step in opening + steps + [:end(0), :end(1), :end(2)] {
      before = read_file("piece")
      match step {
        :start(slot, carries_on) => if not mills.has(slot) {
          loaded = if carries_on { "piece" } else { "blank" }
          options = "--listen 0.0.0.0:{7070 + slot} --speed 100 --piece piece"
          mill = start_command("mill {loaded} {options}")
          has_started = mill.wait_for_exit(1s) is none
          expect has_started == (carries_on == (before is not none))
          if has_started { mills[slot] = mill }
        }
        :cut(slot) => drill(slot, number)
        :end(slot) => if mills.swap_remove(slot) is some(mill) {
          mill.signal(:term)
          expect mill.wait_for_exit(1s) == 0 or mill.stderr().contains("rejoin: the piece wasn't")
        }
        :move_piece_away => {
          if before is not none { scenarios.remove_file("piece") }
          continue
        }
      }

      wait(1s)
      expect has_cuts_of(read_file("piece") else "", before else "")
    }
  })
}

test "a mill leaves alone a file that was put in its piece's place" with scenarios {
  with_shop(20, mill => {
    if each(false, true) { expect feed("job").exit_code == 0 }
    wait(1s)
    write_file("piece", blank)
    mill.signal(:term)
    expect mill.wait_for_exit(1s) == 1 and read_file("piece") == blank
    expect mill.stderr().ends_with("rejoin: the piece wasn't saved: piece: it already exists\n")
  })
}

test "of two mills that save at once, only one makes the piece" with scenarios {
  files: List<(Str, [u8])> = [("0", blank), ("1", "stock 9 9 9 cell 1 clearance 5\n")]
  scenarios.run(main.main, autostart: false, files: files, () => {
    mills = [0, 1].map(n => start_command("mill {n} --listen 0.0.0.0:{7070 + n} --piece piece"))
    wait(1s)
    codes = simulate(only: [], () => {
      for mill in mills { mill.signal(:term) }
      mills.map(mill => mill.wait_for_exit(1m))
    })

    expect codes.count(code => code == 0) == 1
    for n, code in codes {
      expect (code == 0) == (read_file("piece") == read_file("{n}"))
    }
  })
}
