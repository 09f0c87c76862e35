// A run's file is damaged, or is taken out of the journal.
import server/scenarios { CommandResult }
import ./shop { broke, desk, failure, feed, interrupt, plan, taps, with_shop }

fn status() -> CommandResult { desk().run_command("status --journal part") }

fn take_out(run: Int) -> List<u8> {
  desk().edit_disk(disk => disk.files.swap_remove("part/{run}.journal"))
    else panic("the run was saved")
}

fn missing(run: Int) -> CommandResult {
  failure(1, "{run}.journal is missing, and the mill has been sent that run, so put it back")
}

test "setting a finished restart aside doesn't tap its thread again" with scenarios {
  with_shop(1, mill => {
    interrupt("job", mill, "cut x 8")
    expect plan("--out second").exit_code == 0 and feed("second").exit_code == 0
    desk().write_file("part/2.journal.damaged", take_out(2))

    planned = plan("--out third")
    _ = feed("third")
    expect taps(mill) == 1
    expect planned == missing(2)
  })
}
