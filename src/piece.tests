// The simulated mill is ended and started again, and its piece has to keep its cuts.
import server/scenarios { read_file, start_command, wait }
import ./shop { feed, good_piece, plan, start_feeding, wait_for_command, with_shop }

test "a job is finished on the piece of a mill that was ended in mid-run" with scenarios {
  with_shop(1, mill => {
    feeding = start_feeding("job")
    wait_for_command(mill, "cut x 13")
    mill.signal(each(:int, :term, :hup))
    expect mill.wait_for_exit(1s) == 0 and feeding.wait_for_exit(1s) == 3
    expect mill.stdout().ends_with("cut x 13\n")

    _ = start_command("mill piece --listen 0.0.0.0:7070 --piece piece")
    wait(1s)
    expect plan("--out rest").exit_code == 0 and feed("rest").exit_code == 0
    wait(1s)
    expect read_file("piece") == good_piece
  })
}
