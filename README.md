# rejoin

Feeds a machining job to a simulated mill, and journals what was sent and what was confirmed. If
the computer dies, it rebuilds the settings and a height grid of the remaining metal, backs up to a
safe entry point, and saves a new job that continues from there.

## Try it

Build it with `stet build`, which writes tmp/main. Then start a mill, and kill its feeder mid-cut:

    cp tmp/main tmp/rejoin && cd tmp
    ./rejoin mill ../examples/reel-plate.job --listen 127.0.0.1:7070 --speed 20 > mill.log &
    sleep 1
    timeout -s KILL 3 ./rejoin feed ../examples/reel-plate.job --mill 127.0.0.1:7070 --journal plate

    ./rejoin status --journal plate                # the settings, and a map of the metal
    ./rejoin plan --journal plate --out rest.job   # the approach, and the rest of the job
    sleep 3                                        # the mill is still running its buffer
    ./rejoin feed rest.job --mill 127.0.0.1:7070 --journal plate
    kill $!

- Keep one journal folder for each workpiece. A restart can be interrupted and planned again.
- If an unrepeatable operation may have started, `plan` saves nothing and asks for the machinist.
  Free the tool, look at the piece, and plan again with `--done NAME` or `--redo NAME`.
- Ctrl-C, SIGTERM or SIGHUP stops `feed` once the mill has finished its buffer, and any unrepeatable
  operation that has begun. Another Ctrl-C quits at once. Neither is an emergency stop.
- `rejoin check JOB` finds the mistakes that `feed` would refuse a job for. It doesn't look for
  crashes in the job's own moves. The mill stops at those with an alarm.

It exits with 1 for a failure, 2 for a wrong command line, 3 if a run was cut short and needs a
restart, and 4 if the machinist has to decide.

## The job language

There's one command on each line, and `#` starts a comment. Lengths are millimeters, with up to
three decimals. A job begins with its `stock` line, and its first command is `home`.

| Line | Meaning |
|-|-|
| `stock 72 60 10 cell 0.5 clearance 15` | The block's x, y and z from its bottom corner, the grid's cell size, and a safe height above it. At most 25 million cells |
| `home` | Feed straight up to the safe height, and then go to x 0, y 0 of the stock |
| `tool 1 diameter 10` | Change to a flat-ended tool, above the stock. It stops the spindle and clears `length` |
| `offset x 36 y 30 z 10` | The work offset, which is added to later moves |
| `length 0.15` | The tool's length offset, which is added to z |
| `spindle 8000` | Turns per minute. 0 stops it, and a negative speed turns backward |
| `feed 200` | Millimeters per minute, for cuts |
| `coolant on`, `coolant off` | |
| `rapid x 9 y 0 z 2` | A fast, straight move. An axis that's left out stays where it is |
| `cut z -4` | A straight move at the feed rate, which removes metal |
| `unrepeatable NAME` … `end` | Commands that mustn't run twice. They begin and end above the stock |
| `continues ID`, `metal ROW COUNT*HEIGHT …` | Written by `plan`: the run that a restart follows, and its grid |

## What's proved

- In the grid that a restart is planned on, a cell is only lower than at the job's start if one
  confirmed cut passed over the whole of it, at least that low.
- Each rapid move of an approach stays above every cell that the tool could touch. Its only cut goes
  straight down to the entry point.
- An approach ends with exactly the tool, offsets, settings and position that the job had there.
- The entry point is never inside an unrepeatable operation, and never before one that was sent,
  unless its end is unconfirmed and the machinist said to redo it. With no verdict, choosing an
  entry point fails just when an operation is in doubt.
- The entry point skips no unconfirmed command, except in an operation that the machinist says is
  done.
- Commands are sent only after a record that counts them has been added to the journal and synced.

These are about the plan in memory and the order of the feeder's calls. They rely on src/state.stet
for what each command does, which the simulated mill uses too.

## What's only tested

- That a plan can always be made, and that the saved job reads back as the plan. Generated jobs are
  interrupted up to four times, even in mid-move, and the simulated mill has to make the same piece.
- The journal's bytes, its lock, and refusing a job that doesn't follow its latest run. The real
  program runs through simulated kills, power cuts, full disks and network faults.
- That cuts do lower the grid, how far a restart backs up, the job language, the mill and signals.
- The scripts in test/ kill the built program, on the example and on large jobs. Planning a restart
  of a million moves took about 8 s and 190 MB.

Each time a journal is read, it's checked against its checksums and its job.
