# rejoin

Feeds a machining job to a simulated mill, and journals what was sent and what was confirmed. If
the computer dies, it rebuilds the settings and a height grid of the remaining metal, backs up to a
safe entry point, and saves a new job that continues from there.

## Try it

Build it with `stet build`, which writes tmp/main. Then start a mill, and kill its feeder mid-cut:

    cp tmp/main tmp/rejoin && cd tmp
    ./rejoin mill ../examples/reel-plate.job --listen 127.0.0.1:7070 --speed 20 > mill.log &
    sleep 1
    timeout -s KILL 3 ./rejoin feed ../examples/reel-plate.job --mill 127.0.0.1:7070 --journal plate

    ./rejoin status --journal plate                # the settings, and a map of the metal
    ./rejoin plan --journal plate --out rest.job   # the approach, and the rest of the job
    sleep 3                                        # the mill is still running its buffer
    ./rejoin feed rest.job --mill 127.0.0.1:7070 --journal plate
    kill $!

- Keep one journal folder for each workpiece. A restart can be interrupted and planned again.
- If an unrepeatable operation may have started, `plan` saves nothing and asks for the machinist.
  Free the tool, look at the piece, and plan again with `--done NAME` or `--redo NAME`.
- A restart ends with the line `complete`. `check` and `feed` refuse one that lacks it as cut short,
  and leave the mill and the journal alone, so you can copy it again or plan a new one. A restart
  from an older build has to be planned again, or be given the line by hand.
- Ctrl-C, SIGTERM or SIGHUP stops `feed` once the mill has finished its buffer, and any unrepeatable
  operation that has begun. Another Ctrl-C quits at once. Neither is an emergency stop.
- `rejoin check JOB` finds the mistakes that `feed` would refuse a job for. It doesn't look for
  crashes in the job's own moves. The mill stops at those with an alarm, if its grid is fine enough
  to show them.

It exits with 1 for a failure, 2 for a wrong command line, 3 if a run was cut short and needs a
restart, and 4 if the machinist has to decide.

## Keeping the simulated mill's piece

With `--piece FILE`, the mill saves its workpiece whenever it falls idle. At Ctrl-C, SIGTERM or
SIGHUP it drops its buffer, saves the piece with every cut that it confirmed, and exits with 0. If
it can't save, it says why and exits with 1. SIGKILL, any other fatal signal or a power cut still
loses the cuts since it was last idle. The journal counts those, so a restart would leave them out.
Report the run's first line with `broke` to have them cut again.

A mill never replaces a piece that it neither loaded nor made. If FILE exists, it exits with 1
before it listens. To carry on with a saved piece, give it as the job too:

    ./rejoin mill plate.piece --listen 127.0.0.1:7070 --piece plate.piece

## Going back to a line that you choose

`plan` backs up one tool diameter and comes straight down in the cut, which can mark a finished
wall. To take the whole pass again, give it the line to enter at, in the job that was fed last.
After a restart, that's the restart's own file.

    ./rejoin plan --journal plate --out pass.job --from 8
    # saved a job that continues run 1 from line 9

A line without a command stands for the next command. The restart doesn't back up from there, and
has the usual approach. Cuts that count without `--from` still count, even if they come after that
line. The journal isn't changed, so you can plan again from another line. It works after a broken
tool's report too. Operations that are in doubt need their verdicts as usual, and one that's done
gives way to an approach from `home`.

`plan` says why, saves nothing and exits with 1 if the line:
- is later than where it would enter without `--from`, or has no command from there on.
- is inside an unrepeatable operation, or has the tool at or below the top of the stock with the
  spindle stopped or no feed rate.
- is at or before the `end` of an unrepeatable operation that has finished and isn't in doubt,
  which would then run again. Choose a line after that.

## After a broken tool

A mill goes on confirming cuts after its tool has snapped, so you have to tell the journal.

1. Stop the feeder, if it's still running, and wait for the mill to stop. The run may have finished.
2. Find the first line that may not have been cut, in the job that was fed last. After a restart,
   that's the restart's own file. If you aren't sure, choose an earlier line.
3. Report it. Nothing from that line on counts, whichever tool did it. A line without a command
   stands for the next command, which must have been sent. If you report again, the earliest line
   stands.

       ./rejoin broke 80 --journal plate   # run 1: cuts from line 80 on don't count
       ./rejoin status --journal plate     # the map without those cuts, and what's in doubt

4. Take the broken tool out of the workpiece, and replace it.
5. Plan. Every unrepeatable operation that was sent and hadn't ended by that line is in doubt, even
   if the mill confirmed it. Look at each, and give it its own verdict. Those that share a name are
   known as `NAME@LINE`, as in `tap@17`.

       ./rejoin plan --journal plate --out rest.job   # exits with 4, and asks about each one
       ./rejoin plan --journal plate --out rest.job --done tap-right --redo tap-left

6. Feed the restart. It does the lost work, with an approach from `home` in place of each later
   operation that's done. A restart that was planned before the report is refused.

       ./rejoin feed rest.job --mill 127.0.0.1:7070 --journal plate

A report is a file in the journal's folder, such as `1.broke-80`, so copy the folder whole. If it's
damaged, the journal is refused. Remove that file, and report the line in its name again.

## If a run's file is damaged or missing

The latest run's file, such as `2.journal`, is the only record of how far that run got, so don't
remove or rename it, even if it's damaged. Before the mill is sent any of a restart, `feed` saves an
empty marker beside its file, such as `fed-2-9f3c51d2a07be614`. While the latest one's file is
missing, or another run's is in its place, `status`, `plan`, `broke` and `feed` name it, exit with 1
and change nothing. Earlier runs' files aren't needed. You can do one of these:

- **Put the file back,** or a copy of it that was taken after its run ended.
- **Mend its copy of the job,** if that's what is damaged. The file's first line is followed by the
  job just as it was fed, so compare the two. A checksum shows when it's right again.
- **Go on by hand, in a new journal.** Free the tool and look at the workpiece. Copy the job that
  was fed last, and delete its `continues` line. Delete each unrepeatable operation that's finished,
  and any work that would now spoil it, such as its pilot hole. Give the commands that follow the
  position and settings that they need. Then `check` it, and feed it with a new `--journal` folder.
  Nothing asks about the operations that you leave in.

## What it can't protect you from

- **A break in an earlier run.** Only the latest run can be reported. Once a restart has been fed,
  the cuts that its plan trusted count as made, so look at the tool before you feed one.
- **Lost work that runs over a finished operation.** `--done` leaves out only the operation itself.
  If a pilot hole is part of the lost work, or `--from` goes back over it, it's drilled again, even
  if it has been tapped since.
- **A report that's lost or unread.** A journal whose report has been removed looks as if it never
  had one. An older build ignores reports, and can't read a restart that has `broke`.
- **A lost run that has no marker.** An older build neither saves markers nor reads them. If a
  restart that it fed is lost, or any restart along with its marker, `plan` continues the run
  before, and can repeat an unrepeatable operation without asking. A first run has no marker
  either, so a journal that has lost its only run looks new, and takes the whole job again.
- **An old copy of a journal.** Only copy a journal once its run has ended, and then use only the
  copy. An old or partial one looks like a run that stopped early, so a restart that's both planned
  from it and fed to it can repeat an unrepeatable operation without asking.
- **A wrong edit.** You may edit a restart, and your edits are trusted. So are any job's `metal`
  lines, and wrong ones can send an approach into metal.
- **A first job that was cut short.** A first job without `complete` can't be told from one that was
  cut short, so both are fed. If you end yours with that line, look for it in the copy yourself.
  `plan` continues the job that was fed, so its `complete` doesn't vouch for a first job, or for a
  restart that an older build fed.

## How long a plan takes

These were timed by hand on the largest grid, a 100 mm plate with 0.02 mm cells. `status` takes
about as long as `plan`, and neither needed more than 900 MB for the first three.

| Job | `plan` |
|-|-|
| Facing with a 10 mm tool, in a million moves of 0.05 mm | 2 s |
| Passes at 45 degrees with a 0.5 mm tool, in 53,284 commands | 1 s |
| Finishing a dome with a 10 mm tool, in a million moves of 0.1 mm | 10 s |
| The same dome with a 50 mm tool | 15 s |
| A slope, in 500 ramps of 100 mm that are 0.2 mm apart, with a 10 mm tool | 19 s |

Long ramps that overlap closely are still slow, since each one lowers much of what the last one cut.
More of them, or a wider tool, can take minutes. With cells of twice the size, that slope takes
about a quarter of the time.

## The job language

There's one command on each line, and `#` starts a comment. Lengths are millimeters, with up to
three decimals. A job begins with its `stock` line, and its first command is `home`.

| Line | Meaning |
|-|-|
| `stock 72 60 10 cell 0.5 clearance 15` | The block's x, y and z from its bottom corner, the grid's cell size, and a safe height above it. At most 25 million cells |
| `home` | Feed straight up to the safe height, and then go to x 0, y 0 of the stock |
| `tool 1 diameter 10` | Change to a flat-ended tool, above the stock. It stops the spindle and clears `length` |
| `offset x 36 y 30 z 10` | The work offset, which is added to later moves |
| `length 0.15` | The tool's length offset, which is added to z |
| `spindle 8000` | Turns per minute. 0 stops it, and a negative speed turns backward |
| `feed 200` | Millimeters per minute, for cuts |
| `coolant on`, `coolant off` | |
| `rapid x 9 y 0 z 2` | A fast, straight move. An axis that's left out stays where it is |
| `cut z -4` | A straight move at the feed rate, which removes metal |
| `unrepeatable NAME` … `end` | Commands that mustn't run twice. They begin and end above the stock |
| `continues ID sent 48 confirmed 40` | Written by `plan`: the run that a restart follows, and how far that had got. For a reported run, it ends with the line that stands, as in `broke 9` |
| `metal ROW COUNT*HEIGHT …` | Written by `plan`: a row of the grid that the job starts from |
| `complete` | Written by `plan`: the end of the file. Only blank lines and comments may follow it. A job with `continues` needs it, and any other may have it. It isn't counted or sent as a command |

## What's proved

These rules are about the plan before it's saved. That the saved file says the same is only tested,
like the other gaps in the next section. In the rules for a plan, a command from a broken tool's
reported line on counts as unconfirmed.

The metal and the approach:
- The plan's grid only lowers a cell if one confirmed cut passed over all of it, at least that low.
- Each `rapid` of an approach stays above every cell that the tool could touch. So it meets no metal
  that was there at the job's start and that no confirmed cut has removed.
- After its `home`, an approach only moves sideways at the safe height or above, and only changes
  the tool at home. It only cuts straight down to the entry point, with the job's tool and settings.
- An approach ends with exactly the tool, offsets, settings and position that the job had there.
  Each command changes those as the table above says, and in no other way.
- The same holds for an approach that takes an operation's place. It gives all its own settings, so
  none is left over from the work before it, and it ends as the job was at that operation's `end`.

What's run again, and what's left out:
- The plan leaves out no unconfirmed command, except in an operation that you say is `--done`.
- An unrepeatable operation is in doubt just when it was sent and its `end` is unconfirmed. Those in
  doubt come in job order, each by its name, or as `NAME@LINE` if two of them share it.
- The plan only repeats an operation that was sent if it's in doubt, and you say `--redo`. It never
  enters in the middle of one.
- Working out a plan always ends, and never panics. It succeeds just when your verdicts name every
  operation in doubt and nothing else, and any `--from` line is allowed.
- With `--from`, the plan enters at the first command from that line on, and `plan` prints that
  command's line. The grid is the same as without it.
- A `--from` line is allowed just when it has such a command, and all of these hold:
  - It's no later than where the plan would enter without `--from`.
  - It isn't inside an unrepeatable operation, and no operation's `end` is confirmed from there on.
  - The tool is above the stock there, or is turning and has a feed rate.

Feeding:
- A file that has a `continues` line but doesn't end with `complete`, comments aside, fails `check`.
  It reaches neither the mill nor the journal. That `plan` writes `complete` just once, at the very
  end, is only tested.
- A command is only sent once the journal's record of it has been synced to the disk. The start of
  an unrepeatable operation is recorded twice.
- A run sends the job that the journal has a copy of, in order, with no command skipped or sent
  twice. `feed` only reports it finished if all of it was confirmed.
- The journal only counts a command as confirmed once the mill has said that it's done. The
  simulated mill only says so of a command that it has run without an alarm.
- The rule for stopping allows no more to be sent than the rest of an unrepeatable operation. That
  `feed` follows this rule after a signal is only tested.

The journal:
- `plan` and `feed` act on the latest run, which has the highest number of any run's file or marker
  in the folder. `feed` only takes a restart of that run, or a first job if there's no run yet.
- A restart's marker is saved before the mill is sent any of its commands.
- `feed` refuses a restart that's out of date: its `continues` line counts fewer commands sent or
  confirmed than the journal does, or lacks a `broke` line as early as the run's report.
- `broke` only answers once the journal holds a report that covers every command from your line on,
  and all that any earlier report did. It saves nothing if no command from your line on was sent.
- When a run is read, none of its reports in the folder is overlooked. That a damaged one is refused
  is only tested.
- A run's progress is read from a whole record, and at most one record's worth of the file's end is
  ignored.
- No file is removed or replaced, apart from the simulated mill's `--piece`. The only one that
  `plan` writes is its `--out`.

## Where the proofs stop

- Reading and writing text is only tested, apart from the rule on `complete`. That means reading a
  job, with its line numbers and its `metal` and `continues` lines, and writing a restart or a
  command for the mill.
- So is reading the command line, with its verdicts and line numbers.
- An approach begins with its only `home`, which is taken to be safe, as is a tool change there. The
  job's own moves after the entry point are kept as written, and nothing is proved of them.
- For the disk and the network, the proofs cover what the program asks for, and in what order. What
  survives a crash, and how the mill's replies are split into lines, are only tested.

## What's only tested

- That the saved job reads back as the plan, and makes the same part. Generated jobs are interrupted
  up to four times, even in mid-move, and the simulated mill has to make the same piece. The mill
  shares the planner's code for what a command means, so both are also compared with
  src/reference.tests, which reads the job language by itself.
- The same for a tool that snaps, in a first run or a restart, with a mix of verdicts. That's where
  the saved text is checked to have each approach in its operation's place.
- The same for restarts that go back to a chosen line. Reading `--from`, the reasons for refusing
  it, and that it leaves the saved `continues` and `metal` lines as they were, are tested too.
- That no two operations in doubt are known by the same name, and which questions `plan` prints.
- That a lost restart is named and nothing is changed, whichever other runs are lost and whatever
  failed as it was fed, and that another run's file can't stand in for it.
- That a report survives a kill or a power cut, and that `broke` and `feed` keep each other out.
- That every restart that `plan` saves passes `check`, and is refused once it has lost more than its
  final newline. Generated ones are cut at and inside each line, and one is cut at every byte.
- That a run's last whole record is the one that's read, the checksums, and the journal's lock. The
  real program runs through simulated kills, power cuts, full disks and network faults, with feeders
  that race each other, a mill that talks nonsense, and a dozen restarts of one piece.
- That cuts do lower the grid. Generated jobs have to give the same one as trying every cut on every
  cell does.
- How far a restart backs up.
- That a mill that's ended by a signal saves every cut that it confirmed, and drops its buffer.
- That no mill replaces a piece that isn't its own, even if several share a file.
- `status`, signals, and how the simulated mill cuts, crashes and keeps time.
- The scripts in test/ kill the built program, on the example and on large jobs, and give `plan` a
  time limit on the largest grid.

## What's checked as it runs

Each time a journal is read, it's checked against its checksums and its job, and so are its
reports. The simulated mill checks each `rapid` against its own piece.
