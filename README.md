# rejoin

A part can be hours into milling when the shop's computer dies. rejoin lets you finish that part
without starting again. It feeds a job to a simulated mill, and keeps a *journal* of which commands
were sent and which the mill confirmed. After an interruption, it works out the mill's settings and
the metal that may remain, and saves a *restart*. That's a new job, which begins with an *approach*
that brings the tool safely back into the cut, and then does the rest of the work.

## Restart an interrupted job

This example mills the side plate of a fishing reel, kills the feeder in mid-cut, and finishes the
part. Run it from the project's top folder. First build the program, and start a simulated mill:

    stet build
    cp tmp/main tmp/rejoin && cd tmp
    ./rejoin mill ../examples/reel-plate.job --listen 127.0.0.1:7070 --speed 20 > mill.log &
    sleep 1

The mill takes its block of metal from the job's `stock` line, and lists each command that it runs
in mill.log. It says `the mill is idle` whenever it's ready for a feeder.

- `--speed 20` makes it run 20 times as fast as a real mill. Without that, this job takes about
  three minutes.
- `--buffer N` sets how many commands it can hold that it hasn't finished, which is 8 by default.
  It goes on running those after the feeder has died, so nobody knows which of them were cut.

Now feed it the job, kill the feeder after three seconds, and see how far it got. The journal is the
folder `plate`. Each workpiece needs a journal of its own.

    timeout -s KILL 3 ./rejoin feed ../examples/reel-plate.job --mill 127.0.0.1:7070 --journal plate
    ./rejoin status --journal plate

The numbers depend on the moment of the kill, so yours may differ a little. Most of the map's rows
are left out here.

```text
run 1: 41 of 95 commands confirmed
sent but not confirmed: lines 48 to 55

After the last confirmed command:
  tool     1, 10 mm across
  tip      x 49.435 y 43.435 z 6
  offset   x 36 y 30 z 10
  length   0
  spindle  8000 rpm
  feed     200 mm/min
  coolant  on

Metal that may remain (# uncut, 0 to 9 tenths of 10 mm, . none):
  ########################################################################
  ###############################6666666666#######666#####################
  ###########################66666666666666666666666666###################
```

Plan the restart, give the mill time to empty its buffer, and feed the restart to the same journal:

    ./rejoin plan --journal plate --out rest.job
    sleep 3
    ./rejoin feed rest.job --mill 127.0.0.1:7070 --journal plate
    kill $!; wait

```text
saved a job that continues run 1 from line 45
finished: 67 of 67 commands confirmed
```

The restart backs up by one tool diameter, so it enters at line 45 and not at line 48. You can read
it in rest.job. Each feeding is a *run*, so the restart was run 2. If it had been interrupted too,
you would plan again in the same way. To repeat the example, first remove `plate` and rest.job.

The later examples are also run in tmp. Each starts its own mill and needs nothing from the others.

## The commands

| Command | What it does |
|-|-|
| `check JOB` | Finds the mistakes in a job that `feed` would refuse it for |
| `feed JOB --mill HOST:PORT --journal FOLDER` | Sends a job to the mill, and journals its progress |
| `status --journal FOLDER` | Shows the latest run's progress, its settings and a map of the metal |
| `plan --journal FOLDER --out FILE` | Saves a restart of the latest run, in a file that doesn't exist yet |
| `broke LINE --journal FOLDER` | Reports that the latest run's cuts from a line on don't count |
| `mill JOB --listen HOST:PORT` | Simulates a mill that's loaded with a job's stock |

The program exits with 1 for a failure, 2 for a wrong command line, 3 if a run was cut short and
needs a restart, and 4 if the machinist has to decide.

- A job can mark an operation as *unrepeatable*, such as tapping a thread. If one was sent and its
  end wasn't confirmed, it's *in doubt*, and `plan` saves nothing until it has your *verdict*. Free
  the tool and look at the piece. Then plan again with `--done NAME` or `--redo NAME`.
- A restart ends with the line `complete`. `check` and `feed` refuse one that lacks it as cut short,
  and leave the mill and the journal alone, so you can copy it again or plan a new one. A restart
  from an older build has to be planned again, or be given the line by hand.
- Ctrl-C, SIGTERM or SIGHUP stops `feed` once the mill has finished its buffer, and any unrepeatable
  operation that has begun. Another Ctrl-C quits at once. Neither is an emergency stop.

## Going back to a line that you choose

`plan` backs up one tool diameter and comes straight down in the cut, which can mark a finished
wall. To take the whole pass again, use `--from` to give it the line to enter at, in the job that
was fed last. After a restart, that's the restart's own file.

This example starts from a run that was interrupted in the recess, in a new journal. It takes the
recess again from its beginning, at line 8:

    ./rejoin mill ../examples/reel-plate.job --listen 127.0.0.1:7070 --speed 20 > mill.log &
    sleep 1
    timeout -s KILL 3 ./rejoin feed ../examples/reel-plate.job --mill 127.0.0.1:7070 --journal again
    ./rejoin plan --journal again --out pass.job --from 8
    sleep 3
    ./rejoin feed pass.job --mill 127.0.0.1:7070 --journal again
    kill $!; wait

```text
saved a job that continues run 1 from line 9
finished: 98 of 98 commands confirmed
```

A line without a command stands for the next command. The restart doesn't back up from there, and
has the usual approach. Cuts that count without `--from` still count, even if they come after that
line. The journal isn't changed, so you can plan again from another line. It works after a broken
tool's report too. Operations that are in doubt need their verdicts as usual, and one that's done
gives way to an approach from `home`.

`plan` says why, saves nothing and exits with 1 if the line:
- is later than where it would enter without `--from`, or has no command from there on.
- is inside an unrepeatable operation, or has the tool at or below the top of the stock with the
  spindle stopped or no feed rate.
- is at or before the `end` of an unrepeatable operation that has finished and isn't in doubt,
  which would then run again. Choose a line after that.

## After a broken tool

A mill goes on confirming cuts after its tool has snapped, so you have to tell the journal. This
example starts from a run that finished, in a new journal, and supposes that the drill broke at
line 80:

    ./rejoin mill ../examples/reel-plate.job --listen 127.0.0.1:7070 --speed 1000 > mill.log &
    sleep 1
    ./rejoin feed ../examples/reel-plate.job --mill 127.0.0.1:7070 --journal snapped

1. Stop the feeder, if it's still running, and wait for the mill to stop.
2. Find the first line that may not have been cut, in the job that was fed last. After a restart,
   that's the restart's own file. If you aren't sure, choose an earlier line.
3. Report it. Nothing from that line on counts, whichever tool did it. A line without a command
   stands for the next command, which must have been sent. If you report again, the earliest line
   stands.

       ./rejoin broke 80 --journal snapped   # run 1: cuts from line 80 on don't count
       ./rejoin status --journal snapped     # the map without those cuts, and what's in doubt

4. Take the broken tool out of the workpiece, and replace it.
5. Plan. Every unrepeatable operation that was sent and hadn't ended by that line is in doubt, even
   if the mill confirmed it. Look at each, and give it its own verdict. Those that share a name are
   known as `NAME@LINE`, as in `tap@17`.

       ./rejoin plan --journal snapped --out redo.job   # exits with 4, and asks about each one
       ./rejoin plan --journal snapped --out redo.job --done tap-right --redo tap-left

6. Feed the restart. It does the lost work, with an approach from `home` in place of each later
   operation that's done. A restart that was planned before the report is refused.

       ./rejoin feed redo.job --mill 127.0.0.1:7070 --journal snapped
       kill $!; wait

A report is a file in the journal's folder, such as `1.broke-80`, so copy the folder whole. If it's
damaged, the journal is refused. Remove that file, and report the line in its name again.

## If a run's file is damaged or missing

The latest run's file, such as `2.journal`, is the only record of how far that run got, so don't
remove or rename it, even if it's damaged. Before the mill is sent any of a restart, `feed` saves an
empty marker beside its file, such as `fed-2-9f3c51d2a07be614`. While the latest one's file is
missing, or another run's is in its place, `status`, `plan`, `broke` and `feed` name it, exit with 1
and change nothing. Earlier runs' files aren't needed. You can do one of these:

- **Put the file back,** or a copy of it that was taken after its run ended.
- **Mend its copy of the job,** if that's what is damaged. The file's first line is followed by the
  job just as it was fed, so compare the two. A checksum shows when it's right again.
- **Go on by hand, in a new journal.** Free the tool and look at the workpiece. Copy the job that
  was fed last, and delete its `continues` line. Delete each unrepeatable operation that's finished,
  and any work that would now spoil it, such as its pilot hole. Give the commands that follow the
  position and settings that they need. Then `check` it, and feed it with a new `--journal` folder.
  Nothing asks about the operations that you leave in.

## Keeping the simulated mill's piece

With `--piece FILE`, the mill saves its workpiece whenever it falls idle. At Ctrl-C, SIGTERM or
SIGHUP it drops its buffer, saves the piece with every cut that it confirmed, and exits with 0. If
it can't save, it says why and exits with 1. SIGKILL, any other fatal signal or a power cut still
loses the cuts since it was last idle. The journal counts those, so a restart would leave them out.
Report the run's first line with `broke` to have them cut again.

A mill never replaces a piece that it neither loaded nor made. If FILE exists, it exits with 1
before it listens. To carry on with a saved piece, give it as the job too. Here, one mill saves
its uncut stock as it ends, and the next one loads that:

    ./rejoin mill ../examples/reel-plate.job --listen 127.0.0.1:7070 --piece plate.piece &
    sleep 1; kill $!; wait
    ./rejoin mill plate.piece --listen 127.0.0.1:7070 --piece plate.piece &
    sleep 1; kill $!; wait

## What's proved, and what's only tested

`stet prove` proves the program's claims for every input. SPEC.md has three rules, and each is
proved of the plan before it's saved. That the saved file says the same is only tested. In what's
said of a plan here, a command from a broken tool's reported line on counts as unconfirmed.

**1. A command that was sent but not confirmed never counts as metal removed.**
- It's proved that the plan's grid only lowers a cell if one confirmed cut passed over all of it, at
  least that low. The journal only counts a command as confirmed once the mill has said that it's
  done, and the simulated mill only says so of a command that it has run without an alarm.
- It's only tested that cuts do lower the grid, and that `status` draws the right map.

**2. An approach makes no rapid move through a cell that may still hold metal.**
- It's proved that each `rapid` of an approach stays above every cell that the tool could touch. So
  it meets no metal that was there at the job's start and that no confirmed cut has removed. After
  its `home`, an approach only moves sideways at the safe height or above, only changes the tool at
  home, and only cuts straight down to the entry point.
- An approach begins with its only `home`, which is taken to be safe, as is a tool change there. The
  job's own moves after the entry point are kept as written, and nothing is proved of them.

**3. An unrepeatable operation goes to the machinist if its outcome is unknown.**
- It's proved that an operation is in doubt just when it was sent and its `end` is unconfirmed, and
  that there's no plan until each of those has a verdict. A plan only repeats an operation that was
  sent if it's in doubt and you say `--redo`, and it never enters in the middle of one. A command is
  only sent once the journal's record of it has been synced to the disk.
- It's only tested that `plan` prints the right questions, that no two operations in doubt are known
  by the same name, and that the saved file leaves out an operation that's `--done`.

### What else is proved

- **The settings.** An approach gives all its own settings, and ends with exactly the tool, offsets,
  settings and position that the job had there. That includes one that takes an operation's place.
  Each command changes those as the table of the job language says, and in no other way.
- **The plan.** It leaves out no unconfirmed command, except in an operation that you say is
  `--done`. Working it out always ends, and never panics. That succeeds just when your verdicts name
  every operation in doubt and nothing else, and any `--from` line is allowed.
- **A chosen line.** The plan enters at the first command from that line on, with the same grid as
  without `--from`. The line is refused just for the reasons that its section gives.
- **Feeding.** A run sends the job that the journal has a copy of, in order, with no command skipped
  or sent twice. `feed` only exits with 0 if all of it was confirmed. The rule for stopping allows
  no more to be sent than the rest of an unrepeatable operation.
- **What `feed` refuses.** It only takes a first job if the journal has no run, and otherwise a
  restart of the latest run. That restart has to know of all that the run sent and had confirmed,
  and of a broken tool's line that's as early as the report. One that doesn't end with `complete`
  fails `check`, and reaches neither the mill nor the journal.
- **The journal.** When it's read, no later run's file or marker is overlooked, and nor is a report
  of the latest run. Progress comes from a whole record, and at most one record's worth of the
  file's end is ignored. A restart's marker is saved before any of its commands is sent. `broke`
  only answers once the journal holds a report that covers every command from your line on.
- **Files.** No file is removed or replaced, apart from the simulated mill's `--piece`. The only one
  that `plan` writes is its `--out`.

`stet prove --list-claims` gives the exact words of every claim.

### What else is only tested

- **Reading and writing text,** apart from the rule on `complete`. That covers the command line, a
  job with its line numbers and its `metal` and `continues` lines, a saved restart, and the lines
  that pass to and from the mill. It includes that every saved restart passes `check`, and has
  `complete` just once, at its very end.
- **That the part comes out the same.** Generated jobs are interrupted up to four times, even in
  mid-move, with snapped tools, mixed verdicts and chosen lines. The simulated mill has to make the
  same piece. It shares the planner's code for what a command means, so both are also compared with
  src/reference.tests, which reads the job language by itself.
- **What survives a crash.** For the disk and the network, the proofs only cover what the program
  asks for, and in what order. The tests run it through simulated kills, power cuts, full disks and
  network faults, with feeders that race each other and a mill that talks nonsense.
- **Damage to a journal.** That covers the checksums, the lock, that the last whole record is the
  one that's read, and that a damaged report or a lost or replaced restart is refused.
- **The rest of what you see.** That's how far a restart backs up, the wording of each refusal,
  `status`, and that `feed` follows the rule for stopping after a signal.
- **The simulated mill.** That's how it cuts, crashes and keeps time, that it saves every confirmed
  cut when a signal ends it, and that it never replaces a piece that isn't its own.

Two things are also checked as the program runs. Each time a journal is read, it's checked against
its checksums and its job, and so are its reports. The simulated mill checks each `rapid` against
its own piece.

## What it can't protect you from

- **A break in an earlier run.** Only the latest run can be reported. Once a restart has been fed,
  the cuts that its plan trusted count as made, so look at the tool before you feed one.
- **Lost work that runs over a finished operation.** `--done` leaves out only the operation itself.
  If a pilot hole is part of the lost work, or `--from` goes back over it, it's drilled again, even
  if it has been tapped since.
- **A report that's lost or unread.** A journal whose report has been removed looks as if it never
  had one. An older build ignores reports, and can't read a restart that has `broke`.
- **A lost run that has no marker.** An older build neither saves markers nor reads them. If a
  restart that it fed is lost, or any restart along with its marker, `plan` continues the run
  before, and can repeat an unrepeatable operation without asking. A first run has no marker
  either, so a journal that has lost its only run looks new, and takes the whole job again.
- **An old copy of a journal.** Only copy a journal once its run has ended, and then use only the
  copy. An old or partial one looks like a run that stopped early, so a restart that's both planned
  from it and fed to it can repeat an unrepeatable operation without asking.
- **The wrong workpiece.** A restart is fed to any workpiece with the same `stock` line, even an
  uncut blank. If you have several like parts, you have to match each to its own journal.
- **A wrong edit.** You may edit a restart, which is how a move that raised an alarm gets mended.
  Your edits are trusted, so a restart that has lost lines from its middle can pass `check`. Any
  job's `metal` lines are trusted too, and wrong ones can send an approach into metal.
- **A crash in the job's own moves.** `check` and `feed` don't look for those. The simulated mill
  stops at one with an alarm, if its grid is fine enough to show it.
- **A tool that's still in the work.** A restart begins with `home`, which would pull a tap out of
  its thread. A verdict is taken to mean that you have freed the tool.
- **A first job that was cut short.** A first job without `complete` can't be told from one that was
  cut short, so both are fed. If you end yours with that line, look for it in the copy yourself.
  `plan` continues the job that was fed, so its `complete` doesn't vouch for a first job, or for a
  restart that an older build fed.

Two mistakes with paths get a journal refused, though nothing in it is harmed:
- `plan`, `feed` and `broke` refuse a journal that's written as `FOLDER/.`, so leave out the dot.
- If you save a restart in the journal's folder under a later run's name, as with
  `--out plate/2.journal`, the journal is refused until you move that restart out again. The message
  takes it for a damaged run and says to leave it there, but it isn't a run's file.

## How long a plan takes

These were timed by hand on the largest grid, a 100 mm plate with 0.02 mm cells. `status` takes
about as long as `plan`, and neither needed more than 900 MB for the first three.

| Job | `plan` |
|-|-|
| Facing with a 10 mm tool, in a million moves of 0.05 mm | 2 s |
| Passes at 45 degrees with a 0.5 mm tool, in 53,284 commands | 1 s |
| Finishing a dome with a 10 mm tool, in a million moves of 0.1 mm | 10 s |
| The same dome with a 50 mm tool | 15 s |
| A slope, in 500 ramps of 100 mm that are 0.2 mm apart, with a 10 mm tool | 19 s |

Long ramps that overlap closely are still slow, since each one lowers much of what the last one cut.
More of them, or a wider tool, can take minutes. With cells of twice the size, that slope takes
about a quarter of the time.

## The job language

There's one command on each line, and `#` starts a comment. Lengths are millimeters, with up to
three decimals. A job begins with its `stock` line, and its first command is `home`.

| Line | Meaning |
|-|-|
| `stock 72 60 10 cell 0.5 clearance 15` | The block's x, y and z from its bottom corner, the grid's cell size, and a safe height above it. At most 25 million cells |
| `home` | Feed straight up to the safe height, and then go to x 0, y 0 of the stock |
| `tool 1 diameter 10` | Change to a flat-ended tool, above the stock. It stops the spindle and clears `length` |
| `offset x 36 y 30 z 10` | The work offset, which is added to later moves |
| `length 0.15` | The tool's length offset, which is added to z |
| `spindle 8000` | Turns per minute. 0 stops it, and a negative speed turns backward |
| `feed 200` | Millimeters per minute, for cuts |
| `coolant on`, `coolant off` | |
| `rapid x 9 y 0 z 2` | A fast, straight move. An axis that's left out stays where it is |
| `cut z -4` | A straight move at the feed rate, which removes metal |
| `unrepeatable NAME` … `end` | Commands that mustn't run twice. They begin and end above the stock |
| `continues ID sent 48 confirmed 40` | Written by `plan`: the run that a restart follows, and how far that had got. For a reported run, it ends with the line that stands, as in `broke 9` |
| `metal ROW COUNT*HEIGHT …` | Written by `plan`: a row of the grid that the job starts from |
| `complete` | Written by `plan`: the end of the file. Only blank lines and comments may follow it. A job with `continues` needs it, and any other may have it. It isn't counted or sent as a command |

## Working on the program

A change has to pass `stet prove --thorough`, and then `stet test --thorough --scripts`. NOTES.md
has the rules that it has to keep. These are the places to start in src:

| For | Read |
|-|-|
| The command line | main.stet |
| Reading a job, and what its commands do | job.stet, command.stet, continuation.stet and state.stet |
| Feeding | feeder.stet, progress.stet, link.stet and recorder.stet |
| The journal | journal.stet, journal_file.stet, journal_format.stet and run.stet |
| The metal that may remain | carving.stet |
| Planning a restart | restart.stet, entry.stet and approach.stet |
| The simulated mill | mill.stet, mill_server.stet and piece_file.stet |
| Helpers for tests | shop.tests and sample_runs.tests |

The scripts in test/ kill the built program, on the example and on large jobs, and give `plan` a
time limit on the largest grid.
