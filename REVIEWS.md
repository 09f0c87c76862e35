# Reviews

## 2027-01-09, of b9b672d

One bug, which is about speed. I found no wrong plan, lost progress or panic.

### Bug: `plan` and `status` take minutes for long diagonal cuts on a fine grid

The job takes 2 mm off a 100 mm plate, in passes at 45 degrees with a 0.5 mm tool. It's about 11
hours of milling, on the largest grid that's allowed, and the feeder dies at its last command.

    awk 'BEGIN {
      print "stock 100 100 10 cell 0.02 clearance 5\nhome\ntool 1 diameter 0.5"
      print "spindle 20000\nfeed 1500"
      for (level = 1; level <= 20; level++) for (pass = 1; pass < 667; pass++) {
        x = pass * 0.3; y = 0; if (x > 100) { y = x - 100; x = 100 }
        printf "rapid x %.1f y %.1f z 11\ncut z %.1f\n", x, y, 10 - level / 10
        printf "cut x %.1f y %.1f\nrapid z 11\n", y, x
      }
    }' > a.job

    # Write the run's journal, as test/large.sh does.
    crc() { gzip -c | tail -c 8 | od -An -N4 -tx4 | tr -d ' '; }
    counts='sent 0000053284 confirmed 0000053283'
    mkdir plate
    {
      echo "rejoin-journal 1 run a1 job $(wc -c < a.job) $({ printf a1; cat a.job; } | crc)"
      cat a.job
      printf '\n%s %s\n' "$counts" "$(printf 'a1%s' "$counts" | crc)"
    } > plate/1.journal

    time rejoin plan --journal plate --out rest.job

- **Right answer:** the restart in seconds. Facing the same plate with passes along x takes 19 s.
  The same diagonal passes, each written as ten shorter cuts, take 33 s and give the same `metal`
  lines. A million short moves on a grid of that size take 12 s.
- **What it did:** `plan` took 131 s and 164 s in two tries, and `status` took 144 s.
  Neither prints anything meanwhile, and each further `plan`, such as with `--from`, starts over.
  A like job on 4 million cells took 5 s, so it takes a very fine grid to hurt.

### For the owner to decide

README.md or NOTES.md names each of these gaps. I tried them, and each can spoil a part or a tool.
Line numbers are those of examples/reel-plate.job.

1. **A pilot hole is drilled again through a finished thread, with no warning.** After a full run,
   `broke 12` and `--done` for both taps drill both holes again. So does `--from 8 --done tap-right`
   after a kill in that tap. Yet if the feeder was stopped cleanly there, `--from 8` is refused,
   which departs from its ticket (NOTES.md's open question). Should the two cases agree?
2. **An old copy of a journal repeats threads unasked.** I copied one in mid-run and let the run
   finish. A restart that was planned from the copy and fed to it tapped both holes again.
3. **A first job that was cut short is fed, and called finished.** With the file ending inside
   `cut x 19`, the mill ran `cut x 1`, and `feed` exited with 0.
4. **A restart that has lost lines from its middle passes `check`,** since it counts as edited.
5. **A break can't be reported once a restart has been fed,** even one that was stopped in its
   approach. `broke` then reads its line as the restart's, and the first run's cuts still count.
6. **Removing a report brings its cuts back silently.** Without `1.broke-14`, `plan` entered at line
   50 in place of 14.
7. **A verdict is taken to mean that the tool is free.** With the tap still down, the restart sent
   `home` straight after `cut z -6`. `plan` does tell the machinist to free it first.
8. **Wrong `metal` lines send the approach into metal.** The simulated mill raised an alarm.
9. **The simulated mill can miss a crash.** A 1 mm tool on 2 mm cells went 26 mm through solid stock
   by `rapid`, and the run finished.
10. **A new mill overwrites its saved `--piece`.** Started again with the same command, it replaced
    a finished piece with uncut stock after one empty connection.

### What I tried

- 4,000 random jobs against a model written apart from the program, which gave about 7,200 restarts,
  up to three deep. They mixed reports, verdicts, `--from`, shared names, the largest offsets, and
  tiny and huge stock heights and clearances. Exit codes, entry lines and the state at each kept
  command all matched, and each restart passed `check`.
- With a real mill: a closed terminal, Ctrl-C twice, a feeder frozen for 36 s, a killed mill, a 70 s
  move, a journal that can't grow, a second feeder and idle strangers. A journal that was replaced,
  moved or removed in mid-run stopped the feeder.
- Odd numbers, CRLF, a byte order mark, Latin-1, a job from a pipe, a restart twice in one file,
  links, and stray files in the journal's folder. Each was read rightly or refused.

## 2027-01-09, of 516a7e2

The code is the same as in the review above, so I looked where that one didn't. Two bugs: one is
about speed, and the other is small. I found no wrong plan, lost progress or panic.

### Bug: `plan` and `status` take minutes for short moves with a wide tool on a fine grid

This job has no diagonal cut, and splitting its passes makes it slower, not faster. So time it too
when the bug above is fixed. It faces a 100 mm plate with a 10 mm tool, in moves of 0.05 mm.

    awk -v moves=2000 'BEGIN {
      print "stock 100 100 10 cell 0.02 clearance 5\nhome\ntool 1 diameter 10"
      print "spindle 8000\nfeed 1500"
      for (level = 1; level <= 10; level++) for (y = 0; y <= 100; y += 2) {
        printf "rapid x 0 y %d z 11\ncut z %.1f\n", y, 10 - level / 2
        for (move = 1; move <= moves; move++) printf "cut x %.2f\n", 100 * move / moves
        print "rapid z 11"
      }
    }' > a.job

Write its journal and run `plan` as above, with `counts='sent 0001021534 confirmed 0001021533'`.

- **Right answer:** the restart in seconds. README.md gives about 12 s for a million short moves on
  the largest grid, which is what this is. With `moves=1` and counts of 2044 and 2043, the same
  passes take 13 s and give the same `metal` lines.
- **What it did:** `plan` took 170 s, and so did `status`. Finishing a dome on that plate with that
  tool, in a million moves of 0.1 mm, took 310 s to plan. It took 55 s with `cell 0.05`, and 14 s
  with `cell 0.1`.

### Small bug: a journal's folder can't be written as `FOLDER/.`

- **Input:** `rejoin plan --journal plate/. --out rest.job`, and likewise `feed` and `broke`.
- **Right answer:** the same as for `plate`, since it's the same folder. `status` takes it, and all
  four take `.`, `plate/` and `plate/./`.
- **What it did:** it exited with 1, and said `(an invalid path, such as one with a name that's
  empty, . or .., or contains a slash): the path or the operation is invalid`. Nothing was harmed.

### For the owner to decide

These go on from the ten above. Each can spoil a part, and I saw each with examples/reel-plate.job.

11. **Setting a damaged run aside repeats threads unasked.** One changed byte in a comment of a
    finished `2.journal` had the journal refused, with no word on what to do. Once I'd renamed that
    file, `plan` continued run 1, and its restart tapped both holes again. README.md's advice for a
    damaged report is to remove it, so a machinist may well do the same with a run.
12. **A restart is fed to any workpiece that has the same `stock` line.** Two restarts ran on uncut
    blanks with no alarm, and `feed` called them finished. A shop with several like parts, each with
    its own journal, has no check against a mix-up.
13. **A mill that's ended in mid-run loses cuts that the journal counts.** At Ctrl-C or SIGTERM it
    doesn't save its `--piece`. I carried on by `mill PIECE --piece PIECE`, as NOTES.md says, and
    the restart finished with no alarm, and with most of the recess uncut.
14. **An older build gets round a report for good.** After `broke 14`, the build of 120b4c6 planned
    from line 49 and fed that. Today's build then shows run 2 as finished, and no break.

Two lesser things:
- `plan --out plate/2.journal` succeeds, and the journal is then refused until that file is removed.
- If the connection is lost inside the mill's `ready` line, `feed` shows a message that's meant for
  a programmer: `if that's expected, pass allow_unfinished`.

### What I tried

- 340 runs of the built `feed` with an I/O error, a full disk, SIGKILL or SIGTERM set for one
  system call, and 116 each of `broke` and `plan` with an I/O error or SIGKILL. The journal's counts
  always bracketed what the mill ran, no answered report was lost, and no restart was half saved.
- The link cut after each byte, in each direction, with the bytes sent one at a time (243 runs).
- 117 journals that five older builds wrote and were killed in, up to three runs deep. Today's build
  gave the same status and entry line, and its restarts finished on the older mills.
- The saved `metal` lines and the map in `status`, against geometry written apart from the program,
  for 600 random jobs. No cell was too low, or needlessly high.
- Each byte of a journal changed, dropped or preceded by another, and 5,000 jobs and restarts with
  words or lines changed. None caused a panic, and each restart that was planned passed `check`.
- A restart of 206 MB, which was checked, fed, reported and planned again in under 3 s each.
- In mid-run: the journal overwritten in place or added to, `status` in a loop, SIGHUP under
  `nohup`, 300 connections that were reset, and Ctrl-C in a tap, alone and under `tee` or `timeout`.
- Odd paths for `--journal` and `--out`, such as links, pipes, devices and names that aren't UTF-8.
