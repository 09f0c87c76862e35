# Reviews

## 2027-01-09, of b9b672d

One bug, which is about speed. I found no wrong plan, lost progress or panic.

### Bug: `plan` and `status` take minutes for long diagonal cuts on a fine grid

The job takes 2 mm off a 100 mm plate, in passes at 45 degrees with a 0.5 mm tool. It's about 11
hours of milling, on the largest grid that's allowed, and the feeder dies at its last command.

    awk 'BEGIN {
      print "stock 100 100 10 cell 0.02 clearance 5\nhome\ntool 1 diameter 0.5"
      print "spindle 20000\nfeed 1500"
      for (level = 1; level <= 20; level++) for (pass = 1; pass < 667; pass++) {
        x = pass * 0.3; y = 0; if (x > 100) { y = x - 100; x = 100 }
        printf "rapid x %.1f y %.1f z 11\ncut z %.1f\n", x, y, 10 - level / 10
        printf "cut x %.1f y %.1f\nrapid z 11\n", y, x
      }
    }' > a.job

    # Write the run's journal, as test/large.sh does.
    crc() { gzip -c | tail -c 8 | od -An -N4 -tx4 | tr -d ' '; }
    counts='sent 0000053284 confirmed 0000053283'
    mkdir plate
    {
      echo "rejoin-journal 1 run a1 job $(wc -c < a.job) $({ printf a1; cat a.job; } | crc)"
      cat a.job
      printf '\n%s %s\n' "$counts" "$(printf 'a1%s' "$counts" | crc)"
    } > plate/1.journal

    time rejoin plan --journal plate --out rest.job

- **Right answer:** the restart in seconds. Facing the same plate with passes along x takes 19 s.
  The same diagonal passes, each written as ten shorter cuts, take 33 s and give the same `metal`
  lines. A million short moves on a grid of that size take 12 s.
- **What it did:** `plan` took 131 s and 164 s in two tries, and `status` took 144 s.
  Neither prints anything meanwhile, and each further `plan`, such as with `--from`, starts over.
  A like job on 4 million cells took 5 s, so it takes a very fine grid to hurt.

### For the owner to decide

README.md or NOTES.md names each of these gaps. I tried them, and each can spoil a part or a tool.
Line numbers are those of examples/reel-plate.job.

1. **A pilot hole is drilled again through a finished thread, with no warning.** After a full run,
   `broke 12` and `--done` for both taps drill both holes again. So does `--from 8 --done tap-right`
   after a kill in that tap. Yet if the feeder was stopped cleanly there, `--from 8` is refused,
   which departs from its ticket (NOTES.md's open question). Should the two cases agree?
2. **An old copy of a journal repeats threads unasked.** I copied one in mid-run and let the run
   finish. A restart that was planned from the copy and fed to it tapped both holes again.
3. **A first job that was cut short is fed, and called finished.** With the file ending inside
   `cut x 19`, the mill ran `cut x 1`, and `feed` exited with 0.
4. **A restart that has lost lines from its middle passes `check`,** since it counts as edited.
5. **A break can't be reported once a restart has been fed,** even one that was stopped in its
   approach. `broke` then reads its line as the restart's, and the first run's cuts still count.
6. **Removing a report brings its cuts back silently.** Without `1.broke-14`, `plan` entered at line
   50 in place of 14.
7. **A verdict is taken to mean that the tool is free.** With the tap still down, the restart sent
   `home` straight after `cut z -6`. `plan` does tell the machinist to free it first.
8. **Wrong `metal` lines send the approach into metal.** The simulated mill raised an alarm.
9. **The simulated mill can miss a crash.** A 1 mm tool on 2 mm cells went 26 mm through solid stock
   by `rapid`, and the run finished.
10. **A new mill overwrites its saved `--piece`.** Started again with the same command, it replaced
    a finished piece with uncut stock after one empty connection.

### What I tried

- 4,000 random jobs against a model written apart from the program, which gave about 7,200 restarts,
  up to three deep. They mixed reports, verdicts, `--from`, shared names, the largest offsets, and
  tiny and huge stock heights and clearances. Exit codes, entry lines and the state at each kept
  command all matched, and each restart passed `check`.
- With a real mill: a closed terminal, Ctrl-C twice, a feeder frozen for 36 s, a killed mill, a 70 s
  move, a journal that can't grow, a second feeder and idle strangers. A journal that was replaced,
  moved or removed in mid-run stopped the feeder.
- Odd numbers, CRLF, a byte order mark, Latin-1, a job from a pipe, a restart twice in one file,
  links, and stray files in the journal's folder. Each was read rightly or refused.
