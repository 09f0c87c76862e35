# Notes

## Open questions
None.

## What must always hold
1. A command that was sent but not confirmed never counts as metal removed.
2. An approach never makes a rapid move through a cell that may still hold metal.
3. An unrepeatable operation that was sent is never run again, or left out while it's in doubt,
   without its own verdict from the machinist.
4. The mill never gets a command that the journal on the disk doesn't know of.
5. The job continues with the tool, offsets, settings and position that it had at the entry point,
   just before the line that `plan` prints.
6. A restart leaves out no work that's unconfirmed or reported as lost, so the part comes out as if
   nothing had happened.
7. If a restart that `plan` saved has lost anything from its end, beyond the final newline, the mill
   gets none of it and the journal gains no run.
8. Every restart that `plan` saves passes `check`.
9. A journal that an older build wrote and could open still opens, with the same status and entry
   point.
10. Once `broke` has answered, no cut from its line on counts as metal removed, in a map, a restart
    or a restart of that one, and the mill gets no restart whose plan trusted those cuts.
11. An approach that takes an operation's place keeps every rule of the one that begins a restart.
12. `--from` only moves the entry point back. It changes nothing in the journal, and neither the
    restart's `metal` lines nor its `continues` line.
13. Losing the latest restart's file from the journal never makes an unrepeatable operation run
    again unasked, unless that restart has no marker.
14. Unless the mill is killed outright or says that it couldn't save, its saved piece has every cut
    that it confirmed once it has ended.
15. No mill replaces a piece that it neither loaded nor made.
16. A cell is as low as the deepest trusted cut that's found to clear it, whatever their order. No
    shortcut for speed changes a restart or a map.

## Other rules
- `--done` doesn't lower the grid. The restart leaves the operation out, but the grid still holds
  whatever its unconfirmed or reported cuts would have removed. The job's own later moves are kept
  as they were written, so "done" has to mean that the operation really is finished, by the mill or
  by hand.
- A reported run is planned as if confirmation had stopped just before the reported command, or
  where it really did if that's earlier. That point decides the grid, the backing up and the map in
  `status`, whose counts and settings stay the true ones.
- An operation that's under way at that point, or was sent and is about to start, decides the entry.
  Any other that was sent after it stays in its place with `--redo`, and with `--done` gives way to
  an approach from `home` to where the job was at its `end`. With `--from`, so does each operation
  in doubt from that line on, even one that starts on it.
- `--from` puts no operation in doubt, and takes none out of it. The verdicts are checked before its
  line is, since they decide where `plan` would enter without it.
- Operations in doubt that share a name are only known as `NAME@LINE`, and any other only as `NAME`.
  A missing verdict (exit 4) is reported before one that nobody asked for (exit 1). Giving the same
  name twice is a wrong command line (exit 2), whether or not it's in doubt.
- A LINE is written in digits. A report's has to stand for a command that was sent, even if an
  earlier report already stands.
- Each report that moves the line earlier is a file of its own, such as `1.broke-9`. If any of the
  latest run's is damaged, or is another run's, the journal is refused. Those of earlier runs aren't
  read.
- `feed` takes a restart whose `broke` line is earlier than the one that stands, or that has one
  where the journal has no report. One that knows neither the report nor the latest counts is
  refused for the broken tool.
- Without `--from`, a restart backs up over one tool diameter of confirmed cutting. It enters at the
  latest confirmed place where the tool was above the stock, or was turning and had at least that
  much ahead.
- An unrepeatable operation that's known to be half done goes to the machinist too, since it can
  neither be repeated nor be entered in the middle.
- A verdict also means that the tool is free. A restart begins with `home`, which would pull a tap
  out of its thread if it were still there.
- A restart may be edited, which is how a move that raised an alarm gets mended. Any job's `metal`
  lines are trusted.
- Only `check` and `feed` ask for `complete`, and only of the file that they're given. A journal's
  copy of a restart may lack it, and so may what `mill` loads. A saved piece doesn't get one.
- If a restart that was cut short has another mistake, such as half a word or an operation with no
  `end`, that's the one reported. One that ends before its `continues` line is refused for its
  `stock` line, or for having no `home`.
- A journal may only be copied once its run has ended, and then only the copy may be used.
- The simulated mill only looks at the middle of each cell's metal. So it may miss a crash that
  falls between those points, as a whole tool can if it's under 1.5 cells wide. The approach doesn't
  rely on this.
- A cell that a cut only partly covers keeps its height. So beside a wall, or in a slot, the
  approach feeds down from above the wall. It stops its rapid move 1 mm above the highest cell in
  the square around the tool.
- The start of an unrepeatable operation is only sent once all before it is confirmed, so the mill
  pauses briefly there.
- A journal takes a job without `continues` only as its first run, and after that only a restart of
  its latest run. A `continues` line with no counts stands for counts of 0. A job that the mill
  refuses at the start leaves no run.
- The latest run is the highest number in a name such as `2.journal` or `fed-2-ID`. Apart from its
  reports, other files in the folder are ignored. If that run is damaged or missing, the journal is
  refused, and an earlier run is never used.
- If `feed` saves a restart's run but can't save its marker, it sends nothing and exits with 1. The
  run stays, so the next step is to plan again.
- A reply that can't be read ends the run, and any replies that arrived with it don't count.
- A second SIGTERM or SIGHUP doesn't hurry a feeder that's stopping.
- A torn or damaged last record is ignored. If more of the journal's end is unreadable, or its copy
  of the job is damaged, the journal is refused.
- `plan` never replaces a file, and fails for a run that finished and hasn't been reported. It
  doesn't copy the old job's comments. Line numbers are those of the job that was fed.
- `status` takes no lock, so it can watch a live run. Each character of its map shows the highest
  cell under it, so a small hole may not show.
- The mill serves one feeder at a time, and asks for no password. It's busy until it has run what
  the last feeder left in its buffer. It forgets its settings between feeders, and keeps its
  workpiece and the tool's position for as long as it runs.
- If the mill can't save its `--piece`, it says so, keeps the workpiece and tries again when it next
  falls idle. That includes a file that another mill or a person has made or changed since it
  started, which it can't save until that file is moved away.
- A mill with `--piece` saves it at a signal even if nothing was cut, and no further signal hurries
  that. The piece may have the whole of the move that was under way, which isn't confirmed.
- If the mill can't print a command that it has run, it logs the command instead, and carries on.
- The mill raises an alarm in place of a rapid move that would hit metal, and drops its buffer.
- The feeder and the mill each give up after waiting 30 s for the other. A mill in a long move says
  that it's working every 10 s.
- The mill reaches 2,000 mm from the stock's corner along each axis, and the stock and tools are at
  most 1,000 mm. The table and clamps aren't modeled, apart from the stock's `clearance`.
