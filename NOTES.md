# Notes

## Open questions
None.

## What must always hold
1. A command that was sent but not confirmed never counts as metal removed.
2. The approach never makes a rapid move through a cell that may still hold metal.
3. An unrepeatable operation that may have started is never run again, or skipped, unless the
   machinist says so.
4. The mill never gets a command that the journal on the disk doesn't know of.
5. The job continues with the tool, offsets, settings and position that it had at the entry point.
6. A restart leaves out no unconfirmed work, so the part comes out as if nothing had happened.
7. If a restart that `plan` saved has lost anything from its end, beyond the final newline, the mill
   gets none of it and the journal gains no run.
8. Every restart that `plan` saves passes `check`.
9. A journal that an older build could open still opens, with the same status and entry point.

## Other rules
- `--done` doesn't lower the grid. The restart leaves the operation out, but the grid still holds
  whatever its unconfirmed cuts would have removed. The job's own later moves are kept as they were
  written, so "done" has to mean that the operation really is finished, by the mill or by hand.
- A restart backs up over one tool diameter of confirmed cutting. It enters at the latest confirmed
  place where the tool was above the stock, or was turning and had at least that much ahead.
- An unrepeatable operation that's known to be half done goes to the machinist too, since it can
  neither be repeated nor be entered in the middle.
- A verdict also means that the tool is free. A restart begins with `home`, which would pull a tap
  out of its thread if it were still there.
- A restart may be edited, which is how a move that raised an alarm gets mended. Any job's `metal`
  lines are trusted.
- Only `check` and `feed` ask for `complete`, and only of the file that they're given. A journal's
  copy of a restart may lack it, and so may what `mill` loads. A saved piece doesn't get one.
- If a restart that was cut short has another mistake, such as half a word or an operation with no
  `end`, that's the one reported. One that ends before its `continues` line is refused for its
  `stock` line, or for having no `home`.
- A journal may only be copied once its run has ended, and then only the copy may be used.
- The simulated mill only looks at the middle of each cell's metal. So it may miss a crash that
  falls between those points, as a whole tool can if it's under 1.5 cells wide. The approach doesn't
  rely on this.
- A cell that a cut only partly covers keeps its height. So beside a wall, or in a slot, the
  approach feeds down from above the wall. It stops its rapid move 1 mm above the highest cell in
  the square around the tool.
- The start of an unrepeatable operation is only sent once all before it is confirmed, so the mill
  pauses briefly there.
- A journal takes a job without `continues` only as its first run, and after that only a restart of
  its latest run. A `continues` line with no counts stands for counts of 0. A job that the mill
  refuses at the start leaves no run.
- The latest run is the highest number that's followed by `.journal`, and other files in the folder
  are ignored. If that run is damaged, the journal is refused, and an earlier run is never used.
- A reply that can't be read ends the run, and any replies that arrived with it don't count.
- A second SIGTERM or SIGHUP doesn't hurry a feeder that's stopping.
- A torn or damaged last record is ignored. If more of the journal's end is unreadable, or its copy
  of the job is damaged, the journal is refused.
- `plan` never replaces a file, fails for a run that finished, and refuses a verdict that nobody
  asked for. It doesn't copy the old job's comments. Line numbers are those of the job that was fed.
- `status` takes no lock, so it can watch a live run. Each character of its map shows the highest
  cell under it, so a small hole may not show.
- The mill serves one feeder at a time, and asks for no password. It's busy until it has run what
  the last feeder left in its buffer. It forgets its settings between feeders, and keeps its
  workpiece and the tool's position for as long as it runs.
- If the mill can't save its `--piece`, it says so, keeps the workpiece and tries again when it next
  falls idle. A new mill starts from its job's stock, and saves that over the old piece. To carry on
  with a saved piece, give it as the job too: `mill PIECE --piece PIECE`.
- The mill raises an alarm in place of a rapid move that would hit metal, and drops its buffer.
- The feeder and the mill each give up after waiting 30 s for the other. A mill in a long move says
  that it's working every 10 s.
- The mill reaches 2,000 mm from the stock's corner along each axis, and the stock and tools are at
  most 1,000 mm. The table and clamps aren't modeled, apart from the stock's `clearance`.
