# Notes

## Open questions
The spec is a short brief. These were decided without an answer from the owner.
- **Does the machinist's word count as metal removed?** No. If the machinist says that an
  unrepeatable operation is done, the restart leaves it out, but the grid still holds whatever its
  unconfirmed cuts would have removed. The job's own later moves are kept as they were written, so
  "done" has to mean that the operation really is finished, by the mill or by hand. The
  alternative is to turn any later rapid move through such a cell into a cut.
- **What is a suitable entry point?** The latest confirmed place where the tool was above the
  stock, or where it was turning and had at least one tool diameter of confirmed cutting ahead.
- **What about an unrepeatable operation that's known to be half done?** It goes to the machinist
  too, since it can neither be repeated nor be entered in the middle.
- **Does a verdict also mean that the tool is free?** Yes. A restart begins with `home`, which would
  pull a tap out of its thread if it were still there. The alternative is a mill that won't go home
  from inside an operation until it's told that the tool has been freed.
- **May a restart be edited?** Yes, which is how a move that raised an alarm gets mended. So `feed`
  can't tell that one was cut short in copying, and calls it finished. Any job's `metal` lines are
  trusted too, and wrong ones can send an approach into metal. The alternative is a checksum on what
  `plan` writes, with an option to override it.
- **May a journal be copied?** Only once its run has ended, and then only the copy may be used. An
  old or partial copy looks like a run that stopped early, so a restart that's both planned from it
  and fed to it can repeat an operation. The alternative is a mill that remembers its last run.
- **How exact must the simulated mill be?** It only looks at the middle of each cell's metal. So it
  misses a crash that falls between those points, as a whole tool can if it's under 1.5 cells wide.
  The approach doesn't rely on this. The alternative is to refuse such a tool.

## What must always hold
1. A command that was sent but not confirmed never counts as metal removed.
2. The approach never makes a rapid move through a cell that may still hold metal.
3. An unrepeatable operation that may have started is never run again, or skipped, unless the
   machinist says so.
4. The mill never gets a command that the journal on the disk doesn't know of.
5. The job continues with the tool, offsets, settings and position that it had at the entry point.
6. A restart leaves out no unconfirmed work, so the part comes out as if nothing had happened.

## Other rules
- A cell that a cut only partly covers keeps its height. So beside a wall, or in a slot, the
  approach feeds down from above the wall. It stops its rapid move 1 mm above the highest cell in
  the square around the tool.
- The start of an unrepeatable operation is only sent once all before it is confirmed, so the mill
  pauses briefly there.
- A journal takes a job without `continues` only as its first run, and after that only a restart of
  its latest run. A `continues` line with no counts stands for counts of 0. A job that the mill
  refuses at the start leaves no run.
- The latest run is the highest number that's followed by `.journal`, and other files in the folder
  are ignored. If that run is damaged, the journal is refused, and an earlier run is never used.
- A reply that can't be read ends the run, and any replies that arrived with it don't count.
- A second SIGTERM or SIGHUP doesn't hurry a feeder that's stopping.
- A torn or damaged last record is ignored. If more of the journal's end is unreadable, or its copy
  of the job is damaged, the journal is refused.
- `plan` never replaces a file, fails for a run that finished, and refuses a verdict that nobody
  asked for. It doesn't copy the old job's comments. Line numbers are those of the job that was fed.
- `status` takes no lock, so it can watch a live run. Each character of its map shows the highest
  cell under it, so a small hole may not show.
- The mill serves one feeder at a time, and asks for no password. It's busy until it has run what
  the last feeder left in its buffer. It forgets its settings between feeders, and keeps its
  workpiece and the tool's position for as long as it runs.
- If the mill can't save its `--piece`, it says so, keeps the workpiece and tries again when it next
  falls idle. A new mill starts from its job's stock, and saves that over the old piece. To carry on
  with a saved piece, give it as the job too: `mill PIECE --piece PIECE`.
- The mill raises an alarm in place of a rapid move that would hit metal, and drops its buffer.
- The feeder and the mill each give up after waiting 30 s for the other. A mill in a long move says
  that it's working every 10 s.
- The mill reaches 2,000 mm from the stock's corner along each axis, and the stock and tools are at
  most 1,000 mm. The table and clamps aren't modeled, apart from the stock's `clearance`.
