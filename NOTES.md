# Notes

## Open questions
None.

## What must always hold
1. A cut only counts as metal removed if the mill confirmed it, and `broke` hasn't answered for its
   line or an earlier one. That holds for a map, a restart and a restart of that one, and the mill
   gets no restart whose plan trusted a reported cut.
2. A cell is as low as the deepest cut that counts and is found to clear it, whatever their order.
3. An approach makes no rapid move through a cell that may still hold metal, and it ends with the
   tool, offsets, settings and position that the job had there. That's just before the line that
   `plan` prints, or at the `end` of the operation whose place it takes.
4. An unrepeatable operation that was sent is never run again, or left out while it's in doubt,
   without its own verdict from the machinist. That holds even if the latest restart's file is lost
   from the journal, unless that restart has no marker.
5. A restart leaves out no work that's unconfirmed or reported as lost, so the part comes out as if
   nothing had happened.
6. The mill never gets a command that the journal on the disk doesn't know of.
7. Every restart that `plan` saves passes `check`. If it has lost anything from its end, beyond the
   final newline, the mill gets none of it and the journal gains no run.
8. `--from` only moves the entry point back. It has no effect on the journal, on what's in doubt, or
   on the restart's `metal` and `continues` lines.
9. A journal that an older build wrote and could open still opens, with the same status and entry
   point.
10. No mill replaces a piece that it neither loaded nor made. Once it has ended, its saved piece has
    every cut that it confirmed, unless it was killed outright or said that it couldn't save.

## Other rules

### Planning
- Without `--from`, a restart enters at the latest confirmed place where the tool was above the
  stock, or was turning and had at least one tool diameter of confirmed cutting ahead.
- A reported run is planned as if confirmation had stopped just before the reported command, or
  where it really did if that's earlier. That point decides the grid, the backing up and the map in
  `status`, whose counts and settings are the true ones.
- An operation that's under way at that point, or was sent and is about to start, decides the entry.
  Any other that was sent after it stays in its place with `--redo`, and with `--done` gives way to
  an approach. With `--from`, so does each operation in doubt from that line on, even one that
  starts on it.
- An operation that's known to be half done goes to the machinist too, since it can neither be
  repeated nor be entered in the middle.
- `--done` doesn't lower the grid, which still holds whatever the operation's unconfirmed or
  reported cuts would have removed. The job's own later moves are kept as they were written, so the
  operation really has to be finished, by the mill or by hand.
- Operations in doubt that share a name are only known as `NAME@LINE`, and any other only as `NAME`.
- Giving the same name twice is a wrong command line (exit 2), whether or not it's in doubt. After
  that, `plan` reports a missing verdict (exit 4), then one that nobody asked for (exit 1), and then
  a `--from` line that it refuses.
- A cell that a cut only partly covers keeps its height. So beside a wall, or in a slot, the
  approach feeds down from above the wall. It stops its rapid move 1 mm above the highest cell in
  the square around the tool.
- `plan` fails for a run that finished and hasn't been reported. It doesn't copy the old job's
  comments.
- A LINE is written in digits. A report's has to stand for a command that was sent, even if an
  earlier report already stands.

### Feeding
- The start of an unrepeatable operation is only sent once all before it is confirmed, so the mill
  pauses briefly there.
- A `continues` line with no counts stands for counts of 0.
- `feed` takes a restart whose `broke` line is earlier than the one that stands, or that has one
  where the journal has no report. One that knows neither the report nor the latest counts is
  refused for the broken tool.
- Only `check` and `feed` ask for `complete`, and only of the file that they're given. A journal's
  copy of a restart may lack it, and so may what `mill` loads.
- If a restart that was cut short has another mistake, such as half a word or an operation with no
  `end`, that's the one reported. One that ends before its `continues` line is refused for its
  `stock` line, or for having no `home`.
- A job that the mill refuses at the start leaves no run.
- If `feed` saves a restart's run but can't save its marker, it sends nothing and exits with 1. The
  run stays, so the next step is to plan again.
- A reply that can't be read ends the run, and any replies that arrived with it don't count.
- A second SIGTERM or SIGHUP doesn't hurry a feeder that's stopping.
- The feeder and the mill each give up after waiting 30 s for the other. A mill in a long move says
  that it's working every 10 s.

### The journal
- A torn or damaged last record is ignored. If more of the latest run's end is unreadable, or its
  copy of the job is damaged, the journal is refused, and an earlier run is never used in its place.
- Each report that moves the line earlier is a file of its own. If any of the latest run's is
  damaged, or is another run's, the journal is refused. Those of earlier runs aren't read.
- The latest run is the highest number in a name such as `2.journal` or `fed-2-ID`. Apart from its
  reports, other files in the folder are ignored.
- `status` takes no lock, so it can watch a live run. Each character of its map shows the highest
  cell under it, so a small hole may not show.

### The simulated mill
- It serves one feeder at a time, and asks for no password. It's busy until it has run what the last
  feeder left in its buffer. It forgets its settings between feeders, and keeps its workpiece and
  the tool's position for as long as it runs.
- It raises an alarm in place of a rapid move that would hit metal, and drops its buffer. It only
  looks at the middle of each cell's metal, so it may miss a crash that falls between those points,
  as a whole tool can if it's under 1.5 cells wide. The approach doesn't rely on this.
- If it can't save its `--piece` as it falls idle, it says so, keeps the workpiece and tries again
  the next time. That includes a file that another mill or a person has made or changed since it
  started, which it can't save until that file is moved away.
- It saves its `--piece` at a signal even if nothing was cut, and no further signal hurries that.
  The piece may have the whole of the move that was under way, which isn't confirmed.
- If it can't print a command that it has run, it logs the command instead, and carries on.
- It reaches 2,000 mm from the stock's corner along each axis, and the stock and tools are at most
  1,000 mm. The table and clamps aren't modeled, apart from the stock's `clearance`.
