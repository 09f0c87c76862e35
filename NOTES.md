# Notes

## Open questions
The spec is a short brief. These were decided without an answer from the owner.
- **Does the machinist's word count as metal removed?** No. If the machinist says that an
  unrepeatable operation is done, the restart leaves it out, but the grid still holds whatever its
  unconfirmed cuts would have removed. The job's own later moves are kept as they were written, so
  "done" has to mean that the operation really is finished, by the mill or by hand.
- **What is a suitable entry point?** The latest confirmed place where the tool was above the
  stock, or where it was turning and had at least one tool diameter of confirmed cutting ahead.
- **What about an unrepeatable operation that's known to be half done?** It goes to the machinist
  too, since it can neither be repeated nor be entered in the middle.

## What must always hold
1. A command that was sent but not confirmed never counts as metal removed.
2. The approach never makes a rapid move through a cell that may still hold metal.
3. An unrepeatable operation that may have started is never run again, or skipped, unless the
   machinist says so.
4. The mill never gets a command that the journal on the disk doesn't know of.
5. The job continues with the tool, offsets, settings and position that it had at the entry point.
6. A restart leaves out no unconfirmed work, so the part comes out as if nothing had happened.
