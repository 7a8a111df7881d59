# Notes

## Open questions
None.

## Rules that must always hold
1. My pinned work is never moved. Everything else that can leave the quiet core does, for a core
   that I allowed, and nothing is moved onto the quiet core.
2. No work chooses its core until all the work that has only one core to go to is counted in that
   core's load.
3. The load that's added to the other cores is exactly the work that left the quiet core.
4. The tick is stopped only while no task or timer needs it, and it's stopped whenever nothing does.
5. A tick is only skipped with `--shield`, and only if it comes due in an update's window and isn't
   held for `task` or `timer`, even by a `hold` line. The number of skipped ticks that I'm told is
   exactly those that were held and came due, but were skipped.
6. A request is postponed only if I said that it can wait. It's never dropped, and it finishes
   before the quiet core runs any other kernel code.
7. A call is dropped exactly when it comes due while its own line's last run is waiting or
   unfinished, with a plan or without. It then costs nothing, and isn't listed as waiting.
8. The disturbances that are listed add up to exactly the time that my loop lost.
9. A counted update is missed exactly when it has less than its cost in free time in its window,
   from due time to deadline. The times listed under Missed updates add up to exactly the time that
   wasn't free in the missed updates' windows.
10. The comparison's waiting time is exactly the work that each run left: the total of all that
    Still waiting at the end would list for that run.
11. If I leave out a line's name, the description is refused, whatever the kind of line and the order
    of its fields.
12. Outside comments, U+00A0, U+1680, U+2000 through U+200B, U+202F, U+205F, U+2060, U+3000 and
    U+FEFF are always refused, apart from the one byte order mark that may open a file.

## Other rules
- A machine has from 2 to 8,192 cores: one to do the housekeeping, up to the most that Linux allows.
- Lines end with LF or CR LF. Any other break within a line is refused, even in a comment.
- A time is a whole number of nanoseconds, up to 1,000,000,000 s. A finer one is refused, not rounded.
- A cost can't be zero, or longer than its period, since no core could keep up with that.
- On any line, `until` has to be later than `at`.
- Of a line's mistakes, the first in this order is reported: a wrong line break, bytes that aren't
  UTF-8, a blank character, a missing name (with the word that stood in its place), the leftmost
  word that's no field or flag of that kind of line or is given twice, and then a field that's
  missing, has no value or has a wrong one.
- With `--shield`, a mistake in the description is reported ahead of a missing `loop` line.
- Work has one core to go to if its `moves-to` has just one besides the quiet core, however often
  that one is listed. Having two choices gives no lead over having three.
- Work moves even to a core that has no room. An overloaded core doesn't make the exit code an error.
- The Placement rows are in the order of the description, with requests last.
- The other cores aren't simulated. A core's load is the whole cost of all that comes due on it
  during the run, with a tick that never stops. Sending a request costs nothing.
- Nothing comes due at `until` itself, or at the instant that the run ends.
- A `needs-tick` timer that expires after the run's last tick never fires, and is listed as waiting.
- A request that can wait counts as postponed if it arrives at the very instant of a kernel entry.
- The postponed requests that the loop's own call sets off are lost time.
- An update whose deadline is the very end of the run is counted. One whose deadline is later isn't,
  even if it had already finished. If none is counted, the loop "missed 0 of 0".
- Without the plan, a `needs-tick` timer still waits for a tick, and calls still aren't lost time.
- The shield skips a tick even if the core is already in the kernel for something else.
- The last update's window is shielded up to its deadline, even if that's after the loop's `until`.
- Times are printed exactly. Percentages are rounded, so they may not add up in the last place.
