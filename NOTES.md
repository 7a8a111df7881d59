# Notes

## Open questions
None.

## Rules that must always hold
1. My pinned work is never moved, and other work only goes to a core that I allowed.
2. Everything that can leave the quiet core does, and nothing is moved onto it.
3. The tick is stopped only while no task or timer needs it, and it's stopped whenever nothing does.
   The shield never skips a tick that's held for `task` or `timer`, even by a `hold` line.
4. A request is postponed only if I said that it can wait. It's never dropped, and it finishes
   before the quiet core runs any other kernel code.
5. The disturbances that are listed add up to exactly the time that my loop lost.
6. The load that's added to the other cores is exactly the work that left the quiet core.
7. If I leave out a line's name, the description is refused, whatever the kind of line and the order
   of its fields.
8. No work chooses its core until all the work that has only one core to go to is counted in that
   core's load.
9. A counted update is missed exactly when it has less than its cost in free time between coming due
   and its deadline.
10. The times listed under Missed updates add up to exactly the time that wasn't free within those
    updates' windows, from due time to deadline.
11. `--compare` changes nothing in the other sections. Nor does a `loop` line, without `--shield`.
12. A tick that comes due outside every update's window is never skipped.
13. The number of skipped ticks that I'm told is exactly those that were held and came due, but were
    skipped.
14. Without `--shield`, no tick is skipped, and the plan doesn't mention the shield.
15. Outside comments, U+00A0, U+1680, U+2000 through U+200B, U+202F, U+205F, U+2060, U+3000 and
    U+FEFF are always refused, apart from the one byte order mark that may open a file.
16. The comparison's waiting time is exactly the work that each run left: the total of all that
    Still waiting at the end would list for that run.
17. A call is dropped exactly when it comes due while its own line's last run is waiting or
    unfinished, with a plan or without. It then costs nothing, and isn't listed as waiting.

## Other rules
- A machine has from 2 to 8,192 cores: one to do the housekeeping, up to the most that Linux allows.
- Lines end with LF or CR LF. Any other break within a line is refused, even in a comment.
- A blank character is reported ahead of any mistake in that line's words, but after a wrong line
  break or bytes that aren't UTF-8.
- A missing name is reported ahead of any mistake in that line's fields, with the word that stood
  in its place.
- The leftmost word that stands where a field should begin, but is no field or flag of that kind of
  line, is reported ahead of any field that's missing, has no value or has a wrong one. Only a field
  that's given twice before it comes first.
- A time is a whole number of nanoseconds, up to 1,000,000,000 s. A finer one is refused, not rounded.
- A cost can't be zero, or longer than its period, since no core could keep up with that.
- Nothing comes due at `until` itself, or at the instant that the run ends.
- Work that comes due again before it's done queues up, apart from calls and merged requests.
- Postponed requests that don't merge pile up and run together, which can make the longest
  interruption longer. Those that are left at the end are listed as waiting, and aren't lost time.
- A `needs-tick` timer that expires after the run's last tick never fires, and is listed as waiting.
- A request that can wait counts as postponed if it arrives at the very instant of a kernel entry.
- An interruption lasts until the loop gets the core back, so one can have several causes.
- All kernel code, other than requests, depends on every postponed request.
- The loop's own calls aren't lost time. The postponed requests that they set off are.
- Work has one core to go to if its `moves-to` has just one besides the quiet core, however often
  that one is listed. Having two choices gives no lead over having three.
- Work moves even to a core that has no room, and that core is marked overloaded.
- The Placement rows are in the order of the description, with requests last, whichever work was
  placed first.
- Ties in placement go to the work that was described first, and to the lowest core.
- The other cores aren't simulated. A core's load is the whole cost of all that comes due on it
  during the run, with a tick that never stops. Sending a request costs nothing.
- A core is marked overloaded if its load is longer than the run. The exit code is still 0.
- The `loop` line has no name, like the `machine` line, so `loop` and `within` are still good names.
- The loop's `until` has to be later than its `at`, as for other work.
- An update whose deadline is the very end of the run is counted. One whose deadline is later isn't,
  even if it had already finished. If none is counted, the loop "missed 0 of 0".
- A missed update's causes are all that had the core in its window, even once it was sure to miss.
- Without the plan, a `needs-tick` timer still waits for a tick, and calls still aren't lost time.
- The shield skips a tick even if the core is already in the kernel for something else.
- The last update's window is shielded up to its deadline, even if that's after the loop's `until`.
- A tick that the shield has to let through is listed under all its reasons, as in `task+profiler`.
- With `--shield`, a mistake in the description is reported ahead of a missing `loop` line.
- Times are printed exactly. Percentages are rounded, so they may not add up in the last place.
