# Reviews

## 2027-01-07, at 8b7989f

**No bug found.**

### For the owner to decide
Each of these is as README.md or NOTES.md describes it, but could hurt a user.

1. **One `needs-tick` timer turns the shield off until it last fires.** This is the open question in
   NOTES.md. With `--shield`, the ticket's machine misses 0 of 40 updates. Add the last line below,
   and it misses 20 of 40 and says "The shield skipped 0 ticks.", though the timer isn't due in the
   run at all. A pinned timer that repeats with no `until` does that for the whole night. The ticket
   makes no exception, but SPEC.md keeps the tick for tasks and timers. Should the shield skip a
   tick at which no timer has expired?

       machine cores 2 quiet 1 run 30ms tick 1ms tick-cost 4us
       loop every 750us cost 298us within 300us
       hold perf for profiler
       timer watchdog on 1 at 1h cost 1us pinned needs-tick

2. **The shield can cause misses.** Postponed requests wait through skipped ticks, as the ticket
   asks, and then run together. This machine misses 0 of 1,000 without `--shield` and 18 with it,
   and its longest interruption goes from 24 us to 2,040 us. The plan names `flush`, but nothing
   says that it would do better unshielded. Should it, or README.md, warn of that?

       machine cores 2 quiet 1 run 1s tick 1ms tick-cost 4us
       loop every 1ms cost 900us
       hold perf for profiler
       request flush to 1 every 1ms at 500us cost 20us can-wait
       call log every 100ms at 99950us cost 5us

3. **A core that's overloaded for part of the run isn't marked.** In a 10 s run, move two workers of
   `every 10ms until 1s cost 9ms` to core 0. It's asked for 180% for a second, and is shown at 18.4%
   with no OVERLOADED, since load is taken over the whole run.
4. **Placement can still overload a core while another is idle.** With `cores 4 quiet 3`, take
   workers of 70% (`moves-to all`), 60% and 50% (both `moves-to 0-1`). Core 1 gets 110.4% and is
   marked, and core 2 gets none of them.
5. **A misspelled flag can pass for a missing name.** `timer needs_tick on 3 at 1ms cost 1us pinned`
   is accepted as an ordinary timer of that name, so the plan leaves out the ticks that it needs.

### What was tried
- A separate Python model, stepping one nanosecond at a time, against the built program on 20,000
  random machines. Every line of `--timeline --compare` was compared, with and without `--shield`,
  and with times scaled by up to 10^15. None differed, and 2,368 had skipped ticks.
- The 24 given cases, and 3,000 machines with times at the limits, none of which panicked.
- Odd names, times, core lists, line ends, encodings and options. Repeated lines, a file cut short,
  a link, a full disk, and the plan piped back in.
- Size: the ticket's shielded 12-hour night took 1.1 s, or 8.8 s with a 100us tick. 150,000 lines on
  8,192 cores took 2.8 s. `--compare` took 30 s on a night with a moved irq every 20us, which is
  within README.md's rate.
- Two slips planted in a scratch copy, both of which `stet prove` passed. One never starts the loop's
  calls, which hides the misses that they cause. The other zeroes the count of skipped ticks after
  the run's last step. README.md now says that both are only tested.
