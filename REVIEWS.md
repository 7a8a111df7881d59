# Reviews

## 2027-01-07, at 8b7989f

**No bug found.**

### For the owner to decide
Each of these is as README.md or NOTES.md describes it, but could hurt a user.

1. **One `needs-tick` timer turns the shield off until it last fires.** This is the open question in
   NOTES.md. With `--shield`, the ticket's machine misses 0 of 40 updates. Add the last line below,
   and it misses 20 of 40 and says "The shield skipped 0 ticks.", though the timer isn't due in the
   run at all. A pinned timer that repeats with no `until` does that for the whole night. The ticket
   makes no exception, but SPEC.md keeps the tick for tasks and timers. Should the shield skip a
   tick at which no timer has expired?

       machine cores 2 quiet 1 run 30ms tick 1ms tick-cost 4us
       loop every 750us cost 298us within 300us
       hold perf for profiler
       timer watchdog on 1 at 1h cost 1us pinned needs-tick

2. **The shield can cause misses.** Postponed requests wait through skipped ticks, as the ticket
   asks, and then run together. This machine misses 0 of 1,000 without `--shield` and 18 with it,
   and its longest interruption goes from 24 us to 2,040 us. The plan names `flush`, but nothing
   says that it would do better unshielded. Should it, or README.md, warn of that?

       machine cores 2 quiet 1 run 1s tick 1ms tick-cost 4us
       loop every 1ms cost 900us
       hold perf for profiler
       request flush to 1 every 1ms at 500us cost 20us can-wait
       call log every 100ms at 99950us cost 5us

3. **A core that's overloaded for part of the run isn't marked.** In a 10 s run, move two workers of
   `every 10ms until 1s cost 9ms` to core 0. It's asked for 180% for a second, and is shown at 18.4%
   with no OVERLOADED, since load is taken over the whole run.
4. **Placement can still overload a core while another is idle.** With `cores 4 quiet 3`, take
   workers of 70% (`moves-to all`), 60% and 50% (both `moves-to 0-1`). Core 1 gets 110.4% and is
   marked, and core 2 gets none of them.
5. **A misspelled flag can pass for a missing name.** `timer needs_tick on 3 at 1ms cost 1us pinned`
   is accepted as an ordinary timer of that name, so the plan leaves out the ticks that it needs.

### What was tried
- A separate Python model, stepping one nanosecond at a time, against the built program on 20,000
  random machines. Every line of `--timeline --compare` was compared, with and without `--shield`,
  and with times scaled by up to 10^15. None differed, and 2,368 had skipped ticks.
- The 24 given cases, and 3,000 machines with times at the limits, none of which panicked.
- Odd names, times, core lists, line ends, encodings and options. Repeated lines, a file cut short,
  a link, a full disk, and the plan piped back in.
- Size: the ticket's shielded 12-hour night took 1.1 s, or 8.8 s with a 100us tick. 150,000 lines on
  8,192 cores took 2.8 s. `--compare` took 30 s on a night with a moved irq every 20us, which is
  within README.md's rate.
- Two slips planted in a scratch copy, both of which `stet prove` passed. One never starts the loop's
  calls, which hides the misses that they cause. The other zeroes the count of skipped ticks after
  the run's last step. README.md now says that both are only tested.

## 2027-01-07, a second review, at 327830b

**One bug, in reading names.** None was found in the placement or the simulation.

### Bug: a no-break space beside a name hides a flag, with no warning
The space after `watchdog` is U+00A0, which comes with pasted text, or Option-Space on a Mac. On
screen, the line looks right.

    printf '%b\n' 'machine cores 2 quiet 1 run 30ms tick 1ms tick-cost 4us' \
      'loop every 750us cost 298us within 300us' \
      'timer watchdog\0302\0240needs-tick on 1 every 10ms cost 1us pinned' | tmp/main

**The right answer** is to refuse line 3, or to plan it as with a plain space: the tick never stops,
and 20 of 40 updates are missed. README.md says that a name is one printable word, and SPEC.md that
the tick stops only when no timer needs it. The ticket on missing names (3465cdd) calls this same
outcome a fault.

**The program** exits with 0, lists a timer called `watchdog needs-tick`, and says that the tick was
stopped for 100.0000% of the run and that "The loop missed 0 of 40." U+2003, U+202F and U+3000 hide
the flag too. These other third lines are also accepted, where `~` stands for U+00A0:

| Line | Right answer | What it did |
|-|-|-|
| `timer ~needs-tick on 1 every 10ms cost 1us pinned` | Refused, as it has no name (NOTES.md, rule 7) | Stopped the tick for the whole run, and missed 0 of 40 |
| `irq camera~pinned on 1 every 1ms cost 5us moves-to all` | Refused, as it's both pinned and movable | "moved to core 0" |
| `request flush~can-wait to 1 every 1ms cost 5us` | Refused, or postponed with no misses | "stays: it can't wait", and missed 20 of 40 |
| `irq ~ on 1 every 1ms cost 5us pinned` | Refused, as it has no name | Charged 150 us to a cause whose name is blank |

Such a space was refused in `watchdog~on 1` and `pinned~needs-tick`, though the first only gets
"'on' is missing".

### For the owner to decide
1. **The loop's calls pile up while it doesn't have the core.** This machine misses 168 of 1,000
   updates. The worker alone makes it miss 100, and the call alone none. The other 68 come of running
   the calls that came due while the loop was stalled, which a real loop couldn't have made, and
   `send` is blamed. That follows NOTES.md, where all work queues up. Should those calls be dropped,
   as missed updates are?

       machine cores 2 quiet 1 run 1s tick 1ms tick-cost 4us
       loop every 1ms cost 400us
       worker w on 1 at 100ms cost 100ms pinned
       call send every 1ms at 500us cost 400us

2. **`--compare` shows work that's only been put off as a saving.** Here it says that lost time went
   from 24,000 us to 0, and the longest interruption from 24 us to 0. The only hint is 20,000 us under
   Still waiting at the end. With `run 1.1s`, the same plan stalls the loop for 20,420 us at once.
   Should the comparison have a row for the work that's left?

       machine cores 2 quiet 1 run 1s tick 1ms tick-cost 4us
       loop every 1ms cost 900us
       request flush to 1 every 1ms cost 20us can-wait
       call log at 1s cost 5us

### What was tried
- Crowded and wide machines, against a new Python model that goes from event to event: 3,000 with up
  to 1,200 lines and 1,000 cores, many ties, core lists that cross 64 and 128, shuffled fields, and
  fractional times in every unit. No word of `--timeline --compare` differed. 1,592 had missed
  updates, and 259 had skipped ticks.
- Where README.md gives no order, the model followed the code. Ticks that are waiting together
  go by their reasons' bits, so a later `tick for profiler` preempts an unfinished `tick for clock`.
  The total lost time is the same.
- Pipes and FIFOs that stall for 130 s, nonblocking pipes, input from a terminal, and a stop and
  resume, all of which gave the whole plan. Signals in a long run, closed streams, odd file names,
  and names with wide, combining or invisible characters.
- 400,000 lines each of workers, `needs-tick` timers, requests, calls and holds on the quiet core,
  which took under 1 s each. The example over 12 hours took 1 s with `--timeline` and 5.5 s with
  `--compare`. A night of 5,000 irqs a second took 5.9 s from 5 sources, and 12.7 s from 5,000.
