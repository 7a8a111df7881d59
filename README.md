# Quiet Core Planner

`quiet-core` is for astronomers whose mirror-control loop suffers from even brief interruptions. The
loop has one processor core to itself, which is called the *quiet core*. But the kernel still takes
that core for housekeeping: interrupts, timers, background workers and requests from other cores. It
also takes it for the *tick*, a periodic interrupt that it uses to share a core among tasks, fire
timers and keep time.

You describe that work, and the program makes a plan. It moves what can move to other cores,
postpones the requests that can wait, and stops the tick whenever nothing needs it. It then
simulates the plan to the nanosecond, and names the cause of each interruption that's left. It
changes nothing on a real machine.

## Making a plan

This machine has two cores, and core 1 is the quiet one. The network's interrupt can move, the
encoder's can't, the flush can wait, and a profiler needs the tick for the first 10 ms. To build the
program and plan one second of that, run this from the project's folder:

    stet build -o tmp/quiet-core
    tmp/quiet-core <<END
    machine cores 2 quiet 1 run 1s tick 1ms tick-cost 4us
    irq network on 1 every 250us cost 6us moves-to 0
    irq encoder on 1 every 20ms at 3ms cost 2us pinned
    request flush to 1 every 100ms cost 3us can-wait
    hold perf for profiler until 10ms
    END

It prints this plan:

    Placement
      name     kind     decision
      network  irq      moved to core 0
      encoder  irq      stays: it's pinned
      flush    request  postponed to the next kernel entry

    Disturbances
      cause              kind               runs  lost (us)
      encoder            irq                  50    100.000
      tick for profiler  tick                 10     40.000
      flush              postponed request    10     30.000
      total                                         170.000
      The loop ran for 999,830.000 us and lost 0.0170% of the run.
      It was interrupted 59 times, for at most 7.000 us.

    Reasons to keep ticking
      name  reason     held (us)
      perf  profiler  10,000.000
      The tick was stopped for 990,000.000 us, or 99.0000% of the run.

    Still waiting at the end
      none

    Load on the other cores
      core  added (us)   before    added    after
         0  24,000.000  0.4000%  2.4000%  2.8000%

- **Placement** says what became of the work that began on the quiet core, or is sent to it.
- **Disturbances** lists the time that the loop still lost, by cause. An interruption lasts until
  the loop gets the core back, so one can have several causes.
- **Reasons to keep ticking** says what held the tick, or kept it running, and for how long.
- **Still waiting at the end** lists the work that was postponed or unfinished when the run ended.
- **Load on the other cores** says how busy each of them is before the plan and after it. A core
  whose work would take longer than the run is marked OVERLOADED. **The load is an average over the
  run,** so a burst of 180% for 1 s in a run of 10 s shows as 18.4%, counting the tick's 0.4%, and
  isn't marked.

You can also name a file, as in `tmp/quiet-core examples/mirror.txt`, which prints
[a larger plan](test/golden/mirror.out). There are three options:

- `--timeline`, or `-t`, also lists every interruption with its causes, which can take many lines.
- `--shield`, or `-s`, [keeps ticks out of the loop's updates](#shielding-the-updates-from-the-tick).
- `--compare`, or `-c`, also says [what the plan changed](#what-the-plan-changed).

The program exits with 1 for a mistake in the description, with 2 for a bad option or a file that
can't be read, and with 3 if output was lost. It simulates about 40 million events a second, so a
12-hour night with 5,000 events a second takes about 6 s. A loop at 2,000 updates a second adds a
few seconds to that.

## Describing a machine

The `machine` line comes first. It gives the number of cores, the quiet one, the length of the run,
and the tick's period and cost. There may be one `loop` line, which says when the loop's updates are
due, so that the plan can count [those that are missed](#missed-updates). Each other line describes
one thing, under a name of its own. Fields come in any order, and `#` starts a comment.
[examples/mirror.txt](examples/mirror.txt) has every kind of line.

    machine cores COUNT quiet CORE run TIME tick TIME tick-cost TIME
    loop    every TIME [at TIME] [until TIME] cost TIME [within TIME]
    irq     NAME on CORE   WHEN cost TIME  PLACE
    timer   NAME on CORE   WHEN cost TIME  PLACE [needs-tick]
    worker  NAME on CORE   WHEN cost TIME  PLACE
    request NAME to CORES  WHEN cost TIME  [can-wait [merges]]
    call    NAME           WHEN cost TIME
    hold    NAME for REASON [at TIME] [until TIME]

| Word | Meaning |
|-|-|
| NAME | Any printable word but `on`, `to`, `for`, `every`, `at`, `until`, `cost`, `moves-to`, `pinned`, `needs-tick`, `can-wait` and `merges`, so that a line whose name was left out is refused |
| TIME | A number and one of `ns`, `us`, `ms`, `s`, `min` and `h`, such as `1.5ms` |
| CORES | `all`, or a list such as `0-2,5`. Cores are numbered from 0 |
| WHEN | `at TIME` for once, or `every TIME [at TIME] [until TIME]`, which starts at 0 if there's no `at` |
| PLACE | `pinned`, or `moves-to CORES` |
| `cost` | The time that one run takes, including the way into the kernel and out. For the loop, it's the free time that one update needs, and is at most `within` |
| `within` | How long after an update is due its deadline comes. It's at most `every`, which is the default |
| `needs-tick` | The timer has no interrupt of its own, and fires on the first tick at or after it expires |
| `can-wait` | The request can be postponed. With `merges`, one run stands for all the repeats that waited |
| `call` | A system call that the loop makes. It enters the kernel, but isn't lost time |
| `hold` | Something else that needs the quiet core's tick. REASON is `task`, `timer`, `profiler` or `clock` |

**A misspelled flag on a line with no name is read as the name.** So
`timer needs_tick on 3 at 1ms cost 1us pinned` is an ordinary timer that's called `needs_tick`, and
the plan doesn't keep the tick for it.

Plain spaces and tabs separate the words. Pasted text can have a no-break space or the like, which
would join a flag to a name. So outside comments, U+00A0, U+1680, U+2000 through U+200B, U+202F,
U+205F, U+2060, U+3000 and U+FEFF are refused, with the line's number and the first one's code. A
file may still open with a byte order mark. **Other characters that look blank can still be part of
a name,** such as U+200C, U+2800 and U+3164, and can hide the flag after it.

## How the plan is made

- **Placement.** Work that has only one core to go to leaves the quiet core first. The rest follows
  heaviest first, each for the least loaded core that it's allowed on. Work on the other cores stays
  there. It doesn't search for a better plan, so a core can still be overloaded where another plan
  would avoid it. To steer that, narrow `moves-to`.
- **The tick.** Each reason is a bit in one mask. A worker sets `task` from when it wakes until it's
  done. A `needs-tick` timer sets `timer` from the start of the run until it last fires. The tick
  runs at each multiple of its period at which the mask isn't empty, unless `--shield` skips it. It's
  listed under all its reasons, as in `tick for task+profiler`.
- **Requests.** One that can wait is postponed if the quiet core is outside the kernel, and
  otherwise runs at once. Any kernel entry runs the postponed ones first.
- **Calls.** The loop can't make a call again while it's stuck in the last one. So a call that comes
  due while the same line's last run is waiting or unfinished is dropped. It costs nothing, isn't
  made up later, and isn't listed as waiting. One that comes due just as the last finishes still
  runs, later ones keep their beat, and "before" follows the same rule. Other work queues up.
- **Priority.** The order is postponed requests, requests, the tick, irqs, timers, workers, calls
  and the loop. Within each kind but the tick, it's the order of the description. Each preempts
  those after it.
- **Ticks that are waiting together** run in an order that's set by their reasons, and not in the
  order that they came due. Count 1 for `task`, 2 for `timer`, 4 for `profiler` and 8 for `clock`,
  and the tick with the lowest sum goes first. So the order begins `task`, `timer`, `task+timer`,
  `profiler`, and ends with all four. A later tick for `profiler` even preempts an unfinished one
  for `clock`.

## Missed updates

If you describe the loop's updates with a `loop` line, one more section follows Disturbances, and
the others don't change. For examples/mirror.txt, it's this:

    Missed updates
      cause          kind               updates  took (us)
      vmstat         worker                   6  2,378.000
      tick for task  tick                     4     16.000
      tlb-flush      postponed request        2      6.000
      total                                      2,400.000
      The loop missed 6 of 20,000, at most 3 in a row. The first was due at 2,500,000.000 us.
      The slowest that was on time took 224.000 us.

Each update needs `cost` of free time in its window, from when it's due until its deadline. Time is
free when the quiet core is outside the kernel, so the loop's own calls delay an update, though they
aren't lost time. An update that finishes exactly at its deadline is on time. One that's unfinished
then is missed and abandoned, and never delays the next. One whose deadline is after the end of the
run isn't counted. Updates don't enter the kernel or need the tick, and a miss doesn't change the
exit code.

Each cause that had the core in a missed update's window gets a row, with how many missed updates it
took time from, and how much in all. The most time comes first, and ties go by priority. The slowest
is measured from due to finished, and is left out if no update was on time.

## Shielding the updates from the tick

With `--shield`, or `-s`, the plan skips the ticks that come due in an update's window. You lose a
profiler sample, or let the clock catch up later, and keep the correction. It needs a `loop` line,
and is a bad option without one. This machine misses half of its updates, but none with the shield:

    machine cores 2 quiet 1 run 30ms tick 1ms tick-cost 4us
    loop every 750us cost 298us within 300us
    hold perf for profiler

The plan says how many ticks were held and came due, but were skipped:

    Reasons to keep ticking
      name  reason     held (us)
      perf  profiler  30,000.000
      The tick was stopped for 0.000 us, or 0.0000% of the run.
      The shield skipped 20 ticks.

- **A tick that a task or a timer needs is never skipped,** so it can still make an update miss.
  That's any tick while a worker has unfinished work, a `needs-tick` timer has yet to fire, or a
  `hold` for `task` or `timer` is in force. To be rid of those, let the worker or the timer move.
- A window starts at the instant that the update is due, and ends just before its deadline, whether
  or not the update has finished or is counted. A tick that came due earlier still runs, even into
  the window.
- A skipped tick costs nothing, and isn't made up later. It doesn't enter the kernel, so postponed
  requests go on waiting. Later ticks keep their beat.
- A skipped tick was still held, so it adds nothing to the time that the tick was stopped.

The timeline, Disturbances, Missed updates and the comparison's "after" describe the shielded run.
"Before" has no shield. Placement and the other cores' loads don't change.

**The shield can also cause misses, so try your machine both with `--shield` and without it.** Each
tick runs the postponed requests while they're still few. When the ticks are skipped, those requests
pile up, and the next kernel entry runs them all at once. This machine misses no updates without the
shield, but 18 with it, and its longest interruption goes from 24 us to 2,040 us:

    machine cores 2 quiet 1 run 1s tick 1ms tick-cost 4us
    loop every 1ms cost 900us
    hold perf for profiler
    request flush to 1 every 1ms at 500us cost 20us can-wait
    call log every 100ms at 99950us cost 5us

`--compare` doesn't replace the second try, since "before" has no plan at all.

## What the plan changed

`--compare`, or `-c`, adds a last section, and changes no other. For examples/mirror.txt, it's this:

    What the plan changed
      measure                  before      after
      lost (us)           448,327.000  6,463.000
      interruptions            39,343        744
      longest (us)          9,785.000  1,511.000
      still waiting (us)        0.000      3.000
      missed updates              346          6
      missed in a row              20          3

"Before" is a second run of the same description with no plan: nothing moves, no request is
postponed or merged, and the tick runs at every multiple of its period. That run has every tick and
all the work that was moved, so it can take much longer to simulate. "After" is the run that the
other sections and the timeline describe. It can be worse, as when postponed requests pile up and
run together. Work that was only put off isn't lost time yet, but can stall the loop at its next
call, so read `lost` together with `still waiting`. That's the total of all that Still waiting at
the end would list for each run. The last two rows need a `loop` line.

## What's proved, and what's tested

These rules are proved for every machine, in any run that finishes. The proofs cover making the plan
and simulating it, but not reading your description or printing the result.

- **Placement.** Pinned work never moves. Other work only moves off the quiet core, to a core that
  it's allowed on, and only what has nowhere to go is left. Work that has a choice takes the least
  loaded core that it's allowed on, or the lowest-numbered in a tie. It chooses after all the work
  that has no choice, heaviest first, and then in the order of the description.
- **The tick.** A tick comes due at each multiple of its period. It's queued if a worker has
  unfinished work, a `needs-tick` timer has yet to fire or a `hold` is in force, unless the shield
  skips it. There are no other ticks.
- **The shield.** A tick is skipped exactly when the shield is on, the tick comes due in an update's
  window, and only the profiler, the clock or both hold it. So none is skipped outside a window,
  without the shield, or while a task or a timer needs it. As the run goes on, each skipped tick is
  counted once, and nothing else is.
- **Requests.** A request is postponed exactly when it's marked `can-wait` and arrives while the
  quiet core is outside the kernel. None is dropped: each is either lost time or still waiting at
  the end, except that with `merges` a repeat can join one that's waiting and hasn't begun. No other
  kernel code runs, not even the loop's calls, until every request that's been sent is done.
- **Calls.** The run stops at each instant that a call comes due. The call is dropped exactly when
  its own last run is waiting or unfinished, and otherwise enters the kernel for its whole cost. So
  no call ever has more than one run waiting.
- **Lost time.** The listed disturbances and the loop's own time add up to exactly the run. For each
  irq, timer and worker on the quiet core, its lost time plus what's still waiting is exactly the
  work that came due. Nothing is simulated that wasn't described, and the loop's calls are never
  lost time. The loop gets no time while work is waiting, other than postponed requests, timers that
  wait for a tick, and its own calls.
- **Missed updates.** The number counted is exactly the updates whose deadline is within the run.
  The number missed is exactly those of them that had less than their cost in free time. The listed
  times add up to exactly the time that wasn't free in the missed updates' windows. So a miss always
  has a cause, and the total is never more than the core's time in the kernel.
- **Still waiting.** The comparison's waiting time is exactly the total of the work that each run
  left. For "after", that's the same run that Still waiting at the end lists.
- **Added load.** Each other core gains exactly the cost of the work that was moved to it, and those
  gains add up to the work that left the quiet core. Its load afterward is its ticks, its irqs,
  timers and workers, and the requests that are sent to it.

These are only tested:

- **The calls' totals.** Making or dropping a call, and then running it, are each proved for one
  step of the run. That a call's time in the finished plan comes of just those steps is only tested.
  So if you have a `call` line, the missed updates and the lost time rest on these tests too.
- **The tick's totals.** The rules for the tick and the shield are proved for each step of the run.
  That the plan's final counts of ticks and skipped ticks are those steps' totals is only tested. So
  are the reasons that a tick is listed under, how long it was stopped, and how long each thing held
  it.
- **Interruptions.** Their number and length are only tested. So are the timeline, and the order
  within a kind of work, including that of ticks that are waiting together.
- **The rest of Missed updates.** Tests cover how the total is split among the causes, the rows'
  order and counts, the misses in a row, the first miss and the slowest update.
- **The rest of What the plan changed.** Tests show that "before" has no plan and no shield, and that
  each number is printed in its own row and column.
- **Reading and printing.** Tests cover the refusal of blank characters and stray words, that
  `--shield` turns the shield on, and the `runs` column, the percentages and the OVERLOADED mark.
- **What stays the same.** Tests show that `--timeline` and `--compare` change no other section, and
  nor does a `loop` line without the shield.
- **Finishing.** That a run finishes is tried on runs of up to 10^9 s.

The tests compare the simulation with a separate model that steps one nanosecond at a time, on 2,000
random machines without the shield, 2,000 with it and 1,000 that are busy with calls. They compare
the printed rows with the model on at least 500, and placement with a plain version of its rule.
Random machines are also written down and read back. Ranges and overflow are checked at run time
where they aren't proved.

The claims' words are defined in [src/placement_rules.stet](src/placement_rules.stet),
[src/simulation_rules.stet](src/simulation_rules.stet), [src/shield.stet](src/shield.stet),
[src/update_rules.stet](src/update_rules.stet), [src/promises.stet](src/promises.stet) and
[src/main_rules.stet](src/main_rules.stet). The tests of the whole command are in
[src/main.tests](src/main.tests) and [src/command/](src/command), which has a file for each subject.
To check it all, run `stet prove --thorough`, and then `stet test --thorough --scripts`.
