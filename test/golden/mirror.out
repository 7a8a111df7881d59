Placement
  name       kind     decision
  encoder    irq      stays: it's pinned
  network    irq      moved to core 1
  watchdog   timer    moved to core 0
  warm-up    timer    stays: it's pinned
  writeback  worker   moved to core 2
  vmstat     worker   stays: it's pinned
  tlb-flush  request  postponed to the next kernel entry, and merged
  barrier    request  stays: it can't wait

Disturbances
  cause              kind               runs  lost (us)
  vmstat             worker                2  3,000.000
  tlb-flush          postponed request   613  1,839.000
  encoder            irq                 500  1,000.000
  tick for profiler  tick                100    400.000
  tick for timer     tick                 51    204.000
  tick for task      tick                  4     16.000
  warm-up            timer                 1      3.000
  barrier            request               1      1.000
  total                                       6,463.000
  The loop ran for 9,993,537.000 us and lost 0.0646% of the run.
  It was interrupted 744 times, for at most 1,511.000 us.

Missed updates
  cause          kind               updates  took (us)
  vmstat         worker                   6  2,378.000
  tick for task  tick                     4     16.000
  tlb-flush      postponed request        2      6.000
  total                                      2,400.000
  The loop missed 6 of 20,000, at most 3 in a row. The first was due at 2,500,000.000 us.
  The slowest that was on time took 224.000 us.

Reasons to keep ticking
  name     reason      held (us)
  warm-up  timer      50,000.000
  vmstat   task        3,022.000
  perf     profiler  100,000.000
  The tick was stopped for 9,846,978.000 us, or 98.4698% of the run.

Still waiting at the end
  name       kind               left (us)
  tlb-flush  postponed request      3.000

Load on the other cores
  core   added (us)   before    added    after
     0       36.000  0.7429%  0.0004%  0.7432%
     1  240,000.000  0.4429%  2.4000%  2.8429%
     2  160,000.000  0.4429%  1.6000%  2.0429%
