# A four-core machine whose last core runs a mirror-control loop.
machine cores 4 quiet 3 run 10s tick 1ms tick-cost 4us
loop every 500us cost 200us within 400us

irq     encoder    on 3  every 20ms at 3ms   cost 2us    pinned
irq     network    on 3  every 250us         cost 6us    moves-to all
irq     disk       on 0  every 5ms           cost 15us   pinned
timer   watchdog   on 3  every 4s            cost 12us   moves-to 0-1
timer   warm-up    on 3  at 50ms             cost 3us    pinned needs-tick
worker  writeback  on 3  every 500ms         cost 8ms    moves-to all
worker  vmstat     on 3  every 5s at 2.5s    cost 1.5ms  pinned

request tlb-flush  to all  every 7ms         cost 3us    can-wait merges
request barrier    to 2-3  at 6.0001s        cost 1us

call    telemetry  every 100ms at 10ms       cost 20us
hold    perf       for profiler at 8s until 8.1s
