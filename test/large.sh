#!/bin/sh
# Runs the built program, $PROGRAM, on a long run, the widest machine and the largest times.
set -eu

# Checks for a line in the file out, whatever its spacing.
expect_line() {
  tr -s ' ' < out | grep -qxF -- " $1" || { echo "expected '$1', but got: $(tail -40 out)"; exit 1; }
}

# A whole night, with 65 million interruptions.
"$PROGRAM" > out <<END
machine cores 4 quiet 3 run 12h tick 1ms tick-cost 4us
irq encoder on 3 every 2ms at 500us cost 2us pinned
hold perf for profiler
END
expect_line 'total 216,000,000.000'
expect_line 'It was interrupted 64,800,000 times, for at most 4.000 us.'

# Ten interrupts for each of the other cores, which share them evenly.
{
  echo 'machine cores 8192 quiet 8191 run 1s tick 1ms tick-cost 4us'
  seq 81910 | sed 's/.*/irq irq& on 8191 every 10ms cost 1us moves-to all/'
} | "$PROGRAM" > out
test "$(grep -c ' 1,000.000  0.4000%  0.1000%  0.5000%$' out)" = 8191

# Each even core has work that can only go there, and the heavier work fills in around it.
{
  echo 'machine cores 8192 quiet 8191 run 1s tick 1ms tick-cost 4us'
  seq 4095 | sed 's/.*/worker free& on 8191 every 10ms cost 6ms moves-to all/'
  seq 0 2 8190 | sed 's/.*/worker bound& on 8191 every 10ms cost 5ms moves-to &,8191/'
} | "$PROGRAM" > out
test "$(grep -c '[02468]  500,000.000  0.4000%  50.0000%  50.4000%$' out)" = 4096
test "$(grep -c '[13579]  600,000.000  0.4000%  60.0000%  60.4000%$' out)" = 4095

# Each piece of work takes almost the longest time, and the load doesn't fit in 64 bits.
huge='every 999999999s cost 999999999s'
{
  echo 'machine cores 2 quiet 1 run 1000000000s tick 999999999s tick-cost 999999999s'
  seq 12 | sed "s/.*/worker worker& on 1 $huge moves-to all/"
  echo "timer late on 1 at 999999998s $huge pinned needs-tick"
  echo "request flush to all $huge can-wait"
} | "$PROGRAM" --timeline > out
expect_line 'total 1,000,000,000,000,000.000'
expect_line '0 23,999,999,976,000,000.000 400.0000% 2400.0000% 2800.0000% OVERLOADED'

# The work that's left doesn't fit in 64 bits either, with a plan or not.
{
  echo 'machine cores 2 quiet 1 run 1000000000s tick 1000000000s tick-cost 1ns'
  seq 12 | sed "s/.*/request flush& to 1 $huge can-wait/"
} | "$PROGRAM" --compare > out
expect_line 'still waiting (us) 22,999,999,976,000,000.001 23,999,999,976,000,000.000'

# A whole night at 2,000 updates a second. The tick makes every other one miss, with a plan or not.
"$PROGRAM" --compare > out <<END
machine cores 4 quiet 3 run 12h tick 1ms tick-cost 4us
loop every 500us cost 397us within 400us
hold perf for profiler
END
expect_line 'tick for profiler tick 43,200,000 172,800,000.000'
expect_line 'The loop missed 43,200,000 of 86,400,000, at most 1 in a row. The first was due at 0.000 us.'
expect_line 'missed updates 43,200,000 43,200,000'

# One update with 100,000 causes, and then a million that have one each.
{
  echo 'machine cores 2 quiet 1 run 1000001s tick 1s tick-cost 4us'
  echo 'loop every 1s cost 1s'
  echo 'call log every 1s at 1s cost 1us'
  seq 100000 | sed 's/.*/irq irq& on 1 at &us cost 1ns pinned/'
} | "$PROGRAM" > out
expect_line 'log call 1,000,000 1,000,000.000'
expect_line 'total 1,000,100.000'

# An update in every nanosecond of the longest run.
"$PROGRAM" --compare > out <<END
machine cores 2 quiet 1 run 1000000000s tick 1000000000s tick-cost 1000000000s
loop every 1ns cost 1ns
END
expect_line 'The loop missed 0 of 1,000,000,000,000,000,000.'
expect_line 'missed in a row 1,000,000,000,000,000,000 0'

# A whole night under the shield, which skips two ticks in three.
"$PROGRAM" --shield --compare > out <<END
machine cores 4 quiet 3 run 12h tick 1ms tick-cost 4us
loop every 750us cost 298us within 300us
hold perf for profiler
END
expect_line 'tick for profiler tick 14,400,000 57,600,000.000'
expect_line 'The shield skipped 28,800,000 ticks.'
expect_line 'missed updates 28,800,000 0'

# The shield on the longest run, where the last window ends long after the run does.
"$PROGRAM" --shield > out <<END
machine cores 2 quiet 1 run 1000000000s tick 999999999s tick-cost 1ns
loop every 1000000000s at 999999999s cost 1ns
hold drift for clock
END
expect_line 'tick for clock tick 1 0.001'
expect_line 'The shield skipped 1 tick.'

# A whole night in which the loop is stalled once a second, and makes just one late call each time.
"$PROGRAM" --compare > out <<END
machine cores 2 quiet 1 run 12h tick 1ms tick-cost 4us
loop every 1ms cost 400us
worker w on 1 every 1s at 100ms cost 100ms pinned
call send every 1ms at 500us cost 400us
END
expect_line 'send call 43,200 17,280,000.000'
expect_line 'missed updates 4,363,200 4,363,200'
