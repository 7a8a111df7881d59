// What --shield changes in the plan, and what it doesn't.
import server/scenarios { CommandResult, run_command }
import ../description
import ../main { header, plan_for, run_tool, with_tool }
import ../model
import ../placement
import ../samples { sample_for_shield }
import ./modeled { measures, missed_lines }

test "the shield saves the updates that the tick spoiled, and isn't in the run before"
    with scenarios {
  input = """
    machine cores 4 quiet 3 run 30ms tick 1ms tick-cost 4us
    loop every 750us cost 298us within 300us
    hold perf for profiler
    irq network on 3 every 250us at 100us cost 6us moves-to all
    worker writeback on 3 at 12ms cost 3ms moves-to 0-1
    """
  with_tool(() => {
    plan = run_tool(input, "--shield --compare")
    expect plan.section("Disturbances") == """
      Disturbances
        cause              kind  runs  lost (us)
        tick for profiler  tick    10     40.000
        total                             40.000
        The loop ran for 29,960.000 us and lost 0.1333% of the run.
        It was interrupted 10 times, for at most 4.000 us.
      """
    expect plan.section("Missed") == """
      Missed updates
        none
        The loop missed 0 of 40.
        The slowest that was on time took 298.000 us.
      """
    expect plan.section("Reasons") == """
      Reasons to keep ticking
        name  reason     held (us)
        perf  profiler  30,000.000
        The tick was stopped for 0.000 us, or 0.0000% of the run.
        The shield skipped 20 ticks.
      """
    expect plan.section("What") == """
      What the plan changed
        measure                before   after
        lost (us)           3,840.000  40.000
        interruptions             135      10
        longest (us)        3,088.000   4.000
        still waiting (us)      0.000   0.000
        missed updates             40       0
        missed in a row            40       0
      """
  })
}

test "ticks at a deadline, and before or after the loop, aren't skipped" with scenarios {
  input = """
    machine cores 2 quiet 1 run 10ms tick 1ms tick-cost 4us
    loop every 2ms at 2ms until 8ms cost 998us within 1ms
    hold perf for profiler
    """
  with_tool(() => {
    plan = run_tool(input, "-s -t")
    expect plan.section("Interruptions") == """
      Interruptions
          number       at (us)     lost (us)  cause
               1         0.000         4.000  tick for profiler
               2     1,000.000         4.000  tick for profiler
               3     3,000.000         4.000  tick for profiler
               4     5,000.000         4.000  tick for profiler
               5     7,000.000         4.000  tick for profiler
               6     8,000.000         4.000  tick for profiler
               7     9,000.000         4.000  tick for profiler
      """
    expect plan.section("Reasons") == """
      Reasons to keep ticking
        name  reason     held (us)
        perf  profiler  10,000.000
        The tick was stopped for 0.000 us, or 0.0000% of the run.
        The shield skipped 3 ticks.
      """
  })
}

test "a tick that came due before a window runs into it" with scenarios {
  input = """
    machine cores 2 quiet 1 run 4ms tick 1ms tick-cost 4us
    loop every 1499us at 2us cost 499us within 500us
    hold drift for clock
    hold perf for profiler at 2500us
    """
  with_tool(() => {
    plan = run_tool(input, "--timeline --shield")
    expect plan.section("Interruptions") == """
      Interruptions
          number       at (us)     lost (us)  cause
               1         0.000         4.000  tick for clock
               2     1,000.000         4.000  tick for clock
      """
    expect plan.section("Missed") == """
      Missed updates
        cause           kind  updates  took (us)
        tick for clock  tick        1      2.000
        total                              2.000
        The loop missed 1 of 3, at most 1 in a row. The first was due at 2.000 us.
        The slowest that was on time took 499.000 us.
      """
    expect plan.section("Reasons") == """
      Reasons to keep ticking
        name   reason    held (us)
        drift  clock     4,000.000
        perf   profiler  1,500.000
        The tick was stopped for 0.000 us, or 0.0000% of the run.
        The shield skipped 2 ticks.
      """
  })
}

test "an update that isn't counted is shielded too, and only held ticks are counted"
    with scenarios {
  input = """
    machine cores 2 quiet 1 run 5500us tick 1ms tick-cost 4us
    loop every 1ms cost 100us
    hold drift for clock at 4500us
    """
  with_tool(() => {
    plan = run_tool(input, "-s")
    expect plan.section("Disturbances") == """
      Disturbances
        none
        The loop ran for 5,500.000 us and lost 0.0000% of the run.
      """
    expect plan.section("Missed") == """
      Missed updates
        none
        The loop missed 0 of 5.
        The slowest that was on time took 100.000 us.
      """
    expect plan.section("Reasons") == """
      Reasons to keep ticking
        name   reason  held (us)
        drift  clock   1,000.000
        The tick was stopped for 4,500.000 us, or 81.8182% of the run.
        The shield skipped 1 tick.
      """
  })
}

test "the ticks that a task or a timer needs still make updates miss" with scenarios {
  input = """
    machine cores 2 quiet 1 run 7ms tick 1ms tick-cost 4us
    loop every 1ms cost 298us within 300us
    hold perf for profiler
    timer budget on 1 at 500us cost 2us pinned needs-tick
    worker vmstat on 1 at 2900us cost 200us pinned
    hold helper for task at 5ms until 6ms
    """
  with_tool(() => {
    plan = run_tool(input, "-s -t")
    expect plan.section("Interruptions") == """
      Interruptions
          number       at (us)     lost (us)  cause
               1         0.000         4.000  tick for timer+profiler
               2     1,000.000         4.000  tick for timer+profiler
               2     1,004.000         2.000  timer budget
               3     2,900.000       100.000  worker vmstat
               3     3,000.000         4.000  tick for task+profiler
               3     3,004.000       100.000  worker vmstat
               4     5,000.000         4.000  tick for task+profiler
      """
    expect plan.section("Missed") == """
      Missed updates
        cause                    kind    updates  took (us)
        vmstat                   worker        1    100.000
        tick for task+profiler   tick          2      8.000
        tick for timer+profiler  tick          2      8.000
        budget                   timer         1      2.000
        total                                       118.000
        The loop missed 4 of 7, at most 2 in a row. The first was due at 0.000 us.
        The slowest that was on time took 298.000 us.
      """
    expect plan.section("Reasons") == """
      Reasons to keep ticking
        name    reason    held (us)
        budget  timer     1,000.000
        vmstat  task        204.000
        perf    profiler  7,000.000
        helper  task      1,000.000
        The tick was stopped for 0.000 us, or 0.0000% of the run.
        The shield skipped 3 ticks.
      """
  })
}

test "the shield skips nothing if nothing holds the tick" with scenarios {
  input = """
    machine cores 3 quiet 2 run 5ms tick 1ms tick-cost 4us
    loop every 1ms cost 298us within 300us
    timer watchdog on 2 every 2ms cost 12us moves-to 0
    """
  with_tool(() => {
    plan = run_tool(input, "-s -c")
    expect plan.section("Reasons") == """
      Reasons to keep ticking
        none
        The tick was stopped for 5,000.000 us, or 100.0000% of the run.
        The shield skipped 0 ticks.
      """
    expect plan.section("What") == """
      What the plan changed
        measure             before  after
        lost (us)           56.000  0.000
        interruptions            5      0
        longest (us)        16.000  0.000
        still waiting (us)   0.000  0.000
        missed updates           5      0
        missed in a row          5      0
      """
  })
}

test "postponed requests go on waiting through a skipped tick" with scenarios {
  input = """
    machine cores 2 quiet 1 run 6ms tick 1ms tick-cost 4us
    loop every 2ms cost 295us within 300us
    request tlb-flush to all every 800us at 100us cost 3us can-wait
    irq encoder on 1 at 4200us cost 2us pinned
    hold perf for profiler
    """
  with_tool(() => {
    plan = run_tool(input, "-s -t")
    expect plan.section("Interruptions") == """
      Interruptions
          number       at (us)     lost (us)  cause
               1     1,000.000         6.000  postponed request tlb-flush
               1     1,006.000         4.000  tick for profiler
               2     3,000.000         6.000  postponed request tlb-flush
               2     3,006.000         4.000  tick for profiler
               3     4,200.000         6.000  postponed request tlb-flush
               3     4,206.000         2.000  irq encoder
               4     5,000.000         3.000  postponed request tlb-flush
               4     5,003.000         4.000  tick for profiler
      """
    expect plan.section("Missed") == """
      Missed updates
        cause      kind               updates  took (us)
        tlb-flush  postponed request        1      6.000
        encoder    irq                      1      2.000
        total                                      8.000
        The loop missed 1 of 3, at most 1 in a row. The first was due at 4,000.000 us.
        The slowest that was on time took 295.000 us.
      """
    expect plan.section("Reasons") == """
      Reasons to keep ticking
        name  reason    held (us)
        perf  profiler  6,000.000
        The tick was stopped for 0.000 us, or 0.0000% of the run.
        The shield skipped 3 ticks.
      """
    expect plan.section("Still waiting") == """
      Still waiting at the end
        name       kind               left (us)
        tlb-flush  postponed request      3.000
      """
  })
}

// This is the machine in README.md's warning.
test "the shield can cause misses, by letting postponed requests pile up" with scenarios {
  input = """
    machine cores 2 quiet 1 run 1s tick 1ms tick-cost 4us
    loop every 1ms cost 900us
    hold perf for profiler
    request flush to 1 every 1ms at 500us cost 20us can-wait
    call log every 100ms at 99950us cost 5us
    """
  with_tool(() => {
    plain = run_tool(input)
    expect plain.section("Missed").contains("The loop missed 0 of 1,000.")
    expect plain.section("Disturbances").ends_with("for at most 24.000 us.")

    shielded = run_tool(input, "--shield --compare")
    expect shielded.section("Missed").contains("The loop missed 18 of 1,000,")
    expect shielded.section("Disturbances").ends_with("for at most 2,040.000 us.")
    expect shielded.section("Still waiting") == """
      Still waiting at the end
        name   kind               left (us)
        flush  postponed request  1,910.000
        log    call                   5.000
      """
    expect shielded.section("What") == """
      What the plan changed
        measure                 before       after
        lost (us)           24,000.000  18,090.000
        interruptions            2,000          10
        longest (us)            20.000   2,040.000
        still waiting (us)       0.000   1,915.000
        missed updates               0          18
        missed in a row              0           2
      """
  })
}

test "an hour under the shield" with scenarios {
  input = """
    machine cores 2 quiet 1 run 1h tick 1ms tick-cost 4us
    loop every 750us cost 298us within 300us
    hold perf for profiler
    """
  with_tool(() => {
    plan = run_tool(input, "--shield")
    expect plan.section("Disturbances") == """
      Disturbances
        cause              kind       runs      lost (us)
        tick for profiler  tick  1,200,000  4,800,000.000
        total                               4,800,000.000
        The loop ran for 3,595,200,000.000 us and lost 0.1333% of the run.
        It was interrupted 1,200,000 times, for at most 4.000 us.
      """
    expect plan.section("Missed") == """
      Missed updates
        none
        The loop missed 0 of 4,800,000.
        The slowest that was on time took 298.000 us.
      """
    expect plan.section("Reasons") == """
      Reasons to keep ticking
        name  reason            held (us)
        perf  profiler  3,600,000,000.000
        The tick was stopped for 0.000 us, or 0.0000% of the run.
        The shield skipped 2,400,000 ticks.
      """
  })
}

test "the shield is a bad option without a loop" with scenarios {
  stderr = "quiet-core: --shield needs a 'loop' line, to say when the updates are due\n"
  with_tool(() => {
    expect run_command(each("--shield", "-s -t -c"), input: header + "hold perf for profiler")
      == CommandResult { exit_code: 2, stderr }
    expect run_command("--shield", input: header + "irq a").exit_code == 1
  })
}

test "the shielded plan's count, missed updates and comparison agree with the model" {
  machine = description.parse(sample_for_shield(u64(each(0..500))))
  control_loop = machine.control_loop else panic("there's no loop")
  plan = plan_for(machine, compare: true, shield: true)
  after = model.run_model(machine, placement.place(machine), has_shield: true)
  noun = if after.skipped_ticks == 1 { "tick" } else { "ticks" }
  count = "The shield skipped {after.skipped_ticks} {noun}."
  expect plan.text.contains(" of the run.\n  {count}\n\nStill")
  expect plan.lines("Missed") == missed_lines(after.updates(control_loop))
  expect plan.comparison().map(row => row.after) == measures(machine, after)
}

test "the shield changes neither the placement, the other cores nor the run with no plan" {
  machine = description.parse(sample_for_shield(u64(each(0..500))))
  shielded = plan_for(machine, timeline: true, compare: true, shield: true)
  plain = plan_for(machine, timeline: true, compare: true)
  for title in ["Placement", "Load"] { expect shielded.rows(title) == plain.rows(title) }
  expect shielded.comparison().map(row => row.before) == plain.comparison().map(row => row.before)
  expect not plain.text.contains("shield")
}
