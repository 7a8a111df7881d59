// The section What the plan changed, which --compare adds.
import server/scenarios
import ../description
import ../main { plan_for, run_tool, with_tool }
import ../model
import ../placement
import ../samples {
  busy_mirror, sample_description, sample_for_calls, sample_for_shield, sample_loop,
}
import ./modeled { measures }
import ./printed { Printed, last_time, printed_nanos }

// Returns the sum of the comparison's rows that have these names, before and after.
fn compared(plan: Printed, names: [Text]) -> (Int, Int) {
  rows = plan.comparison().filter(row => names.has(row.name))
  expect rows.size == names.size
  (rows.sum(row => printed_nanos(row.before)), rows.sum(row => printed_nanos(row.after)))
}

test "the comparison has the run with no plan beside the planned one" with scenarios {
  with_tool(() => {
    expect run_tool(busy_mirror, "--compare").section("What") == """
      What the plan changed
        measure                before      after
        lost (us)           4,972.000  1,416.000
        interruptions              63          2
        longest (us)        3,098.000  1,412.000
        still waiting (us)      0.000      0.000
        missed updates              5          2
        missed in a row             3          2
      """
  })
}

test "the comparison shows a plan that made things worse" with scenarios {
  input = """
    machine cores 2 quiet 1 run 100ms tick 1ms tick-cost 4us
    loop every 1ms cost 300us within 500us
    request tlb to all every 200us at 100us cost 6us can-wait
    call telemetry every 40ms at 40ms cost 20us
    """
  with_tool(() => {
    plan = run_tool(input, "-c")
    expect plan.section("Missed") == """
      Missed updates
        cause      kind               updates  took (us)
        tlb        postponed request        4  1,364.000
        tlb        request                  2     72.000
        telemetry  call                     2     40.000
        total                                  1,476.000
        The loop missed 4 of 100, at most 2 in a row. The first was due at 40,000.000 us.
        The slowest that was on time took 300.000 us.
      """
    expect plan.section("What") == """
      What the plan changed
        measure                before      after
        lost (us)           3,400.000  2,436.000
        interruptions             600          2
        longest (us)            6.000  1,236.000
        still waiting (us)      0.000    564.000
        missed updates              0          4
        missed in a row             0          2
      """
  })
}

test "with no loop the comparison has four rows, and the timeline is the plan's" with scenarios {
  input = """
    machine cores 2 quiet 1 run 4ms tick 1ms tick-cost 10us
    timer poll on 1 at 1500us cost 30us moves-to 0 needs-tick
    irq encoder on 1 at 2500us cost 20us pinned
    request flush to 1 every 1ms at 200us cost 10us can-wait merges
    """
  with_tool(() => {
    plan = run_tool(input, "-t --compare")
    expect plan.section("Interruptions") == """
      Interruptions
          number       at (us)     lost (us)  cause
               1     2,500.000        10.000  postponed request flush
               1     2,510.000        20.000  irq encoder
      """
    expect plan.section("What") == """
      What the plan changed
        measure              before   after
        lost (us)           130.000  30.000
        interruptions             9       1
        longest (us)         40.000  30.000
        still waiting (us)    0.000  10.000
      """
  })
}

test "the comparison shows work that was only postponed" with scenarios {
  input = """
    machine cores 2 quiet 1 run 1s tick 1ms tick-cost 4us
    request flush to 1 every 1ms cost 20us can-wait
    """
  with_tool(() => {
    expect run_tool(input, "--compare").section("What") == """
      What the plan changed
        measure                 before       after
        lost (us)           24,000.000       0.000
        interruptions            1,000           0
        longest (us)            24.000       0.000
        still waiting (us)       0.000  20,000.000
      """
  })
}

test "each run's waiting time has its unfinished work and its unfired timers" with scenarios {
  input = """
    \u{feff}machine cores 2 quiet 1 run 10ms tick 1ms tick-cost 4us
    irq caméra\ton 1 at 9990us cost 30us pinned # 30\u{a0}us
    worker archive on 1 at 9ms cost 3ms moves-to 0
    timer poll on 1 at 9500us cost 7us pinned needs-tick
    """
  with_tool(() => {
    plan = run_tool(input, "-c")
    expect plan.section("Still waiting") == """
      Still waiting at the end
        name    kind   left (us)
        caméra  irq       20.000
        poll    timer      7.000
      """
    expect plan.section("What") == """
      What the plan changed
        measure                before   after
        lost (us)           1,036.000  50.000
        interruptions              10      11
        longest (us)        1,000.000  10.000
        still waiting (us)  2,041.000  27.000
      """
  })
}

// With no plan, this run would have 10^18 ticks.
test "the run with no plan is only simulated if it's asked for" with scenarios {
  input = "machine cores 2 quiet 1 run 1000000000s tick 1ns tick-cost 1ns"
  with_tool(() => {
    expect run_tool(input).section("Disturbances").contains("lost 0.0000%")
  })
}

test "the comparison agrees with the model, comes last and changes no other section" {
  seed = u64(each(0..500))
  text = each(sample_description(seed), sample_for_calls(seed))
  machine = description.parse(text + each("", sample_loop(seed)))
  plan = plan_for(machine, timeline: true, compare: true)
  expect plan.titles().last() == "What the plan changed"
  expect plan.without("What") == plan_for(machine, timeline: true)

  before = model.run_model(machine, machine.chores.map(chore => Int(chore.core)), has_plan: false)
  after = model.run_model(machine, placement.place(machine))
  expect plan.comparison().map(row => row.before) == measures(machine, before)
  expect plan.comparison().map(row => row.after) == measures(machine, after)
}

// The harm, stated without the model. Nothing here moves or merges, and the tick never stops, so
// all that the plan can do is to put work off.
test "work that's only postponed never shows as a saving" {
  text = sample_description(u64(each(0..500))).replace(" merges", "") + "hold always for clock"
  var machine = description.parse(text)
  for edit chore in machine.chores { chore.mobility = :pinned }
  machine.calls.clear()  // A call can be waiting, but is never lost time.
  plan = plan_for(machine, compare: true)
  (before, after) = compared(plan, ["lost (us)", "still waiting (us)"])
  expect before == after
}

test "the comparison's waiting time is the total of the rows that are listed as waiting" {
  machine = description.parse(sample_for_shield(u64(each(0..500))))
  plan = plan_for(machine, compare: true, shield: each(false, true))
  expect compared(plan, ["still waiting (us)"]).1
    == plan.rows("Still waiting").sum(row => last_time(row))
}
