// The sections Placement and Load on the other cores.
import server/scenarios
import ../description
import ../main { header, plan_for, run_tool, with_tool }
import ../model
import ../samples { sample_description }
import ./printed { printed_nanos }

const chores = """
  irq camera on 2 every 1ms cost 10us moves-to all
  irq encoder on 2 every 1ms cost 1us pinned
  timer budget on 2 at 5ms cost 1us needs-tick moves-to 2
  worker archive on 2 every 2ms cost 1.5ms moves-to 0
  worker logger on 0 every 2ms cost 1ms pinned
  request patch to 2 at 1ms cost 1us can-wait
  request other to 1 at 1h cost 1us
  """

test "the placement says why each chore stays" with scenarios {
  with_tool(() => {
    expect run_tool(header + chores).section("Placement") == """
      Placement
        name     kind     decision
        camera   irq      moved to core 1
        encoder  irq      stays: it's pinned
        budget   timer    stays: no other core is allowed
        archive  worker   moved to core 0
        patch    request  postponed to the next kernel entry
      """
    expect run_tool(header).section("Placement") == "Placement\n  none"
  })
}

test "work with one core to go to is placed first, and the rows keep their order" with scenarios {
  items = """
    worker reduce on 2 every 10ms cost 6ms moves-to 0-1
    worker archive on 2 every 10ms cost 5ms moves-to 0
    """
  with_tool(() => {
    plan = run_tool(header + items)
    expect plan.section("Placement") == """
      Placement
        name     kind    decision
        reduce   worker  moved to core 1
        archive  worker  moved to core 0
      """
    expect plan.section("Load") == """
      Load on the other cores
        core  added (us)   before     added     after
           0   5,000.000  0.4000%  50.0000%  50.4000%
           1   6,000.000  0.4000%  60.0000%  60.4000%
      """
  })
}

test "the load shows what was added, and a core that can't keep up" with scenarios {
  with_tool(() => {
    expect run_tool(header + chores).section("Load") == """
      Load on the other cores
        core  added (us)    before     added      after
           0   7,500.000  50.4000%  75.0000%  125.4000%  OVERLOADED
           1     100.000   0.4000%   1.0000%    1.4000%
      """
  })
}

test "work with one core to go to moves even if that core has no room" with scenarios {
  items = """
    worker reduce on 2 every 10ms cost 7ms moves-to all
    worker archive on 2 every 10ms cost 5ms moves-to 0
    worker compress on 2 every 10ms cost 6ms moves-to 0,2
    """
  with_tool(() => {
    expect run_tool(header + items).section("Load") == """
      Load on the other cores
        core  added (us)   before      added      after
           0  11,000.000  0.4000%  110.0000%  110.4000%  OVERLOADED
           1   7,000.000  0.4000%   70.0000%   70.4000%
      """
  })
}

test "a load is an average over the run, so a short burst isn't marked" with scenarios {
  input = """
    machine cores 2 quiet 1 run 10s tick 1ms tick-cost 4us
    worker reduce on 1 every 10ms until 1s cost 9ms moves-to 0
    worker archive on 1 every 10ms until 1s cost 9ms moves-to 0
    """
  with_tool(() => {
    plan = run_tool(input)
    expect plan.section("Load") == """
      Load on the other cores
        core     added (us)   before     added     after
           0  1,800,000.000  0.4000%  18.0000%  18.4000%
      """
  })
}

test "each core's printed load grows by exactly the work that was moved to it" {
  machine = description.parse(sample_description(u64(each(0..500))))
  plan = plan_for(machine)
  for load in plan.rows("Load") {
    var moved = 0
    for row in plan.rows("Placement") {
      if row[2..].join(" ") != "moved to core {load[0]}" { continue }
      chore = machine.chores.first_where(each => each.work.name == row[0]) else panic("no chore")
      for now in 0..machine.duration {
        if model.is_due(chore.work, now) { moved += chore.work.cost }
      }
    }

    expect printed_nanos(load[1]) == moved
  }
}
