// The section Missed updates, which a `loop` line adds.
import server/scenarios
import ../description
import ../main { header, plan_for, run_tool, with_tool }
import ../model
import ../placement
import ../samples { busy_mirror, sample_description, sample_for_calls, sample_loop }
import ./modeled { missed_lines }

test "missed updates are listed with their causes, worst first" with scenarios {
  with_tool(() => {
    expect run_tool(busy_mirror).section("Missed") == """
      Missed updates
        cause          kind               updates  took (us)
        vmstat         worker                   2    900.000
        telemetry      call                     1     20.000
        tick for task  tick                     2      8.000
        tlb-flush      postponed request        1      4.000
        total                                        932.000
        The loop missed 2 of 20, at most 2 in a row. The first was due at 5,000.000 us.
        The slowest that was on time took 324.000 us.
      """
  })
}

test "one nanosecond makes an update miss" with scenarios {
  input = """
    machine cores 2 quiet 1 run 40us tick 10us tick-cost 1us
    irq just-fits on 1 at 11us cost 2us pinned
    irq too-long on 1 at 21us cost 2001ns pinned
    irq after-it on 1 at 33us cost 6us pinned
    loop within 5us cost 3us every 10us
    """
  with_tool(() => {
    expect run_tool(input).section("Missed") == """
      Missed updates
        cause     kind  updates  took (us)
        too-long  irq         1      2.001
        total                        2.001
        The loop missed 1 of 4, at most 1 in a row. The first was due at 20.000 us.
        The slowest that was on time took 5.000 us.
      """
  })
}

test "an update whose deadline is after the run isn't counted" with scenarios {
  input = """
    machine cores 2 quiet 1 run 10ms tick 1ms tick-cost 10us
    loop every 2ms at 1500us cost 100us within 600us
    irq early on 1 at 0us cost 1550us pinned
    irq late on 1 at 9400us cost 600us pinned
    """
  with_tool(() => {
    expect run_tool(input).section("Missed") == """
      Missed updates
        none
        The loop missed 0 of 4.
        The slowest that was on time took 150.000 us.
      """
    expect run_tool(header + "loop every 1s cost 1us").section("Missed") == """
      Missed updates
        none
        The loop missed 0 of 0.
      """
  })
}

test "there's no slowest update if none was on time" with scenarios {
  items = "loop every 1us cost 1ns\ncall stuck at 0s cost 1s"
  with_tool(() => {
    expect run_tool(header + items).section("Missed") == """
      Missed updates
        cause  kind  updates   took (us)
        stuck  call   10,000  10,000.000
        total                 10,000.000
        The loop missed 10,000 of 10,000, at most 10,000 in a row. The first was due at 0.000 us.
      """
  })
}

test "a whole night at 2,000 updates a second" with scenarios {
  input = """
    machine cores 2 quiet 1 run 12h tick 4ms tick-cost 4us
    worker vmstat on 1 every 10s at 5s cost 1.1ms pinned
    loop every 500us cost 200us within 400us
    """
  with_tool(() => {
    expect run_tool(input).section("Missed") == """
      Missed updates
        cause          kind    updates      took (us)
        vmstat         worker    8,640  3,438,720.000
        tick for task  tick      4,320     17,280.000
        total                           3,456,000.000
        The loop missed 8,640 of 86,400,000, at most 2 in a row. The first was due at 5,000,000.000 us.
        The slowest that was on time took 304.000 us.
      """
  })
}

test "the loop's own calls delay an update, and come last in a tie" with scenarios {
  input = """
    machine cores 2 quiet 1 run 8ms tick 1ms tick-cost 10us
    loop every 1ms cost 900us
    call save every 4ms at 1ms cost 200us
    request flush to 1 at 4500us cost 400us can-wait
    """
  with_tool(() => {
    expect run_tool(input).section("Missed") == """
      Missed updates
        cause  kind               updates  took (us)
        flush  postponed request        1    400.000
        save   call                     2    400.000
        total                                800.000
        The loop missed 2 of 8, at most 1 in a row. The first was due at 1,000.000 us.
        The slowest that was on time took 900.000 us.
      """
  })
}

test "a stalled loop doesn't make the calls that it missed, with a plan or not" with scenarios {
  input = """
    machine cores 2 quiet 1 run 1s tick 1ms tick-cost 4us
    loop every 1ms cost 400us
    worker w on 1 at 100ms cost 100ms pinned
    call send every 1ms at 500us cost 400us
    """
  with_tool(() => {
    plan = run_tool(input, "-c")
    expect plan.section("Missed") == """
      Missed updates
        cause          kind    updates    took (us)
        w              worker      101  100,000.000
        tick for task  tick        101      404.000
        send           call          1      400.000
        total                           100,804.000
        The loop missed 101 of 1,000, at most 101 in a row. The first was due at 100,000.000 us.
        The slowest that was on time took 400.000 us.
      """
    expect plan.section("What") == """
      What the plan changed
        measure                  before        after
        lost (us)           104,000.000  100,404.000
        interruptions               900            1
        longest (us)        100,404.000  100,404.000
        still waiting (us)        0.000        0.000
        missed updates              101          101
        missed in a row             101          101
      """
  })
}

// Each `send` comes due just as the last finishes. `log` is cut off, and `poll` never begins.
test "a call is only dropped for its own last run, and isn't left waiting" with scenarios {
  input = """
    machine cores 2 quiet 1 run 1ms tick 1ms tick-cost 4us
    loop every 100us cost 50us
    call send every 100us until 300us cost 100us
    irq stall on 1 at 650us cost 400us pinned
    call log every 100us at 640us cost 30us
    call poll every 100us at 700us cost 20us
    """
  with_tool(() => {
    plan = run_tool(input)
    expect plan.section("Missed") == """
      Missed updates
        cause  kind  updates  took (us)
        stall  irq         4    350.000
        send   call        3    300.000
        log    call        1     10.000
        total                   660.000
        The loop missed 7 of 10, at most 4 in a row. The first was due at 0.000 us.
        The slowest that was on time took 50.000 us.
      """
    expect plan.section("Still waiting") == """
      Still waiting at the end
        name   kind  left (us)
        stall  irq      50.000
        log    call     20.000
        poll   call     20.000
      """
  })
}

test "the printed missed updates agree with the model, line by line" {
  seed = u64(each(0..2000))
  text = each(sample_description(seed), sample_for_calls(seed))
  machine = description.parse(text + sample_loop(seed))
  control_loop = machine.control_loop else panic("there's no loop")
  updates = model.run_model(machine, placement.place(machine)).updates(control_loop)
  expect plan_for(machine).lines("Missed") == missed_lines(updates)
}

test "a loop line adds its section after Disturbances, and changes no other" {
  seed = u64(each(0..500))
  text = sample_description(seed)
  plan = plan_for(description.parse(text + sample_loop(seed)), timeline: true)
  expect plan.titles()[2..4] == ["Disturbances", "Missed updates"]
  expect plan.without("Missed") == plan_for(description.parse(text), timeline: true)
}
