// The section Interruptions, which --timeline adds.
import server/scenarios
import ../description
import ../main { header, plan_for, run_tool, with_tool }
import ../model
import ../placement
import ../samples { sample_description, sample_for_shield }
import ./modeled { micros }

test "the timeline names the causes of each interruption, in order" with scenarios {
  items = """
    request patch to 2 at 1ms cost 9us can-wait
    worker flush on 2 at 2.5ms cost 1ms pinned
    call log at 2.7ms cost 5us
    irq encoder on 2 at 4ms every 5ms cost 2us pinned
    """
  with_tool(() => {
    expect run_tool(header + items, "--timeline").section("Interruptions") == """
      Interruptions
          number       at (us)     lost (us)  cause
               1     2,500.000         9.000  postponed request patch
               1     2,509.000       491.000  worker flush
               1     3,000.000         4.000  tick for task
               1     3,004.000       509.000  worker flush
               2     4,000.000         2.000  irq encoder
               3     9,000.000         2.000  irq encoder
      """
  })
}

test "ticks that wait together go by their reasons, and not by when they came due" with scenarios {
  input = """
    machine cores 2 quiet 1 run 3ms tick 1ms tick-cost 4us
    request barrier to 1 at 500us cost 2ms
    hold drift for clock until 1500us
    hold perf for profiler at 1500us
    """
  with_tool(() => {
    plan = run_tool(input, "-t")
    expect plan.section("Interruptions") == """
      Interruptions
          number       at (us)     lost (us)  cause
               1         0.000         4.000  tick for clock
               2       500.000     2,000.000  request barrier
               2     2,500.000         4.000  tick for profiler
               2     2,504.000         4.000  tick for clock
      """
    expect plan.section("Disturbances") == """
      Disturbances
        cause              kind     runs  lost (us)
        barrier            request     1  2,000.000
        tick for clock     tick        2      8.000
        tick for profiler  tick        1      4.000
        total                             2,012.000
        The loop ran for 988.000 us and lost 67.0667% of the run.
        It was interrupted 2 times, for at most 2,008.000 us.
      """
  })
}

test "the printed timeline agrees with the model, row by row" {
  machine = description.parse(sample_description(u64(each(0..500))))
  causes = model.run_model(machine, placement.place(machine)).timeline
  var rows = List<Text>(), number = 0, start = 0
  for stretch in causes.chunks_by(cause => cause) {
    if stretch[0] != "" {
      if start == 0 or causes[start - 1] == "" { number += 1 }
      rows.push(
        "{number} {micros(start)} {micros(stretch.size)} {stretch[0].replace("tick tick", "tick")}"
      )
    }

    start += stretch.size
  }

  expect plan_for(machine, timeline: true).lines("Interruptions") == rows
}

test "the timeline follows Placement, and changes no other section" {
  seed = u64(each(0..500))
  (text, shield) = each((sample_description(seed), false), (sample_for_shield(seed), true))
  machine = description.parse(text)
  plan = plan_for(machine, timeline: true, compare: true, shield)
  expect plan.titles()[..2] == ["Placement", "Interruptions"]
  expect plan.without("Interruptions") == plan_for(machine, compare: true, shield: shield)
}
