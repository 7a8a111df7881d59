// The sections Disturbances, Reasons to keep ticking and Still waiting at the end.
import server/scenarios
import ../description
import ../main { header, plan_for, run_tool, with_tool }
import ../model
import ../placement
import ../samples { sample_description }
import ./modeled { micros, name_and_kind, reason_of }
import ./printed { last_time, printed_nanos }

test "a loop that nothing disturbs" with scenarios {
  with_tool(() => {
    plan = run_tool(header)
    expect plan.section("Disturbances") == """
      Disturbances
        none
        The loop ran for 10,000.000 us and lost 0.0000% of the run.
      """
    expect plan.section("Reasons").ends_with("stopped for 10,000.000 us, or 100.0000% of the run.")
  })
}

test "a loop that never gets its core" with scenarios {
  items = "irq storm on 2 every 3ms cost 3ms pinned\nworker starved on 2 at 5ms cost 1us pinned"
  with_tool(() => {
    plan = run_tool(header + items)
    expect plan.section("Disturbances") == """
      Disturbances
        cause          kind  runs   lost (us)
        storm          irq      4   9,980.000
        tick for task  tick     5      20.000
        total                      10,000.000
        The loop ran for 0.000 us and lost 100.0000% of the run.
        It was interrupted 1 time, for at most 10,000.000 us.
      """
    expect plan.section("Still waiting") == """
      Still waiting at the end
        name     kind    left (us)
        storm    irq     2,020.000
        starved  worker      1.000
      """
  })
}

test "a timer that expires after the last tick hasn't run, and is still waiting" with scenarios {
  // The last tick is at 9 ms. It fires `poll` for the fifth time, which leaves three more.
  items = """
    timer late on 2 at 9.5ms cost 1us pinned needs-tick
    timer poll on 2 at 8ms every 250us cost 10us pinned needs-tick
    timer next-run on 2 at 10ms cost 1us pinned needs-tick
    """
  with_tool(() => {
    plan = run_tool(header + items)
    expect not plan.section("Disturbances").contains("late")
    expect plan.section("Still waiting") == """
      Still waiting at the end
        name  kind   left (us)
        late  timer      1.000
        poll  timer     30.000
      """
  })
}

test "the printed disturbances add up to the time that the loop didn't run" {
  machine = description.parse(sample_description(u64(each(0..500))))
  plan = plan_for(machine, timeline: true)
  var listed = 0, total = 0, loop_time = -1
  for row in plan.rows("Disturbances") {
    match row[0] {
      "total" => total = printed_nanos(row[1])
      "The" => loop_time = printed_nanos(row[4])
      "It" => {}
      else => listed += last_time(row)
    }
  }

  expect listed == total and total == machine.duration - loop_time
  expect plan.rows("Interruptions").sum(row => printed_nanos(row[2])) == total
}

test "each printed cause, reason and piece of waiting work agrees with the model" {
  machine = description.parse(sample_description(u64(each(0..500))))
  plan = plan_for(machine)
  expected = model.run_model(machine, placement.place(machine))

  var disturbances = List<Text>()
  for cause, runs in expected.runs {
    lost = expected.timeline.count(each => each == cause)
    if cause != "" {
      disturbances.push("{name_and_kind(cause)} {runs} {micros(lost)}")
    }
  }

  expect plan.sorted_table("Disturbances") == disturbances.sorted()

  var reasons = List<Text>()
  for name, held in expected.held_time {
    reasons.push("{name} {reason_of(machine, name)} {micros(held)}")
  }

  expect plan.sorted_table("Reasons") == reasons.sorted()
  expect plan.text.contains("The tick was stopped for {micros(expected.tickless_time)} us,")

  var left = Map<Text, Int>()
  for task in expected.waiting() {
    left.get_or_insert("{task.name} {task.kind}", 0) += task.left
  }

  expect plan.sorted_table("Still waiting")
    == left.map((job, time) => "{job} {micros(time)}").sorted()
}
