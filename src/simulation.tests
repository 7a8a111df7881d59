import ./description
import ./model { run_model }
import ./placement
import ./samples { sample_description }

// Lists each loss as "start+length name", on a machine whose core 1 is the quiet one.
fn losses(items: Str) -> List<Text> {
  described =
    description.parse("machine cores 2 quiet 1 run 100ns tick 10ns tick-cost 1ns\n{items}")
  load = Workload(described, placement.place(described))
  var found = List<Text>()
  _ = simulate(
    described,
    load,
    loss => found.push("{loss.start}+{loss.length} {load.jobs[loss.job].name}"),
  )
  found
}

test "work that moved, or was never here, doesn't disturb the loop" {
  expect losses("""
    irq moved on 1 every 5ns cost 1ns moves-to all
    irq elsewhere on 0 every 5ns cost 1ns pinned
    request other to 0 every 5ns cost 1ns
    """)
    == []
}

test "time when two things want the core is only lost once" {
  expect losses("""
    timer slow on 1 at 10ns cost 8ns pinned
    irq fast on 1 at 13ns cost 2ns pinned
    """)
    == ["10+3 slow", "13+2 fast", "15+5 slow"]
}

test "the loop's own calls aren't lost time, but what interrupts them is" {
  expect losses("""
    call log at 10ns cost 8ns
    irq fast on 1 at 13ns cost 2ns pinned
    """)
    == ["13+2 fast"]
}

test "work is cut off when the run ends" {
  expect losses("irq late on 1 at 98ns cost 9ns pinned") == ["98+2 late"]
}

fn check_against_model(text: Str) {
  described = description.parse(text)
  cores = placement.place(described)
  load = Workload(described, cores)
  expected = run_model(described, cores)

  var timeline: List<Text> = List.filled(described.duration, "")
  run = simulate(described, load, loss => {
    job = load.jobs[loss.job]
    for at in loss.start..loss.start + loss.length { timeline[at] += "{job.kind.label} {job.name}" }
  })

  expect timeline == expected.timeline

  for id, job in load.jobs {
    expect run.ledger.lost_to[id] == timeline.count(cause => cause == "{job.kind.label} {job.name}")
    expect run.queue.backlog[id]
      == expected.ready
        .filter(task => task.kind == job.kind.label and task.name == job.name)
        .sum(task => task.left)
  }

  interruptions =
    timeline.split_where(cause => cause == "").map(part => part.size).filter(n => n > 0)
  expect run.ledger.loop_time == timeline.count(cause => cause == "")
  expect run.ledger.interruption_count == interruptions.size
  expect run.ledger.longest_interruption == (interruptions.max() else 0)
}

test "every nanosecond agrees with the model" {
  check_against_model(sample_description(u64(each(0..2000))))
}
