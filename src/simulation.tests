import ./description
import ./machine { Core, Machine }
import ./model { run_model }
import ./placement
import ./samples { sample_description, sample_for_calls, sample_for_shield, sample_loop }

const header = "machine cores 2 quiet 1 run 100ns tick 10ns tick-cost 1ns\n"

// A description, taken as far as the start of its run.
data Planned { machine: Machine, cores: List<Core>, workload: Workload }

fn plan(text: Str, has_shield: Bool = false) -> Planned {
  described = description.parse(text)
  cores = placement.place(described)
  Planned { workload: Workload(described, cores, has_shield), machine: described, cores }
}

// Lists each loss as "start+length name", on a machine whose core 1 is the quiet one.
fn losses(items: Str, has_shield: Bool = false) -> List<Text> {
  workload = plan(header + items, has_shield).workload
  var found = List<Text>()
  _ = simulate(workload, loss => {
    found.push("{loss.start}+{loss.length} {workload.jobs[loss.job].name}")
  })

  found
}

test "work that moved, or was never here, doesn't disturb the loop" {
  expect losses("""
    irq moved on 1 every 5ns cost 1ns moves-to all
    irq elsewhere on 0 every 5ns cost 1ns pinned
    request other to 0 every 5ns cost 1ns
    """)
    == []
}

test "time when two things want the core is only lost once" {
  expect losses("""
    timer slow on 1 at 10ns cost 8ns pinned
    irq fast on 1 at 13ns cost 2ns pinned
    """)
    == ["10+3 slow", "13+2 fast", "15+5 slow"]
}

test "the loop's own calls aren't lost time, but what interrupts them is" {
  expect losses("""
    call log at 10ns cost 8ns
    irq fast on 1 at 13ns cost 2ns pinned
    """)
    == ["13+2 fast"]
}

test "work is cut off when the run ends" {
  expect losses("irq late on 1 at 98ns cost 9ns pinned") == ["98+2 late"]
}

test "a worker restarts the tick on its old beat, and it stops when the worker is done" {
  expect losses("worker flush on 1 at 25ns cost 12ns pinned")
    == ["25+5 flush", "30+1 tick for task", "31+7 flush"]
}

test "a timer that needs the tick keeps it until the tick has fired it" {
  expect losses("timer budget on 1 at 11ns cost 2ns pinned needs-tick")
    == ["0+1 tick for timer", "10+1 tick for timer", "20+1 tick for timer", "21+2 budget"]
}

test "a timer that expires after the run holds the tick throughout, unless it's moved" {
  expect losses("timer budget on 1 at 9h cost 2ns pinned needs-tick").size == 10
  expect losses("timer budget on 1 at 9h cost 2ns moves-to all needs-tick") == []
}

test "a tick names every reason that it ran for" {
  expect losses("""
    hold perf for profiler at 10ns until 30ns
    hold drift for clock at 20ns until 31ns
    """)
    == ["10+1 tick for profiler", "20+1 tick for profiler+clock", "30+1 tick for clock"]
}

test "postponed requests run at the next kernel entry, before what it was for" {
  entry = each(
    "irq entry on 1 at 54ns cost 3ns pinned",
    "timer entry on 1 at 54ns cost 3ns pinned",
    "worker entry on 1 at 54ns cost 3ns pinned",
    "request entry to 1 at 54ns cost 3ns",
  )
  expect losses("{entry}\nrequest tlb to 1 at 8ns every 20ns cost 1ns can-wait")
    == ["54+3 tlb", "57+3 entry"]
}

test "the loop's own call runs postponed requests too, and repeats can merge" {
  expect losses("""
    request tlb to 1 at 5ns every 20ns cost 2ns can-wait merges
    call log at 50ns cost 3ns
    """)
    == ["50+2 tlb"]
}

test "a request waits for ever if the core never enters the kernel" {
  expect losses("request tlb to all every 5ns cost 2ns can-wait") == []
}

test "a request isn't postponed while the core is in the kernel" {
  expect losses("""
    request tlb to 1 at 52ns cost 2ns can-wait
    call log at 50ns cost 3ns
    """)
    == ["52+2 tlb"]
}

test "a timer can expire for the whole of the longest run, and be left waiting" {
  (when, left) = each(
    ("every 1ns cost 1ns", 10.pow(18) - 1),
    ("every 999999999s cost 999999999s", 2 * 999_999_999 * 10.pow(9)),
  )
  text = """
    machine cores 2 quiet 1 run 1000000000s tick 1000000000s tick-cost 1ns
    timer late on 1 at 1ns {when} pinned needs-tick
    """
  workload = plan(text).workload
  expect simulate(workload, _ => {}).work_left().filter(time => time > 0) == [left]
}

test "the shield skips the ticks in a window, and the others keep their beat" {
  items = "loop every 20ns cost 1ns within 10ns\nhold perf for profiler until 55ns"
  expect losses(items, has_shield: true)
    == ["10+1 tick for profiler", "30+1 tick for profiler", "50+1 tick for profiler"]
}

test "a skipped tick doesn't run the postponed requests" {
  items = """
    loop every 20ns cost 1ns within 5ns
    hold drift for clock at 15ns until 35ns
    request tlb to 1 at 15ns cost 2ns can-wait
    """
  expect losses(items, has_shield: true) == ["30+2 tlb", "32+1 tick for clock"]
}

// This loop's windows cover the whole run.
const always_updating = "loop every 10ns cost 1ns\nhold perf for profiler\n"

test "under the shield, a timer has its ticks until it fires, and a worker until it's done" {
  expect losses(always_updating + "timer budget on 1 at 5ns cost 2ns pinned needs-tick", true)
    == ["0+1 tick for timer+profiler", "10+1 tick for timer+profiler", "11+2 budget"]
  expect losses(always_updating + "worker flush on 1 at 25ns cost 12ns pinned", true)
    == ["25+5 flush", "30+1 tick for task+profiler", "31+7 flush"]
}

test "the shield doesn't skip a tick that a hold needs for a task or a timer" {
  reason = each("task", "timer")
  expect losses(always_updating + "hold other for {reason} at 20ns until 30ns", has_shield: true)
    == ["20+1 tick for {reason}+profiler"]
}

fn check_against_model(text: Str, has_shield: Bool = false) {
  Planned { machine: described, cores, workload } = plan(text, has_shield)
  expected = run_model(described, cores, has_shield: has_shield)

  var timeline: List<Text> = List.filled(described.duration, "")
  outcome = simulate(workload, loss => {
    job = workload.jobs[loss.job]
    for at in loss.start..loss.start + loss.length { timeline[at] += "{job.kind.label} {job.name}" }
  })

  run = outcome.run
  expect timeline == expected.timeline
  expect run.tickless_time == expected.tickless_time
  expect run.skipped_ticks == expected.skipped_ticks
  for holder in run.holders.all {
    expect holder.held_time(described.duration) == (expected.held_time.get(holder.name) else 0)
  }

  left = outcome.work_left()
  for id, job in workload.jobs {
    expect run.ledger.lost_to[id] == timeline.count(cause => cause == "{job.kind.label} {job.name}")
    expect left[id]
      == expected.waiting()
        .filter(task => task.kind == job.kind.label and task.name == job.name)
        .sum(task => task.left)
  }

  interruptions = expected.interruptions()
  expect run.ledger.loop_time == timeline.count(cause => cause == "")
  expect run.ledger.interruption_count == interruptions.size
  expect run.ledger.longest_interruption == (interruptions.max() else 0)
}

test "every nanosecond agrees with the model" {
  check_against_model(sample_description(u64(each(0..2000))))
}

test "every nanosecond under the shield agrees with the model" {
  check_against_model(sample_for_shield(u64(each(0..2000))), has_shield: true)
}

test "every nanosecond of a loop that's busy with calls agrees with the model" {
  check_against_model(sample_for_calls(u64(each(0..1000))))
}

// The harm, stated without the model: a timer that the shield keeps from firing.
test "a timer is fired as often with the shield as without it" {
  text = sample_for_shield(u64(each(0..1000)))
  expect timer_work(text, has_shield: true) == timer_work(text, has_shield: false)
}

// Returns the work that each timer was given, whether or not it has run.
fn timer_work(text: Str, has_shield: Bool) -> List<Int> {
  workload = plan(text, has_shield).workload
  run = simulate(workload, _ => {}).run
  var given = List<Int>()
  for id, job in workload.jobs {
    if job.kind == :timer { given.push(run.ledger.lost_to[id] + run.queue.backlog[id]) }
  }

  given
}

// The harm, stated without the model: kernel code that runs while a request that was sent earlier
// is unfinished. Merging is left out, since it changes how much work is owed.
test "no other kernel code runs until each request that was sent is done" {
  text = sample_description(u64(each(0..1000))).replace(" merges", "")
  Planned { machine: described, workload, .. } = plan(text)
  requests = described.requests.filter(request => request.targets.has(described.quiet_core))
  var served = 0
  _ = simulate(workload, loss => {
    if workload.jobs[loss.job].kind is :postponed | :request {
      served += loss.length
    } else {
      expect requests.sum(request => request.work.demand(loss.start + loss.length)) == served
    }
  })
}

// Returns each time that a run reports, in units of `scale` nanoseconds.
fn scaled_times(text: Str, scale: Int, has_shield: Bool = false) -> List<(Int, Int)> {
  workload = plan(text, has_shield).workload
  outcome = simulate(workload, _ => {})
  run = outcome.run
  var times: List<Int> = [run.tickless_time, run.ledger.longest_interruption]
  for id, left in outcome.work_left() { times.extend([run.ledger.lost_to[id], left]) }

  for holder in run.holders.all { times.push(holder.held_time(workload.duration)) }
  if run.updates is some(updates) {
    times.extend([updates.first_missed else 0, updates.slowest else 0])
    times.extend(updates.blame().map(each => Int(each.took)))
  }

  times.map(time => (time / scale, time % scale))
}

// The model can only follow a few hundred nanoseconds, and the proofs don't rule out an overflow.
test "a run of years is the same as a run of nanoseconds, scaled up" {
  seed = u64(each(0..500))
  text = sample_description(seed) + each("", sample_loop(seed))
  expect scaled_times(text.replace("ns", "000000s"), 10.pow(15)) == scaled_times(text, 1)
}

test "a shielded run of years is the same as one of nanoseconds, scaled up" {
  text = sample_for_shield(u64(each(0..500)))
  expect scaled_times(text.replace("ns", "000000s"), 10.pow(15), has_shield: true)
    == scaled_times(text, 1, has_shield: true)
}
