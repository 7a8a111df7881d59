// Descriptions of small machines. In the random ones, times are a few nanoseconds, so that things
// often happen at the same instant, or while the core is busy.
import random

pub const busy_mirror = """
  machine cores 4 quiet 3 run 20ms tick 1ms tick-cost 4us
  loop every 1ms cost 300us within 500us
  irq network on 3 every 250us cost 6us moves-to all
  worker writeback on 3 at 12ms cost 3ms moves-to all
  worker vmstat on 3 at 5ms cost 1.4ms pinned
  request tlb-flush to all every 7ms cost 4us can-wait merges
  call telemetry every 10ms at 6ms cost 20us
  """

pub fn sample_description(seed: u64) -> Text {
  var rng = random.new(seed)
  tick = 2 + rng.below(20)
  var text = "machine cores 3 quiet {rng.below(3)} run {1 + rng.below(150)}ns"
  text.add(" tick {tick}ns tick-cost {1 + rng.below(2)}ns\n")
  for i in 0..rng.below(9) { text.add("{sample_item(edit rng, "item{i}")}\n") }
  text
}

// A `loop` line to go with it. Short periods put several updates in one interruption, and long
// ones put several interruptions in one update.
pub fn sample_loop(seed: u64) -> Text {
  var rng = random.new(~seed)
  period = 1 + rng.below(if rng.chance(0.5) { 4 } else { 30 })
  within = 1 + rng.below(period)
  at = rng.below(20)
  "loop every {period}ns cost {1 + rng.below(within)}ns "
    + one_of(edit rng, ["", "within {within}ns ", "within {within}ns "])
    + one_of(edit rng, ["", "at {at}ns", "at {at}ns until {at + 1 + rng.below(120)}ns"])
    + "\n"
}

// A machine with a loop, and a hold that gives the shield some ticks to skip.
pub fn sample_for_shield(seed: u64) -> Text {
  var rng = random.new(seed +% 1)
  reason = one_of(edit rng, ["profiler", "clock"])
  sample_description(seed) + sample_loop(seed) + "hold spare for {reason} at {rng.below(20)}ns\n"
}

// A machine whose calls come so often that many are due while their last run isn't done.
pub fn sample_for_calls(seed: u64) -> Text {
  var rng = random.new(seed +% 2), text = sample_description(seed)
  for i in 0..1 + rng.below(3) {
    cost = 1 + rng.below(4)
    text.add("call often{i} every {cost + rng.below(8)}ns at {rng.below(20)}ns cost {cost}ns\n")
  }

  text
}

fn sample_item(edit rng: random.Rng, name: Str) -> Text {
  work = sample_work(edit rng)
  cores = one_of(edit rng, ["all", "all", "0", "1-2", "0,2"])
  place = "on {rng.below(3)} " + one_of(edit rng, ["pinned", "pinned", "moves-to {cores}"])
  match rng.below(9) {
    0 => "irq {name} {work} {place}"
    1 => "timer {name} {work} {place}"
    2 => "worker {name} {work} {place}"
    3 => "call {name} {work}"
    4 => "timer {name} {work} {place} needs-tick"
    5 => "hold {name} {sample_hold(edit rng)}"
    else =>
      "request {name} {work} to {cores} " + one_of(edit rng, ["", "can-wait", "can-wait merges"])
  }
}

fn sample_work(edit rng: random.Rng) -> Text {
  cost = 1 + rng.below(6)
  at = rng.below(40)
  period = cost + rng.below(40)
  match rng.below(4) {
    0 => "cost {cost}ns at {at * 4}ns"
    1 => "cost {cost}ns every {period}ns"
    2 => "cost {cost}ns every {period}ns at {at}ns"
    else => "cost {cost}ns every {period}ns at {at}ns until {at + 1 + rng.below(120)}ns"
  }
}

fn sample_hold(edit rng: random.Rng) -> Text {
  reason = one_of(edit rng, ["task", "timer", "profiler", "clock"])
  at = rng.below(100)
  "for {reason} at {at}ns " + one_of(edit rng, ["", "until {at + 1 + rng.below(40)}ns"])
}

fn one_of(edit rng: random.Rng, choices: [Text]) -> Text { choices[rng.below(choices.size)] }
