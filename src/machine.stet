// A simulated machine, as its user described it.
import bitset { BitSet }
import ./nanos { Span, Time }
import ./schedule { Schedule }
import ./tick

// The most that Linux can be built for.
pub const max_cores = 8192

pub type Core = Int where 0 <= it < max_cores

// Housekeeping needs at least one core besides the quiet one.
pub type CoreCount = Int where 2 <= it <= max_cores

// Kernel code that runs on a schedule, and takes `cost` each time.
pub data Work { name: Text, schedule: Schedule, cost: Span }

// The whole cost of each time that this work comes due before `end`.
pub spec fn Work.cost_before(self, end: Int) -> Int { @schedule.times_before(end) * @cost }

// Returns the time that a core needs for all of this work that comes due before `end`.
pub fn Work.demand(self, end: Time) -> i128 {
  claim result == @cost_before(end)

  i128(@schedule.count_before(end)) * @cost
}

pub type ChoreKind =
  | irq
  | timer
  | tick_timer  // It has no interrupt of its own, and fires on the first tick after it expires.
  | worker

pub type Mobility = pinned | moves_to(BitSet)

// Housekeeping that runs on one core.
pub data Chore { work: Work, kind: ChoreKind, core: Core, mobility: Mobility }

pub type Urgency =
  | at_once
  | can_wait
  | merges  // It can wait, and one run then stands for all the repeats that waited.

// A cross-core request, which runs on each of its targets.
pub data Request { work: Work, targets: BitSet, urgency: Urgency }

// Something else that needs the quiet core's tick, from `from` up to `until`.
pub data Hold { name: Text, reason: tick.Reason, from: Time, until: Time? }
  where if until is some(end) { from < end }

// Returns the times at which it takes hold and lets go.
pub fn Hold.changes(self) -> Schedule {
  if @until is some(until) { schedule.twice(@from, until) } else { Schedule { first: @from } }
}

// The loop's updates. Each needs `cost` of free time in its window, which lasts from when it comes
// due until its deadline, `within` later. No two windows overlap.
pub data ControlLoop { schedule: Schedule, cost: Span, within: Span }
  where schedule.period is some(period) and cost <= within <= period

pub data Machine {
  core_count: CoreCount,
  quiet_core: Core,
  duration: Span,
  tick_period: Span,
  tick_cost: Span,
  chores: List<Chore> = [],
  requests: List<Request> = [],
  calls: List<Work> = [],  // These are the control loop's own system calls.
  holds: List<Hold> = [],
  control_loop: ControlLoop? = none,
} where quiet_core < core_count
