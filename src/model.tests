// A slow and obvious quiet core, written from README.md. It steps through a run one nanosecond at
// a time, and calls none of the program's code.
import ./machine { ControlLoop, Machine, Work }

const priorities: List<Text> = [
  "postponed request", "request", "tick", "irq", "timer", "worker", "call",
]

// One run of a piece of work. `order` is its place in the description.
pub data Task { kind: Text, name: Text, order: Int, left: Int, has_begun: Bool = false }

pub data Model {
  has_plan: Bool,  // Without one, no request waits, and the tick never stops.
  has_shield: Bool,

  // What the loop lost each nanosecond to, as in "irq camera", or "" if it wasn't lost.
  timeline: List<Text> = [],
  on_core: List<Task?> = [],  // What had the core in each nanosecond, calls too.
  ready: List<Task> = [],
  postponed: List<Task> = [],
  expired: List<Task> = [],      // These timers are waiting for a tick.
  runs: Map<Text, Int> = Map(),  // How many times each cause in the timeline began.
  held_time: Map<Text, Int> = Map(),
  tickless_time: Int = 0,
  skipped_ticks: Int = 0,
}

pub fn run_model(
  machine: Machine,
  cores: [Int],
  has_plan: Bool = true,
  has_shield: Bool = false,
) -> Model {
  var model = Model { has_plan, has_shield }
  for now in 0..machine.duration {
    model.receive_requests(machine, now)
    for i, chore in machine.chores {
      if cores[i] != machine.quiet_core or not is_due(chore.work, now) { continue }
      if chore.kind == :tick_timer {
        model.expired.push(task("timer", chore.work, i))
      } else {
        model.ready.push(task(chore.kind.name, chore.work, i))
      }
    }

    for i, call in machine.calls {
      is_stuck = model.ready.any(each => each.kind == "call" and each.name == call.name)
      if is_due(call, now) and not is_stuck { model.ready.push(task("call", call, i)) }
    }

    if now % machine.tick_period == 0 { model.tick(machine, model.needs(machine, cores, now), now) }

    needs = model.needs(machine, cores, now)
    if needs.is_empty() { model.tickless_time += 1 }
    for name, _ in needs { model.held_time.increment(name) }

    if not model.ready.is_empty() { model.ready.append(replace(edit model.postponed, [])) }
    model.run_one_nanosecond()
  }

  model
}

fn task(kind: Str, work: Work, order: Int) -> Task {
  Task { kind, name: work.name, order, left: work.cost }
}

pub fn is_due(work: Work, now: Int) -> Bool {
  first = work.schedule.first
  if work.schedule.until is some(until) and now >= until { return false }
  period = work.schedule.period else return now == first
  now >= first and (now - first) % period == 0
}

fn Model.receive_requests(edit self, machine: Machine, now: Int) {
  is_in_kernel = not @ready.is_empty()
  for i, request in machine.requests {
    is_ours = request.targets.has(machine.quiet_core)
    if not is_ours or not is_due(request.work, now) { continue }
    if is_in_kernel or request.urgency == :at_once or not @has_plan {
      @ready.push(task("request", request.work, i))
    } else if request.urgency == :can_wait or not @postponed.any(each => each.order == i) {
      @postponed.push(task("postponed request", request.work, i))
    }
  }
}

// Returns the name of each thing that needs the tick, with its reason.
fn Model.needs(self, machine: Machine, cores: [Int], now: Int) -> Map<Text, Text> {
  var needs = Map<Text, Text>()
  for each in @ready {
    if each.kind == "worker" { needs[each.name] = "task" }
  }

  for each in @expired { needs[each.name] = "timer" }
  for i, chore in machine.chores {
    if cores[i] == machine.quiet_core
        and chore.kind == :tick_timer
        and is_due_later(chore.work, now) {
      needs[chore.work.name] = "timer"
    }
  }

  for hold in machine.holds {
    if hold.from <= now < (hold.until else machine.duration) { needs[hold.name] = hold.reason.name }
  }

  needs
}

fn is_due_later(work: Work, now: Int) -> Bool {
  if work.schedule.period is none { return work.schedule.first > now }
  until = work.schedule.until else return true
  any later in now + 1..until { is_due(work, later) }
}

fn Model.tick(edit self, machine: Machine, needs: Map<Text, Text>, now: Int) {
  if @has_plan and needs.is_empty() { return }
  can_spare = needs.values().all(reason => reason == "profiler" or reason == "clock")
  if @has_shield and can_spare and is_in_a_window(machine, now) {
    @skipped_ticks += 1
    return
  }

  var reasons = List<Text>(), order = 0
  for bit, reason in ["task", "timer", "profiler", "clock"] {
    if not needs.values().has(reason) { continue }
    reasons.push(reason)
    order += 1 << bit
  }

  name = "tick for " + reasons.join("+")
  @ready.push(Task { kind: "tick", name, order, left: machine.tick_cost })
  @ready.append(replace(edit @expired, []))
}

fn is_in_a_window(machine: Machine, now: Int) -> Bool {
  control_loop = machine.control_loop else return false
  work = Work { name: "update", schedule: control_loop.schedule, cost: control_loop.cost }
  any due in 0..now + 1 { is_due(work, due) and now < due + control_loop.within }
}

fn Model.run_one_nanosecond(edit self) {
  at = @ready.find_min_by(each => (priority(each.kind), each.order)) else {
    @timeline.push("")
    @on_core.push(none)
    return
  }

  @on_core.push(@ready[at])
  edit running = @ready[at]
  cause = if running.kind == "call" { "" } else { "{running.kind} {running.name}" }
  if not running.has_begun { @runs.increment(cause) }
  @timeline.push(cause)
  running.has_begun = true
  running.left -= 1
  @ready.retain(each => each.left > 0)
}

fn priority(kind: Str) -> Int {
  priorities.find_where(each => each == kind) else panic("no such kind")
}

// Returns the work that hasn't been done, whatever it's waiting for.
pub fn Model.waiting(self) -> List<Task> { @ready + @postponed + @expired }

// Returns the length of each interruption.
pub fn Model.interruptions(self) -> List<Int> {
  @timeline.split_where(cause => cause == "").map(part => Int(part.size)).filter(size => size > 0)
}

// An update that was counted. `took` is from due to finished, and is none if it was missed.
pub data Update { due: Int, took: Int?, delayed_by: List<Task> }

pub fn Model.updates(self, control_loop: ControlLoop) -> List<Update> {
  work = Work { name: "update", schedule: control_loop.schedule, cost: control_loop.cost }
  var updates = List<Update>()
  for due in 0..@on_core.size {
    deadline = due + control_loop.within
    if not is_due(work, due) or deadline > @on_core.size { continue }
    var update = Update { due, took: none, delayed_by: [] }, left: Int = work.cost
    for now in due..deadline {
      if @on_core[now] is some(busy) {
        update.delayed_by.push(busy)
      } else {
        left -= 1
        if left == 0 { update.took = now + 1 - due }
      }
    }

    updates.push(update)
  }

  updates
}

pub fn most_missed_in_a_row(updates: [Update]) -> Int {
  updates.split_where(update => update.took is not none).map(row => row.size).max() else 0
}

pub data Blame { name: Text, kind: Text, order: Int, updates: Int, took: Int }

// Returns the causes of these missed updates, in the order that they're printed.
pub fn blame(missed: [Update]) -> List<Blame> {
  nanoseconds = missed.flat_map(update => update.delayed_by)
  var found = List<Blame>()
  for cause in nanoseconds {
    found.push_unique(Blame {
      name: cause.name,
      kind: cause.kind,
      order: cause.order,
      updates: missed.count(update => update.delayed_by.any(each => is_same_cause(each, cause))),
      took: nanoseconds.count(each => is_same_cause(each, cause)),
    })
  }

  found.sorted_by(each => (-each.took, priority(each.kind), each.order))
}

fn is_same_cause(a: Task, b: Task) -> Bool { a.kind == b.kind and a.name == b.name }
