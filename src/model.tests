// A slow and obvious quiet core, written from README.md. It steps through a run one nanosecond at
// a time, and calls none of the program's code.
import ./machine { Machine, Work }

const priorities: List<Text> = ["request", "irq", "timer", "worker", "call"]

// One run of a piece of work. `order` is its place in the description.
pub data Task { kind: Text, name: Text, order: Int, left: Int }

pub data Model {
  // What the loop lost each nanosecond to, as in "irq camera", or "" if it wasn't lost.
  timeline: List<Text> = [],
  ready: List<Task> = [],
}

pub fn run_model(machine: Machine, cores: [Int]) -> Model {
  var model = Model {}
  for now in 0..machine.duration {
    model.receive_requests(machine, now)
    for i, chore in machine.chores {
      if cores[i] != machine.quiet_core or not is_due(chore.work, now) { continue }
      kind = if chore.kind == :tick_timer { "timer" } else { chore.kind.name }
      model.ready.push(task(kind, chore.work, i))
    }

    for i, call in machine.calls {
      if is_due(call, now) { model.ready.push(task("call", call, i)) }
    }

    model.run_one_nanosecond()
  }

  model
}

fn task(kind: Str, work: Work, order: Int) -> Task {
  Task { kind, name: work.name, order, left: work.cost }
}

fn is_due(work: Work, now: Int) -> Bool {
  first = work.schedule.first
  if work.schedule.until is some(until) and now >= until { return false }
  period = work.schedule.period else return now == first
  now >= first and (now - first) % period == 0
}

fn Model.receive_requests(edit self, machine: Machine, now: Int) {
  for i, request in machine.requests {
    is_ours = request.targets.ranges.any(range => range.first <= machine.quiet_core <= range.last)
    if is_ours and is_due(request.work, now) { @ready.push(task("request", request.work, i)) }
  }
}

fn Model.run_one_nanosecond(edit self) {
  at = @ready.find_min_by(each => (priority(each.kind), each.order)) else return @timeline.push("")
  edit running = @ready[at]
  @timeline.push(if running.kind == "call" { "" } else { "{running.kind} {running.name}" })
  running.left -= 1
  @ready.retain(each => each.left > 0)
}

fn priority(kind: Str) -> Int {
  priorities.find_where(each => each == kind) else panic("no such kind")
}
