// Decides which core each chore runs on, and what that costs the other cores.
part proofs/placement

import ./machine { Chore, Core, Machine, Request }
import ./schedule { Schedule }

// Returns the core for each of the machine's chores. Those that have only one core to go to leave
// the quiet core first. The rest follow heaviest first, each to the least loaded core that it's
// allowed on.
pub fn place(machine: Machine) -> List<Core> {
  claim result.size == machine.chores.size

  // Pinned work is never moved.
  claim every i, chore in machine.chores {
    if chore.mobility is :pinned { result[i] == chore.core }
  }

  // Work only moves off the quiet core, and only to a core that it's allowed on.
  claim is_allowed(machine, result)

  // Whatever is left on the quiet core had nowhere to go.
  claim every i, chore in machine.chores {
    if result[i] == machine.quiet_core { is_stuck(machine, chore) }
  }

  // Work that has a choice takes the least loaded core, once all the work that has none is counted.
  claim every i in 0..machine.chores.size {
    if has_choice(machine, i) { took_least_loaded(machine, result, i) }
  }

  var cores = after_forced_moves(machine)
  var load = loads(machine, cores)
  order = heaviest_first(machine)
  for done, i in order {
    invariant every placed in order[..done] {
      if cores[placed] == machine.quiet_core { is_stuck(machine, machine.chores[placed]) }
    }

    // The chores that are still to move can't change the load that an earlier one saw.
    invariant is_under_way(machine, cores, order[done..])
    invariant every core, each in load {
      if core != machine.quiet_core { each == core_load(machine, cores, core) }
    }

    if cores[i] != machine.quiet_core { continue }
    chore = machine.chores[i]
    target = destination(machine, chore, load) else continue
    proof move_next(machine, cores, order[done..], target)
    cores[i] = target
    load[target] += chore.work.demand(machine.duration)
  }

  cores
}

pub spec fn is_allowed(machine: Machine, cores: [Core]) -> Bool {
  cores.size == machine.chores.size and every i, chore in machine.chores {
    cores[i] == chore.core
      or (chore.core == machine.quiet_core and may_go(machine, chore, cores[i]))
  }
}

spec fn may_go(machine: Machine, chore: Chore, core: Int) -> Bool {
  0 <= core < machine.core_count
    and core != machine.quiet_core
    and chore.mobility is :moves_to(allowed)
    and allowed.has(core)
}

spec fn is_stuck(machine: Machine, chore: Chore) -> Bool {
  every core in 0..machine.core_count { not may_go(machine, chore, core) }
}

// Whether chore `i` began on the quiet core, and has two or more cores to go to.
spec fn has_choice(machine: Machine, i: Int) -> Bool {
  machine.chores.get(i) is some(chore)
    and chore.core == machine.quiet_core
    and any low in 0..machine.core_count {
      may_go(machine, chore, low)
        and any high in low + 1..machine.core_count { may_go(machine, chore, high) }
    }
}

// Whether chore `a` is heavier than `b`, or is as heavy and was described first.
spec fn outranks(machine: Machine, a: Int, b: Int) -> Bool {
  cost_of(machine, a) > cost_of(machine, b)
    or (cost_of(machine, a) == cost_of(machine, b) and a < b)
}

// The load on `core` when chore `i` chooses. It leaves out only the work that chooses later.
spec fn load_seen_by(machine: Machine, cores: [Core], i: Int, core: Int) -> Int {
  tick_load(machine)
    + request_load(machine.requests, machine.duration, core)
    + range_list(0, machine.chores.size).sum(other => {
      is_there_first = not has_choice(machine, other) or outranks(machine, other, i)
      if cores.get(other) == core and is_there_first { cost_of(machine, other) } else { 0 }
    })
}

// Whether chore `i` is on the least loaded core that it could go to, or the lowest of several.
spec fn took_least_loaded(machine: Machine, cores: [Core], i: Int) -> Bool {
  machine.chores.get(i) is some(chore)
    and cores.get(i) is some(chosen)
    and every core in 0..machine.core_count {
      if may_go(machine, chore, core) {
        (load_seen_by(machine, cores, i, chosen), chosen)
          <= (load_seen_by(machine, cores, i, core), core)
      }
    }
}

// Returns the core that each chore is on before anything is moved.
pub fn first_cores(machine: Machine) -> List<Core> { machine.chores.map(chore => chore.core) }

// Returns the core that each chore is on once those that have only one core to go to have left the
// quiet core.
fn after_forced_moves(machine: Machine) -> List<Core> {
  claim is_allowed(machine, result)
  claim every i, chore in machine.chores {
    if chore.core == machine.quiet_core {
      (result[i] == machine.quiet_core) == (is_stuck(machine, chore) or has_choice(machine, i))
    }
  }

  machine.chores.map(chore => {
    if chore.core != machine.quiet_core { return chore.core }
    only_choice(machine, chore) else chore.core
  })
}

// Returns the core that a chore can leave the quiet core for, if there's exactly one.
fn only_choice(machine: Machine, chore: Chore) -> Core? {
  first = try next_choice(machine, chore, 0)
  if next_choice(machine, chore, first + 1) is none { first } else { none }
}

// Returns the lowest core from `start` on that a chore can leave the quiet core for.
fn next_choice(machine: Machine, chore: Chore, start: Int) -> Core? {
  claim if result is some(core) { core >= start and may_go(machine, chore, core) }
  claim every core in start..(result else machine.core_count) { not may_go(machine, chore, core) }

  :moves_to(allowed) = chore.mobility else return none
  var core = try allowed.first_from(start)
  if core == machine.quiet_core { core = try allowed.first_from(core + 1) }
  if core < machine.core_count { core } else { none }
}

// Returns the chores' positions. Chores of the same weight stay in the order they were written.
fn heaviest_first(machine: Machine) -> List<Size> {
  claim every i in result { i < machine.chores.size }
  claim every i in 0..machine.chores.size { result.has(i) }
  claim is_ranked(machine, result)

  weights = machine.chores.map(chore => chore.work.demand(machine.duration))
  var order: List<Size> = List.filled_by(weights.size, i => i)
  order.sort_with((a, b) => weights[a] > weights[b])
  order
}

// Returns the least loaded core that a chore can leave the quiet core for, or the lowest of
// several.
fn destination(machine: Machine, chore: Chore, load: [i128]) -> Core? {
  require load.size == machine.core_count
  claim if result is some(core) { may_go(machine, chore, core) } else { is_stuck(machine, chore) }
  claim if result is some(chosen) {
    every core in 0..machine.core_count {
      if may_go(machine, chore, core) { (load[chosen], chosen) <= (load[core], core) }
    }
  }

  :moves_to(allowed) = chore.mobility else return none
  var best: Core? = none
  for core in 0..machine.core_count {
    if core == machine.quiet_core or not allowed.has(core) { continue }
    if best is some(other) and load[other] <= load[core] { continue }
    best = core
  }

  best
}

// Returns the kernel work that comes due on each core during the run, if the chores are on `cores`
// and the tick never stops.
fn loads(machine: Machine, cores: [Core]) -> List<i128> {
  require cores.size == machine.chores.size
  claim result.size == machine.core_count
  claim every core, load in result {
    load
      == tick_load(machine)
        + chore_load(machine, cores, core, machine.chores.size)
        + request_load(machine.requests, machine.duration, core)
  }

  beats = Schedule { period: machine.tick_period }.count_before(machine.duration)
  ticks = i128(beats) * machine.tick_cost
  var load = List.filled(machine.core_count, ticks)
  for i, chore in machine.chores {
    invariant every core, each in load { each == ticks + chore_load(machine, cores, core, i) }

    load[cores[i]] += chore.work.demand(machine.duration)
  }

  spec without_requests = load
  for done, request in machine.requests {
    invariant every core, each in load {
      each
        == without_requests[core] + request_load(machine.requests[..done], machine.duration, core)
    }

    demand = request.work.demand(machine.duration)
    for core in 0..machine.core_count {
      if request.targets.has(core) { load[core] += demand }
    }
  }

  load
}

spec fn tick_load(machine: Machine) -> Int {
  Schedule { period: machine.tick_period }.times_before(machine.duration) * machine.tick_cost
}

// The load that the first `count` chores put on `core`.
spec fn chore_load(machine: Machine, cores: [Core], core: Int, count: Int) -> Int {
  range_list(0, count).sum(i => if cores.get(i) == core { cost_of(machine, i) } else { 0 })
}

spec fn request_load(requests: [Request], end: Int, core: Int) -> Int {
  requests.sum(each => if each.targets.has(core) { each.work.cost_before(end) } else { 0 })
}

spec fn cost_of(machine: Machine, i: Int) -> Int {
  if machine.chores.get(i) is some(chore) { chore.work.cost_before(machine.duration) } else { 0 }
}

// Whether chore `i` began on the quiet core, and is now on another.
spec fn has_left(machine: Machine, cores: [Core], i: Int) -> Bool {
  machine.chores.get(i)?.core == machine.quiet_core and cores.get(i) != machine.quiet_core
}

// The work among the first `count` chores that left the quiet core for `core`.
spec fn moved_to(machine: Machine, cores: [Core], core: Int, count: Int) -> Int {
  range_list(0, count).sum(i => {
    if has_left(machine, cores, i) and cores.get(i) == core { cost_of(machine, i) } else { 0 }
  })
}

pub data LoadChange { core: Core, before: i128, added: i128, after: i128 }

// Returns how moving the chores to `cores` changes the load on each core but the quiet one.
pub fn load_changes(machine: Machine, cores: [Core]) -> List<LoadChange> {
  proved require is_allowed(machine, cores)
  spec count = machine.chores.size
  claim result.size == machine.core_count - 1
  claim every i, change in result { change.core == i + Int(i >= machine.quiet_core) }

  // Each core gains exactly the work that was moved to it.
  claim every change in result {
    change.added == moved_to(machine, cores, change.core, count)
      and change.after == change.before + change.added
      and change.after
        == tick_load(machine)
          + chore_load(machine, cores, change.core, count)
          + request_load(machine.requests, machine.duration, change.core)
  }

  // No work that left the quiet core goes missing, or is counted twice.
  claim result.sum(change => change.added)
    == range_list(0, count)
      .sum(i => if has_left(machine, cores, i) { cost_of(machine, i) } else { 0 })

  before = loads(machine, first_cores(machine))
  after = loads(machine, cores)
  var changes = List<LoadChange>()
  for core in 0..machine.core_count {
    invariant changes.size == core - Int(core > machine.quiet_core)
    invariant changes.sum(change => change.added) == moved_below(machine, cores, core, count)

    proof gain_is_what_moved(machine, cores, core, count)
    proof moved_below_next(machine, cores, core, count)
    if core == machine.quiet_core { continue }
    changes.push(LoadChange {
      core,
      before: before[core],
      added: after[core] - before[core],
      after: after[core],
    })
  }

  proof all_moved_below(machine, cores, count)
  changes
}
