// The words that the claims use for the rules about placement and the cores' loads.
part of placement

pub spec fn is_allowed(machine: Machine, cores: [Core]) -> Bool {
  cores.size == machine.chores.size and every i, chore in machine.chores {
    cores[i] == chore.core
      or (chore.core == machine.quiet_core and may_go(machine, chore, cores[i]))
  }
}

spec fn may_go(machine: Machine, chore: Chore, core: Int) -> Bool {
  0 <= core < machine.core_count
    and core != machine.quiet_core
    and chore.mobility is :moves_to(allowed)
    and allowed.has(core)
}

spec fn is_stuck(machine: Machine, chore: Chore) -> Bool {
  every core in 0..machine.core_count { not may_go(machine, chore, core) }
}

// Whether chore `i` began on the quiet core, and has two or more cores to go to.
spec fn has_choice(machine: Machine, i: Int) -> Bool {
  machine.chores.get(i) is some(chore)
    and chore.core == machine.quiet_core
    and any low in 0..machine.core_count {
      may_go(machine, chore, low)
        and any high in low + 1..machine.core_count { may_go(machine, chore, high) }
    }
}

// Whether chore `a` is heavier than `b`, or is as heavy and was described first.
spec fn outranks(machine: Machine, a: Int, b: Int) -> Bool {
  cost_of(machine, a) > cost_of(machine, b)
    or (cost_of(machine, a) == cost_of(machine, b) and a < b)
}

// The load on `core` when chore `i` chooses. It leaves out only the work that chooses later.
spec fn load_seen_by(machine: Machine, cores: [Core], i: Int, core: Int) -> Int {
  tick_load(machine)
    + request_load(machine.requests, machine.duration, core)
    + range_list(0, machine.chores.size).sum(other => {
      is_there_first = not has_choice(machine, other) or outranks(machine, other, i)
      if cores.get(other) == core and is_there_first { cost_of(machine, other) } else { 0 }
    })
}

// Whether chore `i` is on the least loaded core that it could go to, or the lowest of several.
spec fn took_least_loaded(machine: Machine, cores: [Core], i: Int) -> Bool {
  machine.chores.get(i) is some(chore)
    and cores.get(i) is some(chosen)
    and every core in 0..machine.core_count {
      if may_go(machine, chore, core) {
        (load_seen_by(machine, cores, i, chosen), chosen)
          <= (load_seen_by(machine, cores, i, core), core)
      }
    }
}

// A core's whole load, if the chores are on `cores` and the tick never stops.
spec fn core_load(machine: Machine, cores: [Core], core: Int) -> Int {
  tick_load(machine)
    + chore_load(machine, cores, core, machine.chores.size)
    + request_load(machine.requests, machine.duration, core)
}

spec fn tick_load(machine: Machine) -> Int {
  Schedule { period: machine.tick_period }.times_before(machine.duration) * machine.tick_cost
}

// The load that the first `count` chores put on `core`.
spec fn chore_load(machine: Machine, cores: [Core], core: Int, count: Int) -> Int {
  range_list(0, count).sum(i => if cores.get(i) == core { cost_of(machine, i) } else { 0 })
}

spec fn request_load(requests: [Request], end: Int, core: Int) -> Int {
  requests.sum(each => if each.targets.has(core) { each.work.cost_before(end) } else { 0 })
}

spec fn cost_of(machine: Machine, i: Int) -> Int {
  if machine.chores.get(i) is some(chore) { chore.work.cost_before(machine.duration) } else { 0 }
}

// Whether chore `i` began on the quiet core, and is now on another.
spec fn has_left(machine: Machine, cores: [Core], i: Int) -> Bool {
  machine.chores.get(i)?.core == machine.quiet_core and cores.get(i) != machine.quiet_core
}

// The work among the first `count` chores that left the quiet core for `core`.
spec fn moved_to(machine: Machine, cores: [Core], core: Int, count: Int) -> Int {
  range_list(0, count).sum(i => {
    if has_left(machine, cores, i) and cores.get(i) == core { cost_of(machine, i) } else { 0 }
  })
}
