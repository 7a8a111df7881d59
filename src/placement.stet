// Decides which core each chore runs on, and what that costs the other cores.
import ./machine { Chore, Core, Machine }

// Returns the core for each of the machine's chores. The heaviest chore leaves the quiet core
// first, and each goes to the least loaded core that it's allowed on.
pub fn place(machine: Machine) -> List<Core> {
  claim result.size == machine.chores.size

  // Pinned work is never moved.
  claim every i, chore in machine.chores {
    if chore.mobility is :pinned { result[i] == chore.core }
  }

  // Work only moves off the quiet core, and only to a core that it's allowed on.
  claim every i, chore in machine.chores {
    result[i] == chore.core
      or (chore.core == machine.quiet_core and may_go(machine, chore, result[i]))
  }

  // Whatever is left on the quiet core had nowhere to go.
  claim every i, chore in machine.chores {
    if result[i] == machine.quiet_core { is_stuck(machine, chore) }
  }

  var cores = first_cores(machine)
  var load = loads(machine, cores)
  order = heaviest_first(machine)
  for done, i in order {
    invariant every placed in order[..done] {
      if cores[placed] == machine.quiet_core { is_stuck(machine, machine.chores[placed]) }
    }

    chore = machine.chores[i]
    if chore.core != machine.quiet_core { continue }
    target = destination(machine, chore, load) else continue
    cores[i] = target
    load[target] += chore.work.demand(machine.duration)
  }

  cores
}

spec fn may_go(machine: Machine, chore: Chore, core: Int) -> Bool {
  0 <= core < machine.core_count
    and core != machine.quiet_core
    and chore.mobility is :moves_to(allowed)
    and allowed.has(core)
}

spec fn is_stuck(machine: Machine, chore: Chore) -> Bool {
  every core in 0..machine.core_count { not may_go(machine, chore, core) }
}

// Returns the core that each chore is on before anything is moved.
pub fn first_cores(machine: Machine) -> List<Core> { machine.chores.map(chore => chore.core) }

// Returns the chores' positions. Chores of the same weight stay in the order they were written.
fn heaviest_first(machine: Machine) -> List<Size> {
  claim every i in result { i < machine.chores.size }
  claim every i in 0..machine.chores.size { result.has(i) }

  weights = machine.chores.map(chore => chore.work.demand(machine.duration))
  var order: List<Size> = List.filled_by(weights.size, i => i)
  order.sort_with((a, b) => weights[a] > weights[b])
  order
}

// Returns the least loaded core that a chore can leave the quiet core for, or the lowest of
// several.
fn destination(machine: Machine, chore: Chore, load: [i128]) -> Core? {
  claim if result is some(core) { may_go(machine, chore, core) } else { is_stuck(machine, chore) }

  :moves_to(allowed) = chore.mobility else return none
  var best: Core? = none
  for core in 0..machine.core_count {
    if core == machine.quiet_core or not allowed.has(core) { continue }
    if best is some(other) and load[other] <= load[core] { continue }
    best = core
  }

  best
}

// Returns the kernel work that comes due on each core during the run, if the chores are on `cores`
// and the tick never stops.
pub fn loads(machine: Machine, cores: [Core]) -> List<i128> {
  require cores.size == machine.chores.size

  ticks = i128(machine.duration.ceil_div(machine.tick_period)) * machine.tick_cost
  var load = List.filled(machine.core_count, ticks)
  for i, chore in machine.chores { load[cores[i]] += chore.work.demand(machine.duration) }

  for request in machine.requests {
    demand = request.work.demand(machine.duration)
    for core in 0..machine.core_count {
      if request.targets.has(core) { load[core] += demand }
    }
  }

  load
}
