// Decides which core each chore runs on.
part placement_loads, placement_rules, proofs/placement

import ./machine { Chore, Core, Machine, Request }
import ./schedule { Schedule }

// Returns the core for each of the machine's chores. Those that have only one core to go to leave
// the quiet core first. The rest follow heaviest first, each to the least loaded core that it's
// allowed on.
pub fn place(machine: Machine) -> List<Core> {
  claim result.size == machine.chores.size

  // Pinned work is never moved.
  claim every i, chore in machine.chores {
    if chore.mobility is :pinned { result[i] == chore.core }
  }

  // Work only moves off the quiet core, and only to a core that it's allowed on.
  claim is_allowed(machine, result)

  // Whatever is left on the quiet core had nowhere to go.
  claim every i, chore in machine.chores {
    if result[i] == machine.quiet_core { is_stuck(machine, chore) }
  }

  // Work that has a choice takes the least loaded core, once all the work that has none is counted.
  claim every i in 0..machine.chores.size {
    if has_choice(machine, i) { took_least_loaded(machine, result, i) }
  }

  var cores = after_forced_moves(machine)
  var load = loads(machine, cores)
  order = heaviest_first(machine)
  for done, i in order {
    invariant every placed in order[..done] {
      if cores[placed] == machine.quiet_core { is_stuck(machine, machine.chores[placed]) }
    }

    // The chores that are still to move can't change the load that an earlier one saw.
    invariant is_under_way(machine, cores, order[done..])
    invariant every core, each in load {
      if core != machine.quiet_core { each == core_load(machine, cores, core) }
    }

    if cores[i] != machine.quiet_core { continue }
    chore = machine.chores[i]
    target = destination(machine, chore, load) else continue
    proof move_next(machine, cores, order[done..], target)
    cores[i] = target
    load[target] += chore.work.demand(machine.duration)
  }

  cores
}

// Returns the core that each chore is on before anything is moved.
pub fn first_cores(machine: Machine) -> List<Core> { machine.chores.map(chore => chore.core) }

// Returns the core that each chore is on once those that have only one core to go to have left the
// quiet core.
fn after_forced_moves(machine: Machine) -> List<Core> {
  claim is_allowed(machine, result)
  claim every i, chore in machine.chores {
    if chore.core == machine.quiet_core {
      (result[i] == machine.quiet_core) == (is_stuck(machine, chore) or has_choice(machine, i))
    }
  }

  machine.chores.map(chore => {
    if chore.core != machine.quiet_core { return chore.core }
    only_choice(machine, chore) else chore.core
  })
}

// Returns the core that a chore can leave the quiet core for, if there's exactly one.
fn only_choice(machine: Machine, chore: Chore) -> Core? {
  first = try next_choice(machine, chore, 0)
  if next_choice(machine, chore, first + 1) is none { first } else { none }
}

// Returns the lowest core from `start` on that a chore can leave the quiet core for.
fn next_choice(machine: Machine, chore: Chore, start: Int) -> Core? {
  claim if result is some(core) { core >= start and may_go(machine, chore, core) }
  claim every core in start..(result else machine.core_count) { not may_go(machine, chore, core) }

  :moves_to(allowed) = chore.mobility else return none
  var core = try allowed.first_from(start)
  if core == machine.quiet_core { core = try allowed.first_from(core + 1) }
  if core < machine.core_count { core } else { none }
}

// Returns the chores' positions. Chores of the same weight stay in the order they were written.
fn heaviest_first(machine: Machine) -> List<Size> {
  claim every i in result { i < machine.chores.size }
  claim every i in 0..machine.chores.size { result.has(i) }
  claim is_ranked(machine, result)

  weights = machine.chores.map(chore => chore.work.demand(machine.duration))
  var order: List<Size> = List.filled_by(weights.size, i => i)
  order.sort_with((a, b) => weights[a] > weights[b])
  order
}

// Returns the least loaded core that a chore can leave the quiet core for, or the lowest of
// several.
fn destination(machine: Machine, chore: Chore, load: [i128]) -> Core? {
  require load.size == machine.core_count
  claim if result is some(core) { may_go(machine, chore, core) } else { is_stuck(machine, chore) }
  claim if result is some(chosen) {
    every core in 0..machine.core_count {
      if may_go(machine, chore, core) { (load[chosen], chosen) <= (load[core], core) }
    }
  }

  :moves_to(allowed) = chore.mobility else return none
  var best: Core? = none
  for core in 0..machine.core_count {
    if core == machine.quiet_core or not allowed.has(core) { continue }
    if best is some(other) and load[other] <= load[core] { continue }
    best = core
  }

  best
}
