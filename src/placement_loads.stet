// Works out each core's load, and what a placement adds to it.
part of placement

// Returns the kernel work that comes due on each core during the run, if the chores are on `cores`
// and the tick never stops.
fn loads(machine: Machine, cores: [Core]) -> List<i128> {
  require cores.size == machine.chores.size
  claim result.size == machine.core_count
  claim every core, load in result { load == core_load(machine, cores, core) }

  beats = Schedule { period: machine.tick_period }.count_before(machine.duration)
  ticks = i128(beats) * machine.tick_cost
  var load = List.filled(machine.core_count, ticks)
  for i, chore in machine.chores {
    invariant every core, each in load { each == ticks + chore_load(machine, cores, core, i) }

    load[cores[i]] += chore.work.demand(machine.duration)
  }

  spec without_requests = load
  for done, request in machine.requests {
    invariant every core, each in load {
      each
        == without_requests[core] + request_load(machine.requests[..done], machine.duration, core)
    }

    demand = request.work.demand(machine.duration)
    for core in 0..machine.core_count {
      if request.targets.has(core) { load[core] += demand }
    }
  }

  load
}

pub data LoadChange { core: Core, before: i128, added: i128, after: i128 }

// Returns how moving the chores to `cores` changes the load on each core but the quiet one.
pub fn load_changes(machine: Machine, cores: [Core]) -> List<LoadChange> {
  proved require is_allowed(machine, cores)
  spec count = machine.chores.size
  claim result.size == machine.core_count - 1
  claim every i, change in result { change.core == i + Int(i >= machine.quiet_core) }

  // Each core gains exactly the work that was moved to it.
  claim every change in result {
    change.added == moved_to(machine, cores, change.core, count)
      and change.after == change.before + change.added
      and change.after == core_load(machine, cores, change.core)
  }

  // No work that left the quiet core goes missing, or is counted twice.
  claim result.sum(change => change.added)
    == range_list(0, count)
      .sum(i => if has_left(machine, cores, i) { cost_of(machine, i) } else { 0 })

  before = loads(machine, first_cores(machine))
  after = loads(machine, cores)
  var changes = List<LoadChange>()
  for core in 0..machine.core_count {
    invariant changes.size == core - Int(core > machine.quiet_core)
    invariant changes.sum(change => change.added) == moved_below(machine, cores, core, count)

    proof gain_is_what_moved(machine, cores, core, count)
    proof moved_below_next(machine, cores, core, count)
    if core == machine.quiet_core { continue }
    changes.push(LoadChange {
      core,
      before: before[core],
      added: after[core] - before[core],
      after: after[core],
    })
  }

  proof all_moved_below(machine, cores, count)
  changes
}
