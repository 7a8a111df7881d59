// Lemmas about the load that placement moves.
part of placement

// The work among the first `count` chores that left the quiet core for one below `limit`.
spec fn moved_below(machine: Machine, cores: [Core], limit: Int, count: Int) -> Int {
  claim if limit == 0 { result == 0 }

  range_list(0, count).sum(i => {
    if has_left(machine, cores, i) and cores.get(i) is some(core) and core < limit {
      cost_of(machine, i)
    } else {
      0
    }
  })
}

proof fn gain_is_what_moved(machine: Machine, cores: [Core], core: Int, count: Int) {
  require is_allowed(machine, cores), 0 <= count <= cores.size
  claim if core != machine.quiet_core {
    chore_load(machine, cores, core, count)
      == chore_load(machine, machine.chores.map(chore => chore.core), core, count)
        + moved_to(machine, cores, core, count)
  }
}

proof fn moved_below_next(machine: Machine, cores: [Core], core: Int, count: Int) {
  claim moved_below(machine, cores, core + 1, count)
    == moved_below(machine, cores, core, count) + moved_to(machine, cores, core, count)
  claim moved_to(machine, cores, machine.quiet_core, count) == 0
}

proof fn all_moved_below(machine: Machine, cores: [Core], count: Int) {
  require is_allowed(machine, cores), 0 <= count <= cores.size
  claim moved_below(machine, cores, machine.core_count, count) == range_list(0, count).sum(i => {
    if has_left(machine, cores, i) { cost_of(machine, i) } else { 0 }
  })
}
