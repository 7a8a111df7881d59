// Lemmas about the load that placement moves.
part of placement

// The work among the first `count` chores that left the quiet core for one below `limit`.
spec fn moved_below(machine: Machine, cores: [Core], limit: Int, count: Int) -> Int {
  claim if limit == 0 { result == 0 }

  range_list(0, count).sum(i => {
    if has_left(machine, cores, i) and cores.get(i) is some(core) and core < limit {
      cost_of(machine, i)
    } else {
      0
    }
  })
}

proof fn gain_is_what_moved(machine: Machine, cores: [Core], core: Int, count: Int) {
  require is_allowed(machine, cores), 0 <= count <= cores.size
  claim if core != machine.quiet_core {
    chore_load(machine, cores, core, count)
      == chore_load(machine, machine.chores.map(chore => chore.core), core, count)
        + moved_to(machine, cores, core, count)
  }
}

proof fn moved_below_next(machine: Machine, cores: [Core], core: Int, count: Int) {
  claim moved_below(machine, cores, core + 1, count)
    == moved_below(machine, cores, core, count) + moved_to(machine, cores, core, count)
  claim moved_to(machine, cores, machine.quiet_core, count) == 0
}

proof fn all_moved_below(machine: Machine, cores: [Core], count: Int) {
  require is_allowed(machine, cores), 0 <= count <= cores.size
  claim moved_below(machine, cores, machine.core_count, count) == range_list(0, count).sum(i => {
    if has_left(machine, cores, i) { cost_of(machine, i) } else { 0 }
  })
}

spec fn is_ranked(machine: Machine, order: [Size]) -> Bool {
  every late in 0..order.size {
    every early in 0..late { not outranks(machine, order[late], order[early]) }
  }
}

// Each chore that has chosen its core chose well, and ahead of those that are `waiting`.
spec fn is_under_way(machine: Machine, cores: [Core], waiting: [Size]) -> Bool {
  every i, core in cores {
    if has_choice(machine, i) and core != machine.quiet_core {
      took_least_loaded(machine, cores, i)
        and every later in waiting { not outranks(machine, later, i) }
    }
  }
}

// The first chore that's waiting sees each core's whole load, and no earlier chore sees it move.
proof fn move_next(machine: Machine, cores: [Core], waiting: [Size], target: Core) {
  require cores.size == machine.chores.size, waiting.size > 0, waiting[0] < cores.size

  spec i = waiting[0]

  require cores[i] == machine.quiet_core, has_choice(machine, i)
  require is_ranked(machine, waiting), is_under_way(machine, cores, waiting)
  require may_go(machine, machine.chores[i], target)
  require every core in 0..machine.core_count {
    if may_go(machine, machine.chores[i], core) {
      (core_load(machine, cores, target), target) <= (core_load(machine, cores, core), core)
    }
  }

  claim is_under_way(machine, cores.with_item_at(i, target), waiting[1..])

  spec moved = cores.with_item_at(i, target)
  prove every core in 0..machine.core_count {
    if core != machine.quiet_core {
      load_seen_by(machine, cores, i, core) == core_load(machine, cores, core)
    }
  } by {
    sees_whole_load(machine, cores, i, core)
  }

  prove every other in 0..cores.size {
    if not outranks(machine, i, other) {
      every core in 0..machine.core_count {
        load_seen_by(machine, moved, other, core) == load_seen_by(machine, cores, other, core)
      }
    }
  }

  prove took_least_loaded(machine, moved, i)
}

proof fn sees_whole_load(machine: Machine, cores: [Core], i: Int, core: Int) {
  require every other, each in cores {
    if each == core and has_choice(machine, other) { outranks(machine, other, i) }
  }

  claim load_seen_by(machine, cores, i, core) == core_load(machine, cores, core)
}
