// What a finished run promises about the machine that its user described. It's only for proofs,
// and joins the claims about the workload to those about the simulation.
import ./events { Item, kind_of }
import ./machine { Chore, Core, Machine, Request }
import ./simulation { Run, after_last_beat }
import ./workload { Workload, quiet_chores, quiet_items }

pub spec fn are_kept(machine: Machine, cores: [Core], workload: Workload, run: Run) -> Bool {
  run.ledger.now == machine.duration
    and has_every_chore(machine, cores, workload, run)
    and has_every_request(machine, workload, run)
    and postpones_only_with_leave(machine, workload)
}

// All that a chore on the quiet core had due is either charged to its name or queued.
spec fn has_every_chore(machine: Machine, cores: [Core], workload: Workload, run: Run) -> Bool {
  every i, chore in machine.chores {
    if cores.get(i) == machine.quiet_core { has_chore(machine, workload, run, chore) }
  }
}

spec fn has_chore(machine: Machine, workload: Workload, run: Run, chore: Chore) -> Bool {
  // A timer that expires after the run's last tick never fires. `Run.work_left` accounts for it.
  end = if chore.kind == :tick_timer {
    after_last_beat(machine.tick_period, machine.duration)
  } else {
    machine.duration
  }

  any id, job in workload.jobs {
    job.name == chore.work.name
      and job.kind == kind_of(chore.kind)
      and run.work(id) == chore.work.cost_before(end)
  }
}

// No request to the quiet core is dropped.
spec fn has_every_request(machine: Machine, workload: Workload, run: Run) -> Bool {
  every request in machine.requests {
    if request.targets.has(machine.quiet_core) {
      any source in workload.sources {
        source.item() == :request(request.work, request.urgency)
          and run.accounts_for(workload, source)
      }
    }
  }
}

spec fn postpones_only_with_leave(machine: Machine, workload: Workload) -> Bool {
  every id, job in workload.jobs {
    if id < workload.postponed_count {
      any request in machine.requests {
        request.work.name == job.name and request.urgency != :at_once
      }
    }
  }
}

pub proof fn keep(machine: Machine, cores: [Core], workload: Workload, run: Run) {
  require workload.is_for(machine, cores), run.is_finished(workload)
  claim are_kept(machine, cores, workload, run)

  prove every i, chore in machine.chores {
    if cores.get(i) == machine.quiet_core { has_chore(machine, workload, run, chore) }
  } by {
    chore_is_listed(machine, cores, i, machine.chores.size)
    item_has_source(machine, cores, workload, :chore(chore.work, chore.kind))
  }

  prove every request in machine.requests {
    if request.targets.has(machine.quiet_core) {
      any source in workload.sources { source.item() == :request(request.work, request.urgency) }
    }
  } by {
    item_has_source(machine, cores, workload, :request(request.work, request.urgency))
  }

  prove every source in workload.sources {
    if source.item() is :request(work, urgency) {
      any request in machine.requests { request.work == work and request.urgency == urgency }
    }
  } by {
    item_has_source(machine, cores, workload, source.item())
  }
}

proof fn chore_is_listed(machine: Machine, cores: [Core], i: Int, count: Int) {
  require 0 <= i < count <= machine.chores.size, cores.get(i) == machine.quiet_core
  claim any chore in quiet_chores(machine, cores, count) { identical(chore, machine.chores[i]) }

  if i < count - 1 { chore_is_listed(machine, cores, i, count - 1) }
}

proof fn item_has_source(machine: Machine, cores: [Core], workload: Workload, item: Item) {
  require workload.is_for(machine, cores)
  claim quiet_items(machine, cores).has(item)
    == any source in workload.sources { source.item() == item }
}
