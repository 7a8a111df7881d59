// The words that `print_plan`'s claims use for what each section is given.
part of main

// Whether a section is given this machine, and the placement that was last made for it.
spec fn is_placement(machine: Machine, shown: Machine, cores: [Core]) -> Bool {
  identical(shown, machine) and last placement.place(machine) returned placed and placed == cores
}

// Whether it's a run of the machine as it was placed, with the shield only if that was asked for.
spec fn is_planned(machine: Machine, has_shield: Bool, outcome: Outcome) -> Bool {
  last placement.place(machine) returned cores
    and outcome.workload.is_for(machine, cores)
    and outcome.workload.has_shield() == has_shield
    and promises.are_kept(machine, cores, outcome.workload, outcome.run)
}

// Whether it's also the very run that Disturbances listed.
spec fn is_listed(machine: Machine, has_shield: Bool, outcome: Outcome) -> Bool {
  is_planned(machine, has_shield, outcome)
    and last report.disturbance_section(listed) returned _
    and identical(listed, outcome)
}

// Whether these are that run's updates, judged for the machine's loop up to the end of the run.
spec fn are_listed_updates(machine: Machine, updates: Updates) -> Bool {
  machine.control_loop == updates.control_loop
    and updates.is_exact_at(machine.duration)
    and last report.disturbance_section(listed) returned _
    and identical(listed.run.updates, updates)
}

// Whether one is the machine's run with no plan, and the other is the one whose backlog was listed.
spec fn is_comparison(machine: Machine, unplanned: Outcome, planned: Outcome) -> Bool {
  last baseline.workload(machine) returned made
    and identical(made, unplanned.workload)
    and last report.backlog_section(listed) returned _
    and identical(listed, planned)
}
