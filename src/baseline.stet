// What the quiet core would run with no plan, for the plan to be compared with.
import ./machine { Hold, Machine, Request }
import ./placement
import ./workload { Workload }

// Nothing moves, no request is postponed or merged, and the tick never stops.
pub fn workload(machine: Machine) -> Workload {
  unplanned = Machine {
    ..machine,
    requests: machine.requests.map(request => Request { ..request, urgency: :at_once }),

    // Any reason would do, since the comparison doesn't name causes.
    holds: [Hold { name: "no plan", reason: :clock, from: 0, until: none }],
  }

  Workload(unplanned, placement.first_cores(machine))
}
