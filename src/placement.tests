import bitset { BitSet }
import ./machine { Mobility, Work }
import ./nanos { Span }

// It comes due ten times in a run.
fn work(cost: Span) -> Work {
  Work { name: "work", schedule: Schedule { period: 100 }, cost }
}

fn irq(core: Core, cost: Span, mobility: Mobility = :moves_to(BitSet.of([0, 1, 2, 3]))) -> Chore {
  Chore { work: work(cost), kind: :irq, core, mobility }
}

// Core 3 is the quiet one, and the tick costs each core 4 ns in all.
fn four_cores(chores: List<Chore>, requests: List<Request> = []) -> Machine {
  Machine {
    core_count: 4,
    quiet_core: 3,
    duration: 1000,
    tick_period: 300,
    tick_cost: 1,
    chores,
    requests,
  }
}

test "work stays if it's pinned, has nowhere to go or is already out of the way" {
  chores = [irq(3, 5, :pinned), irq(3, 5, :moves_to(BitSet.of([3]))), irq(2, 50), irq(2, 50)]
  expect place(four_cores(chores)) == [3, 3, 2, 2]
}

test "the heaviest work goes first, to the least loaded core" {
  machine = four_cores([irq(3, 1), irq(3, 9), irq(3, 5), irq(0, 7)])
  expect place(machine) == [2, 1, 2, 0]
  expect loads(machine, first_cores(machine)) == [74, 4, 4, 154]
  expect loads(machine, place(machine)) == [74, 94, 64, 4]
}

test "ties go to the earlier chore and the lower core" {
  expect place(four_cores([irq(3, 5), irq(3, 5), irq(3, 5), irq(3, 5)])) == [0, 1, 2, 0]
}

test "work goes to a busy core if that's the only one allowed" {
  expect place(four_cores([irq(1, 100), irq(3, 5, :moves_to(BitSet.of([1])))])) == [1, 1]
}

test "a request loads each target once, even if it's named twice" {
  targets = BitSet.of([0, 1, 1])
  machine = four_cores([irq(3, 1)], [Request { work: work(2), targets, urgency: :at_once }])
  expect place(machine) == [2]
  expect loads(machine, place(machine)) == [24, 24, 14, 4]
}

test "each other core's change in load" {
  machine = four_cores([irq(3, 9), irq(3, 5), irq(3, 2, :pinned), irq(0, 7)])
  expect load_changes(machine, place(machine)) == [
    LoadChange { core: 0, before: 74, added: 0, after: 74 },
    LoadChange { core: 1, before: 4, added: 90, after: 94 },
    LoadChange { core: 2, before: 4, added: 50, after: 54 },
  ]
}
