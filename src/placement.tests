import bitset { BitSet }
import random
import ./machine { Mobility, Work }
import ./nanos { Span }

// It comes due ten times in a run.
fn work(cost: Span) -> Work {
  Work { name: "work", schedule: Schedule { period: 100 }, cost }
}

fn irq(core: Core, cost: Span, mobility: Mobility = :moves_to(BitSet.of([0, 1, 2, 3]))) -> Chore {
  Chore { work: work(cost), kind: :irq, core, mobility }
}

// Core 3 is the quiet one, and the tick costs each core 4 ns in all.
fn four_cores(chores: List<Chore>, requests: List<Request> = []) -> Machine {
  Machine {
    core_count: 4,
    quiet_core: 3,
    duration: 1000,
    tick_period: 300,
    tick_cost: 1,
    chores,
    requests,
  }
}

test "work stays if it's pinned, has nowhere to go or is already out of the way" {
  chores = [irq(3, 5, :pinned), irq(3, 5, :moves_to(BitSet.of([3]))), irq(2, 50), irq(2, 50)]
  expect place(four_cores(chores)) == [3, 3, 2, 2]
}

test "the heaviest work goes first, to the least loaded core" {
  machine = four_cores([irq(3, 1), irq(3, 9), irq(3, 5), irq(0, 7)])
  expect place(machine) == [2, 1, 2, 0]
  expect loads(machine, first_cores(machine)) == [74, 4, 4, 154]
  expect loads(machine, place(machine)) == [74, 94, 64, 4]
}

test "ties go to the earlier chore and the lower core" {
  expect place(four_cores([irq(3, 5), irq(3, 5), irq(3, 5), irq(3, 5)])) == [0, 1, 2, 0]
}

test "work goes to a busy core if that's the only one allowed" {
  expect place(four_cores([irq(1, 100), irq(3, 5, :moves_to(BitSet.of([1])))])) == [1, 1]
}

fn moves_to(cores: [Size]) -> Mobility { :moves_to(BitSet.of(cores)) }

test "work with one core to go to is placed first, whether or not a core would be overloaded" {
  (heavy, light) = each((Span(60), Span(50)), (Span(2), Span(1)))
  machine = four_cores([irq(3, heavy, moves_to([0, 1])), irq(3, light, moves_to([0]))])
  expect place(machine) == [1, 0]
}

test "neither the quiet core nor a core that's listed twice is another choice" {
  machine = four_cores([irq(3, 30), irq(3, 2, moves_to([0, 0, 3])), irq(3, 1, moves_to([1, 2, 3]))])
  expect place(machine) == [1, 0, 2]
}

test "two choices give no lead over three" {
  expect place(four_cores([irq(3, 1, moves_to([0, 1])), irq(3, 2)])) == [1, 0]
}

test "work on another core stays there, even if it has one core to go to" {
  expect place(four_cores([irq(1, 5, moves_to([0])), irq(3, 1)])) == [1, 0]
}

test "a request loads each target once, even if it's named twice" {
  targets = BitSet.of([0, 1, 1])
  machine = four_cores([irq(3, 1)], [Request { work: work(2), targets, urgency: :at_once }])
  expect place(machine) == [2]
  expect loads(machine, place(machine)) == [24, 24, 14, 4]
}

test "each other core's change in load" {
  machine = four_cores([irq(3, 9), irq(3, 5), irq(3, 2, :pinned), irq(0, 7)])
  expect load_changes(machine, place(machine)) == [
    LoadChange { core: 0, before: 74, added: 0, after: 74 },
    LoadChange { core: 1, before: 4, added: 90, after: 94 },
    LoadChange { core: 2, before: 4, added: 50, after: 54 },
  ]
}

// Follows README.md, and works each load out afresh. Every piece of work here comes due equally
// often, so its cost stands for its load.
fn plain_placement(machine: Machine) -> List<Int> {
  var cores: List<Int> = machine.chores.map(chore => Int(chore.core))
  var waiting = List.filled_by(cores.size, i => i).filter(i => cores[i] == machine.quiet_core)
  waiting.sort_by(i => {
    chore = machine.chores[i]
    (plain_choices(machine, chore).size != 1, -chore.work.cost, i)
  })

  for i in waiting {
    choices = plain_choices(machine, machine.chores[i])
    target = choices.min_by(core => (plain_load(machine, cores, core), core)) else continue
    cores[i] = target
  }

  cores
}

fn plain_choices(machine: Machine, chore: Chore) -> List<Size> {
  :moves_to(allowed) = chore.mobility else return []
  allowed.list().filter(core => core != machine.quiet_core)
}

fn plain_load(machine: Machine, cores: [Int], core: Int) -> Int {
  var load = machine.requests.filter(each => each.targets.has(core)).sum(each => each.work.cost)
  for i, chore in machine.chores {
    if cores[i] == core { load += chore.work.cost }
  }

  load
}

test "crowded machines are placed as the plain rule says" {
  var rng = random.new(u64(each(0..500)))
  var machine = Machine { ..four_cores([]), quiet_core: rng.below(4) }
  for _ in 0..rng.below(16) {
    cost = rng.between(1, 5)
    cores = BitSet.of_words([u64(rng.below(16))])
    match rng.below(6) {
      0 => machine.requests.push(Request { work: work(cost), targets: cores, urgency: :can_wait })
      1 => machine.chores.push(irq(rng.below(4), cost, :pinned))
      2 => machine.chores.push(irq(rng.below(4), cost, :moves_to(cores)))
      else => machine.chores.push(irq(machine.quiet_core, cost, :moves_to(cores)))
    }
  }

  expect place(machine).map(core => Int(core)) == plain_placement(machine)
}
