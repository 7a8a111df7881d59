// The next event of each source, earliest first.
import ./nanos { Time }

// A source's next event. It rings when it's due, unless it has to wait for a tick.
pub data Alarm { time: Time, source: Size, due: Time }

fn rings_before(a: Alarm, b: Alarm) -> Bool {
  a.time < b.time or (a.time == b.time and a.source < b.source)
}

// `pending` has each source's alarm, so that other modules' proofs needn't know about the heap.
pub type Alarms { heap: Heap<Alarm> = Heap(), pub readonly pending: ProofOnly<List<Alarm?>> }
  claim is_heap(@heap.items(), rings_before)
  claim every source, each in @pending {
    if each is some(alarm) { alarm.source == source }
  }

  claim every alarm: Alarm {
    @heap.items().count_of(alarm)
      == Int(alarm.source < @pending.size and @pending[alarm.source] == alarm)
  }

pub fn Alarms.new(source_count: Size) -> Alarms {
  claim result.pending.size == source_count
  claim every each in result.pending { each is none }

  Alarms { pending: proof_only(range_list(0, source_count).map(_ => no_alarm())) }
}

spec fn no_alarm() -> Alarm? { none }

// Returns the alarm that rings next. Of those at one instant, that's the lowest source's.
pub fn Alarms.first(self) -> Alarm? {
  claim if result is some(first) {
    first.source < @pending.size and @pending[first.source] == first
  }

  claim every each in @pending {
    if each is some(alarm) { result is some(first) and not rings_before(alarm, first) }
  }

  @heap.peek()
}

pub fn Alarms.set(edit self, alarm: Alarm) {
  proved require alarm.source < @pending.size and @pending[alarm.source] is none
  claim @pending == (old @pending).with_item_at(alarm.source, alarm)

  @heap.push(alarm, rings_before)
  @pending = proof_only(@pending.with_item_at(alarm.source, alarm))
}

// Removes the first alarm, and sets the same source's next one, if it has one.
pub inline fn Alarms.replace_first(edit self, next: Alarm?) {
  proved require @first() is some(first) and (next?.source else first.source) == first.source
  claim (old self).first() is some(first)
    and @pending == (old @pending).with_item_at(first.source, next)

  spec source = @heap.items()[0].source
  if next is some(alarm) {
    @heap.replace_first(alarm, rings_before)
  } else {
    @heap.pop(rings_before)
  }

  @pending = proof_only(@pending.with_item_at(source, next))
}

test "alarms ring by time, and then by source" {
  var alarms = Alarms(3), rung = List<(Int, Int)>()
  for (source, time) in [(2, 5), (0, 9), (1, 5)] { alarms.set(Alarm { time, source, due: time }) }
  while alarms.first() is some(alarm) {
    rung.push((alarm.time, alarm.source))
    alarms.replace_first(if alarm.time == 5 { Alarm { ..alarm, time: 9, due: 9 } } else { none })
  }

  expect rung == [(5, 1), (5, 2), (9, 0), (9, 1), (9, 2)]
}
