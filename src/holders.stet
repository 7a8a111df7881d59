// Who is holding the quiet core's tick, and for how long each has held it.
import ./nanos { Time }
import ./tick { Needs, Reason }

pub type HolderId = Size

pub data Holder {
  name: Text,
  reason: Reason,
  since: Time? = none,  // It's none unless this is holding the tick now.
  earlier_time: Time = 0,
}

pub fn Holder.held_time(self, now: Time) -> Time { @earlier_time + now - (@since else now) }

spec fn Holder.is_same_as(self, other: Holder) -> Bool {
  @name == other.name and @reason == other.reason
}

pub type Holders { pub readonly all: List<Holder> = [], pub readonly needs: Needs = Needs() }
  claim every reason: Reason {
    @needs.holder_count(reason)
      == @all.count(each => each.reason == reason and each.since is not none)
  }

pub fn Holders.new() -> Holders {
  claim result.all.size == 0

  Holders {}
}

pub fn Holders.add(edit self, name: Str, reason: Reason) -> HolderId {
  claim result == (old @all).size and @all == old @all + [Holder { name, reason }]

  @all.push(Holder { name, reason })
  @all.size - 1
}

pub fn Holders.hold(edit self, id: HolderId, now: Time) {
  claim @all[id].since is not none and @all[id].is_same_as((old @all)[id])
  claim @all == (old @all).with_item_at(id, @all[id])

  edit holder = @all[id]
  if holder.since is not none { return }
  holder.since = now
  @needs.hold(holder.reason)
}

pub fn Holders.release(edit self, id: HolderId, now: Time) {
  require @all[id].since is not none
  claim @all[id].since is none and @all[id].is_same_as((old @all)[id])
  claim @all == (old @all).with_item_at(id, @all[id])

  edit holder = @all[id]
  holder.earlier_time = holder.held_time(now)
  holder.since = none
  @needs.release(holder.reason)
}

pub fn Holders.toggle(edit self, id: HolderId, now: Time) {
  if @all[id].since is none { @hold(id, now) } else { @release(id, now) }
}

pub fn Holders.can_stop_tick(self) -> Bool {
  // The mask never lets the tick stop under a holder, and never keeps it running for nobody.
  claim result == every holder in @all { holder.since is none }

  @needs.can_stop()
}

// Each bit of the mask is set exactly when something holds the tick for that reason.
pub proof fn Holders.mask_has_reason(self, reason: Reason) {
  claim ((@needs.mask & reason.bit) != 0)
    == any holder in @all { holder.reason == reason and holder.since is not none }
}

test "holding twice counts once, and each holder's time is kept" {
  var holders = Holders()
  worker = holders.add("worker", :task)
  other = holders.add("other", :task)
  holders.hold(worker, 10)
  holders.hold(worker, 12)
  holders.hold(other, 14)
  holders.release(worker, 15)
  expect not holders.can_stop_tick()

  holders.release(other, 20)
  expect holders.can_stop_tick()

  holders.hold(worker, 30)
  expect holders.all.map(holder => holder.held_time(100)) == [75, 6]
}
