// The page's state. Each truck is a record of its own, and a tap is given only that record, so it
// can't touch another door.
import json { Json }
import page
import storage
import ./clock
import ./samples
import ./shift
import ./sides { Reason, Side }
import ./stay { Second, Stay }
import ./truck { Details, Truck }

data Desk { shift_start: Second? = none, has_seen_samples: Bool = false }
Desk is Json

live desk = storage.slot("desk", Desk {}, area: :unsent)
live records = storage.records<Truck>("trucks")

pub live is_loading = @records.is_loading
pub live unreadable_count = @records.unreadable.size
pub live trucks = @records.all.values()
pub live at_doors = truck.at_doors(@trucks)

// The first shift starts with the first truck.
pub live shift_start = @desk.value.shift_start else @trucks.map(it => it.stay.arrival()).min()
pub live shift_trucks = shift.trucks_since(@trucks, @shift_start else 0)
pub live score = shift.score(@shift_trucks, @shift_start else 0, clock.now)

pub fn find(id: Str) -> Truck? { @records.all.get(id) }

task welcome {
  run while not @is_loading

  if @desk.value.has_seen_samples { return }
  if @trucks.is_empty() { add_samples() }
  @desk.change(it => it.has_seen_samples = true)
}

pub fn add_samples() {
  for sample in samples.trucks(clock.read()) { @records.set(sample.id, sample) }
}

pub fn clear_samples() {
  for sample in @trucks.filter(it => it.is_sample) { @records.remove(sample.id) }
}

pub fn start_shift() {
  now = clock.read()
  @desk.change(it => it.shift_start = now)
}

pub fn check_in(details: Details, side: Side) {
  id = page.uuid()
  @records.set(id, Truck(id, details, Stay(side, clock.read())))
}

pub fn correct(id: Str, details: Details) { @records.change(id, it => it.correct(details)) }

pub fn tap(id: Str, side: Side) {
  now = clock.read()
  @records.change(id, it => it.stay.tap(side, now))
}

pub fn toggle_reason(id: Str, reason: Reason) {
  now = clock.read()
  @records.change(id, it => it.stay.toggle_reason(reason, now))
}

// Returns the truck as it was, for `redo`, or none if it had no tap to undo.
pub fn undo(id: Str) -> Truck? {
  before = try find(id)
  if not before.stay.can_undo() { return none }
  @records.change(id, it => it.stay.undo())
  before
}

// Returns false, and does nothing, if the stay has changed since the undo.
pub fn redo(before: Truck) -> Bool {
  var undone = copy before.stay
  undone.undo()
  if find(before.id)?.stay != some(undone) { return false }
  @records.change(before.id, it => it.stay = before.stay)
}

pub fn release(id: Str) {
  now = clock.read()
  @records.change(id, it => it.stay.release(now))
}

pub fn put_back(id: Str) {
  gone = find(id) else return
  if truck.can_put_back(@at_doors, gone, clock.read()) {
    @records.change(id, it => it.stay.resume())
  }
}

pub fn delete(id: Str) { @records.remove(id) }
