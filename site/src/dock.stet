// The page's state. Each truck is a record of its own, and a tap is given only that record, so it
// can't touch another door.
import json { Json }
import page
import storage
import ./clock
import ./correcting { Request }
import ./late_saves
import ./samples
import ./saved_trucks { change_stay, find }
import ./shift
import ./sides { Reason, Side }
import ./stay { Second, Stay }
import ./truck { Details, Door, Truck }

data Desk { shift_start: Second? = none, has_seen_samples: Bool = false }
Desk is Json

live desk = storage.slot("desk", Desk {}, area: :unsent)

pub live trucks = saved_trucks.all()
pub live at_doors = truck.at_doors(@trucks)

live scored = shift.scored(@trucks)

// The first shift starts with the first truck that counts.
pub live shift_start = @desk.value.shift_start else @scored.map(it => it.stay.arrival()).min()
pub live shift_trucks = shift.trucks_since(@scored, @shift_start else 0)
pub live score = shift.score(@shift_trucks, @shift_start else 0, clock.now)

pub live has_failed_to_save = saved_trucks.has_failed or @desk.has_failed

task save_desk_again {
  run while @desk.has_failed

  var last_found = stored_shift_start()
  loop {
    await sleep(late_saves.time_between_tries)
    on_disk = stored_shift_start()
    start = late_saves.shift_start_to_save(@desk.value.shift_start, last_found, on_disk)
    @desk.set(Desk { ..@desk.value, shift_start: start })
    last_found = on_disk
  }
}

// While a save has failed, the slot doesn't take in what another window stores.
fn stored_shift_start() -> Second? {
  json.try_decode<Desk>(try Storage.get(:unsent, "desk"))?.shift_start
}

task welcome {
  run while not saved_trucks.is_loading

  if @desk.value.has_seen_samples { return }
  add_samples()
  @desk.change(it => it.has_seen_samples = true)
}

pub fn add_samples() {
  if not saved_trucks.is_surely_empty() { return }
  for sample in samples.trucks(clock.read()) { saved_trucks.add(sample) }
}

pub fn clear_samples() {
  for sample in @trucks.filter(it => it.is_sample) { saved_trucks.remove(sample) }
}

pub fn start_shift() { set_shift_start(clock.read()) }

fn set_shift_start(at: Second) { @desk.change(it => it.shift_start = at) }

pub fn check_in(details: Details, side: Side) {
  claim before saved_trucks.add(added) { was_found_free(added.door, none) }
  claim before saved_trucks.add(added) { clock.has_just_read(added.stay.arrival()) }

  insist_on_free(details.door, none)
  saved_trucks.add(Truck(page.uuid(), details, Stay(side, clock.read())))
  saved_trucks.ask_to_keep()
}

// `shown` is what the form opened with. Another tab may have edited the truck since.
pub fn edit_details(id: Str, shown: Details, typed: Details) {
  claim before saved_trucks.edit_details(_, saved, _) {
    any find(sought) returned mover { sought == id and was_found_free(saved.door, mover) }
  }

  claim before saved_trucks.edit_details(changed, saved, _) {
    any find(sought) returned some(latest) {
      sought == id and changed == id and truck.loses_no_edit(saved, shown, typed, latest)
    }
  }

  claim before saved_trucks.edit_details(_, _, at) { clock.has_just_read(at) }
  claim find returned none or saved_trucks.edit_details called

  latest = find(id) else return
  details = latest.details().with_changes(shown, typed)
  insist_on_free(details.door, latest)
  saved_trucks.edit_details(id, details, clock.read())
}

fn insist_on_free(door: Door, mover: Truck?) {
  if truck.in_the_way(saved_trucks.all(), door, mover) is not none {
    panic("a form has to refuse a door that's taken")
  }
}

pub spec fn was_found_free(door: Door, mover: Truck?) -> Bool {
  any truck.in_the_way(others, asked, asker) returned none {
    saved_trucks.all returned others and asked == some(door) and asker == mover
  }
}

// Returns false, and does nothing, if it's refused.
pub fn correct_stay(id: Str, request: Request, note: Str) -> Bool {
  claim result == saved_trucks.correct_stay called
  claim before saved_trucks.correct_stay(changed, asked, noted, _) {
    changed == id and asked == request and noted == note
  }

  claim never uses Storage.set_file except [saved_trucks.correct_stay]

  latest = find(id) else return false
  now = clock.read()
  if correcting.refusal(saved_trucks.all(), latest, request, now) is not none { return false }
  saved_trucks.correct_stay(id, request, note, now)
  true
}

pub fn tap(id: Str, side: Side) {
  claim before Stay.tap(_, _, at) { clock.has_just_read(at) }
  claim before change_stay(changed, _) { changed == id }
  claim never uses Storage.set_file except [change_stay]

  now = clock.read()
  change_stay(id, it => it.tap(side, now))
}

pub fn toggle_reason(id: Str, reason: Reason) {
  claim before Stay.toggle_reason(_, _, at) { clock.has_just_read(at) }
  claim before change_stay(changed, _) { changed == id }
  claim never uses Storage.set_file except [change_stay]

  now = clock.read()
  change_stay(id, it => it.toggle_reason(reason, now))
}

// Returns the truck as it was, for `redo`, or none if it had no press to undo.
pub fn undo(id: Str) -> Truck? {
  // Undo leaves other doors alone.
  claim before change_stay(changed, _) { changed == id }
  claim never uses Storage.set_file except [change_stay]

  before = try find(id)
  if not before.stay.can_undo() { return none }
  change_stay(id, it => it.undo())
  before
}

// Returns false, and does nothing, if anything has happened to the stay since the undo.
pub fn redo(id: Str, before: Truck) -> Bool {
  // Redo leaves other doors alone, and keeps an Edit that was made since the undo.
  claim before change_stay(changed, _) { changed == id }
  claim never uses Storage.set_file except [change_stay]

  latest = find(id) else return false
  if not latest.can_redo(before) { return false }
  change_stay(id, it => it = before.stay)
  true
}

pub fn release(id: Str) {
  claim before Stay.release(_, at) { clock.has_just_read(at) }
  claim before change_stay(changed, _) { changed == id }
  claim never uses Storage.set_file except [change_stay]

  now = clock.read()
  change_stay(id, it => it.release(now))
}

// Returns false, and does nothing, if it's too late.
pub fn put_back(id: Str) -> Bool {
  // The button may have been drawn before the phone slept, so the rule is asked again.
  claim before saved_trucks.put_back(changed, now) {
    any truck.can_put_back(others, asked, at) returned true {
      saved_trucks.all returned others
        and find(changed) returned some(asked)
        and at == now
        and clock.has_just_read(at)
    }
  }

  claim before saved_trucks.put_back(changed, _) { changed == id }
  claim never uses Storage.set_file except [saved_trucks.put_back]

  gone = find(id) else return false
  now = clock.read()
  if not truck.can_put_back(saved_trucks.all(), gone, now) { return false }
  saved_trucks.put_back(id, now)
  true
}

pub fn delete(gone: Truck) { saved_trucks.remove(gone) }
