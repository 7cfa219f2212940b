// The trucks that this browser keeps, each in a record of its own. The records are private, so
// every write is a call of a function here, which the claims in dock.stet and app.stet can name.
import browser
import storage
import ./correcting { Request }
import ./stay { Second, Stay }
import ./truck { Details, Truck }

live records = storage.records<Truck>("trucks")

pub live is_loading = @records.is_loading
pub live is_unavailable = @records.is_unavailable
pub live has_failed = @records.has_failed
pub live unreadable_count = @records.unreadable.size

pub fn all() -> List<Truck> { @records.all.values() }

// Unless this is true, a truck that isn't listed may still be saved.
pub fn are_all_read() -> Bool {
  not @is_loading and not @is_unavailable and @unreadable_count == 0
}

pub fn is_surely_empty() -> Bool { are_all_read() and @records.all.is_empty() }

pub fn find(id: Str) -> Truck? { @records.all.get(id) }

pub fn add(truck: Truck) { @records.set(truck.id, truck) }

pub fn correct(id: Str, details: Details, now: Second) {
  @records.change(id, it => it.correct(details, now))
}

pub fn correct_stay(id: Str, request: Request, note: Str, now: Second) {
  @records.change(id, it => correcting.apply(edit it, request, note, now))
}

// The change is given one truck's stay, so it can't touch that truck's details, or another door.
pub fn change_stay(id: Str, make_change: pure fn(edit Stay)) {
  @records.change(id, it => make_change(edit it.stay))
}

pub fn remove(truck: Truck) { @records.remove(truck.id) }

// Any write also saves the changes that failed before it. No truck has this key.
pub fn save_again() { @records.remove("") }

// A browser that's short of space may erase the log unless it has agreed to keep it. Some put that
// question to the person, so it's asked only once there's a real truck to lose.
pub action ask_to_keep() {
  skip if running

  if not window.is_secure_context { return }
  _ = await navigator.storage.persist() catch _ { return }
}
