// The trucks that this browser keeps, each in a record of its own. The records are private, so
// every write is a call of a function here, which the claims in dock.stet and app.stet can name.
import browser
import ./correcting { Request }
import ./retrying
import ./stay { Second, Stay }
import ./truck { Details, Truck }

live records = retrying.records()

pub live is_loading = @records.is_loading
pub live is_unavailable = @records.is_unavailable
pub live has_failed = @records.has_failed
pub live unreadable_count = @records.unreadable_count

pub fn all() -> List<Truck> { @records.all() }

pub fn find(id: Str) -> Truck? { @records.find(id) }

// Unless this is true, a truck that isn't listed may still be saved.
pub fn are_all_read() -> Bool {
  not @is_loading and not @is_unavailable and @unreadable_count == 0
}

pub fn is_surely_empty() -> Bool { are_all_read() and all().is_empty() }

pub fn add(truck: Truck) { @records.put(truck.id, truck) }

pub fn edit_details(id: Str, details: Details, now: Second) {
  change(id, it => it.edit_details(details, now))
}

pub fn correct_stay(id: Str, request: Request, note: Str, now: Second) {
  change(id, it => correcting.apply(edit it, request, note, now))
}

pub fn put_back(id: Str, now: Second) { change(id, it => it.put_back(now)) }

// The change is given one truck's stay, so it can't touch that truck's details, or another door.
pub fn change_stay(id: Str, make_change: pure fn(edit Stay)) {
  change(id, it => make_change(edit it.stay))
}

pub fn remove(truck: Truck) { @records.put(truck.id, none) }

fn change(id: Str, make_change: fn(edit Truck)) {
  var truck = find(id) else return
  make_change(edit truck)
  @records.put(id, truck)
}

// A browser that's short of space may erase the log unless it has agreed to keep it. Some put that
// question to the person, so it's asked only once there's a real truck to lose.
pub action ask_to_keep() {
  skip if running

  if not window.is_secure_context { return }
  _ = await navigator.storage.persist() catch _ { return }
}
