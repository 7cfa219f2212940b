// What a late save keeps, drops and reports. A save is late if it follows one that failed, and by
// then another window may have saved its own work, which always stands.
import ./correcting { other_at_door }
import ./stay { Second }
import ./truck { Door, Truck }

// Storage would only try again at the next change, which may never come.
pub const time_between_tries = 5s

// What this window knows of a truck's record. In this file, a none in the place of a truck stands
// for there being no such truck.
pub data History { last_found: Truck?, sent_since: List<Truck?> = [] }

// Anything else on disk is another window's work.
fn History.explains(self, on_disk: Truck?) -> Bool {
  on_disk == @last_found or @sent_since.has(on_disk)
}

// A truck that may have an unsaved change, and how this window would have it.
pub data Pending { id: Text, wanted: Truck?, history: History }

pub data Decision {
  // What each record is to hold, by its id.
  to_save: Map<Text, Truck?>,

  // The trucks whose unsaved changes are dropped.
  to_report: List<Truck>,
}

// `on_disk` has each pending truck, and every other at the `doors_to_check`.
pub fn decide(pending: [Pending], on_disk: Map<Text, Truck?>) -> Decision {
  // A truck's changes are all kept, unless another window has saved or deleted it since...
  var to_save = copy on_disk
  for it in pending {
    if it.history.explains(on_disk[it.id]) { to_save[it.id] = it.wanted }
  }

  // ...or one of them is a move that would now take another truck's time.
  drop_crowding(edit to_save, on_disk)

  // Nothing is lost if this window changed nothing in the end, or the other made the same change.
  lost = pending.filter(it => it.wanted != it.history.last_found and it.wanted != to_save[it.id])
  to_report = lost.map(
    it => it.wanted else it.history.last_found else panic("they differ, so one is a truck")
  )
  Decision { to_save, to_report }
}

// A shift that another window has started since stands too, and that isn't reported.
pub fn shift_start_to_save(wanted: Second?, last_found: Second?, on_disk: Second?) -> Second? {
  if on_disk == last_found { wanted } else { on_disk }
}

// A move was judged without what another window has saved since, so it's judged again.
pub fn doors_to_check(pending: [Pending]) -> Set<Door> {
  var doors = Set<Door>()
  for it in pending {
    if it.wanted is some(truck) and not added_by_moves(truck, it.history.last_found).is_empty() {
      doors.add(truck.door)
    }
  }

  doors
}

// Leaves a truck as it is on disk if an unsaved move gave it a second of another's. That may put it
// back in the way of a third, so they're all looked at again.
fn drop_crowding(edit to_save: Map<Text, Truck?>, on_disk: Map<Text, Truck?>) {
  loop {
    trucks = to_save.values().filter_map(it => it)
    crowding = trucks.first_where(truck => {
      added_by_moves(truck, on_disk[truck.id])
        .any(it => other_at_door(trucks, truck, it.from, it.until) is not none)
    }) else return

    to_save[crowding.id] = on_disk[crowding.id]
  }
}

data Period { from: Second, until: Second }

// Each part of the stay that came from a move which `saved` doesn't list.
fn added_by_moves(truck: Truck, saved: read Truck?) -> List<Period> {
  var found = List<Period>()
  for index, entry in truck.corrections {
    if index < (saved?.corrections.size else 0) { continue }
    (from, until) = match entry.change {
      :arrival(was, became) => (became, was)
      :release(was, became) => (was, became)
      else => continue
    }

    kept = Period {
      from: max(from, truck.stay.arrival()),
      until: min(until, truck.stay.released else until),
    }

    if kept.from < kept.until { found.push(kept) }
  }

  found
}
