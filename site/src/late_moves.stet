// A move that's saved late was judged without what another window has saved since, so it's judged
// again. In these maps of trucks by id, a none stands for there being no such truck.
import ./correcting { other_at_door }
import ./stay { Second }
import ./truck { Truck }

// Leaves a truck as it is on disk if an unsaved move gave it a second of another's. That may put it
// back in the way of a third, so they're all looked at again.
pub fn drop_crowding(edit to_save: Map<Text, Truck?>, on_disk: Map<Text, Truck?>) {
  loop {
    trucks = to_save.values().filter_map(it => it)
    crowding = trucks.first_where(truck => {
      gains(truck, on_disk[truck.id])
        .any(it => other_at_door(trucks, truck, it.from, it.until) is not none)
    }) else return

    to_save[crowding.id] = on_disk[crowding.id]
  }
}

pub data Gain { from: Second, until: Second }

// Each part of the stay that came from a move which `saved` doesn't list.
pub fn gains(truck: Truck, saved: read Truck?) -> List<Gain> {
  var found = List<Gain>()
  for index, entry in truck.corrections {
    if index < (saved?.corrections.size else 0) { continue }
    (from, until) = match entry.change {
      :arrival(was, became) => (became, was)
      :release(was, became) => (was, became)
      else => continue
    }

    kept = Gain {
      from: max(from, truck.stay.arrival()),
      until: min(until, truck.stay.released else until),
    }

    if kept.from < kept.until { found.push(kept) }
  }

  found
}
