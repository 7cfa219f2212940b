// One visit by a truck to a door.
import json { Json }
import text_search
import ./corrections { Change, Entry }
import ./free_time { Account, Terms, Usd }
import ./stay { Second, Stay }
import ./tally { Tally }
import ./timeline { Stretch }

// After this a release is final, so a stray tap can't add weeks to an old stay.
const seconds_to_put_back = 15 * 60

pub type Door = Int where 1 <= it <= 999, "Give a door from 1 to 999."

pub data Truck {
  key id: Text,
  door: Door,
  carrier: Text,
  trailer: Text,
  terms: Terms,
  stay: Stay,
  is_sample: Bool = false,

  // The Corrections list, oldest first. It's outside the stay, where Undo and Redo can't reach it.
  corrections: List<Entry> = [],
}

pub Truck is Json

// What's typed about a truck, as opposed to tapped.
pub data Details { door: Door, carrier: Text, trailer: Text, terms: Terms }

pub fn Truck.new(id: Str, take details: Details, take stay: Stay) -> Truck {
  claim result.id == id and details_of(result) == details and result.stay == stay
  claim not result.is_sample and result.corrections.is_empty()

  Details { door, carrier, trailer, terms } = take details
  Truck { id, door, carrier, trailer, terms, stay }
}

pub fn Truck.edit_details(edit self, details: Details, now: Second) {
  claim details_of(self) == details

  // No tap is lost, and a real truck never becomes one that Clear samples would delete.
  claim @id == old @id and @stay == old @stay and @is_sample == old @is_sample

  // A change of terms is listed, as one entry, and no earlier entry is touched.
  spec entry = Entry {
    made_at: now,
    change: :terms(old @terms, details.terms),
    fee_before: old @fee(now),
    fee_after: free_time.fee(old @stay, details.terms, now),
  }

  claim if @terms == old @terms {
    @corrections == old @corrections
  } else {
    @corrections == old @corrections + [entry]
  }

  Details { door, carrier, trailer, terms } = details
  @door = door
  @carrier = carrier
  @trailer = trailer
  if terms != @terms {
    @change_with_entry(:terms(@terms, terms), now, it => it.terms = terms)
  }
}

pub fn Truck.put_back(edit self, now: Second) {
  claim self == Truck { ..old self, stay: @stay, corrections: @corrections }
  claim @stay == resumed(old @stay) and @stay.is_at_door()

  // It's listed, as one entry, and Undo stops there.
  claim if old @stay.released is some(at) {
    entry = Entry {
      made_at: now,
      change: :put_back(at),
      fee_before: old @fee(now),
      fee_after: @fee(now),
    }

    @corrections == old @corrections + [entry] and not @stay.can_undo()
  } else {
    self == old self
  }

  release = @stay.released else return
  @change_with_entry(:put_back(release), now, it => it.stay.resume())
}

fn resumed(take stay: Stay) -> Stay {
  stay.resume()
  stay
}

// Every entry is made here, with the fees from just before and just after `make_change`.
pub fn Truck.change_with_entry(
  edit self,
  take change: Change,
  now: Second,
  make_change: pure fn(edit Truck),
  note: Str = "",
  take cut_off: List<Stretch> = [],
) {
  fee_before = @fee(now)
  make_change(edit self)
  fee_after = @fee(now)
  @corrections.push(Entry { made_at: now, change, fee_before, fee_after, note, cut_off })
}

spec fn details_of(truck: Truck) -> Details {
  Details { door: truck.door, carrier: truck.carrier, trailer: truck.trailer, terms: truck.terms }
}

pub fn Truck.details(self) -> Details {
  Details { door: @door, carrier: @carrier, trailer: @trailer, terms: @terms }
}

// Takes just the details that differ between `shown` and `typed`.
pub fn Details.with_changes(self, shown: Details, typed: Details) -> Details {
  Details {
    door: newest(@door, shown.door, typed.door),
    carrier: newest(@carrier, shown.carrier, typed.carrier),
    trailer: newest(@trailer, shown.trailer, typed.trailer),
    terms: Terms {
      appointment: newest(@terms.appointment, shown.terms.appointment, typed.terms.appointment),
      free_minutes: newest(@terms.free_minutes, shown.terms.free_minutes, typed.terms.free_minutes),
      hourly_fee: newest(@terms.hourly_fee, shown.terms.hourly_fee, typed.terms.hourly_fee),
    },
  }
}

pub fn newest<T: Equal + Copy + Owned>(saved: T, shown: T, typed: T) -> T {
  if typed == shown { saved } else { typed }
}

// What it means to save a form that opened with `shown` and now holds `typed`. Each detail that was
// changed in it is saved, and no other is disturbed, whatever has become of it since.
pub spec fn loses_no_edit(saved: Details, shown: Details, typed: Details, latest: Truck) -> Bool {
  every detail: Detail {
    agree_on(detail, saved, if agree_on(detail, shown, typed) { details_of(latest) } else { typed })
  }
}

type Detail = door | carrier | trailer | appointment | free_minutes | hourly_fee

spec fn agree_on(detail: Detail, one: Details, other: Details) -> Bool {
  match detail {
    :door => one.door == other.door
    :carrier => one.carrier == other.carrier
    :trailer => one.trailer == other.trailer
    :appointment => one.terms.appointment == other.terms.appointment
    :free_minutes => one.terms.free_minutes == other.terms.free_minutes
    :hourly_fee => one.terms.hourly_fee == other.terms.hourly_fee
  }
}

pub fn Truck.tally(self, now: Second) -> Tally { tally.whole(@stay, now) }

pub fn Truck.account(self, now: Second) -> Account { free_time.account(@stay, @terms, now) }

pub fn Truck.fee(self, now: Second) -> Usd { free_time.fee(@stay, @terms, now) }

// Redo brings back the stay of `before`, which is the truck as it was when Undo was pressed. So
// it's allowed only if nothing has happened to the stay since.
pub fn Truck.can_redo(self, before: Truck) -> Bool {
  var undone = copy before.stay
  undone.undo()

  // Comparing the stays isn't enough. A move and a move back, or a release and Put back, can leave
  // the stay just as Undo did, and Redo would then reach behind their entries.
  @stay == undone and @entries_about_the_stay() == before.entries_about_the_stay()
}

// An Edit's entry isn't counted, since an Edit leaves the stay alone.
fn Truck.entries_about_the_stay(self) -> Int {
  @corrections.count(it => it.change is not :terms(_, _))
}

pub fn real_ones(trucks: [Truck]) -> List<Truck> { trucks.filter(truck => not truck.is_sample) }

// The trucks keep to the order of their doors, so no strip moves as time passes.
pub fn at_doors(trucks: [Truck]) -> List<Truck> {
  claim is_permutation(result, trucks.filter(truck => truck.stay.is_at_door()))
  claim every index in 1..result.size { result[index - 1].door <= result[index].door }

  trucks.filter(truck => truck.stay.is_at_door()).sorted_by(truck => truck.door)
}

pub spec fn occupies(truck: Truck, door: Int) -> Bool {
  truck.door == door and truck.stay.released is none
}

pub fn occupant(trucks: [Truck], door: Door) -> Truck? {
  trucks.first_where(truck => truck.door == door and truck.stay.is_at_door())
}

// The truck that stops `mover`, or a new truck if that's none, from being given a door.
pub fn in_the_way(trucks: [Truck], door: Door?, mover: read Truck?) -> Truck? {
  // A truck that has gone needs no door, and none is in its own way.
  spec needs_door = mover?.stay.released is none
  spec is_taken = door is some(wanted)
    and trucks.any(truck => occupies(truck, wanted) and mover?.id != some(truck.id))
  claim (result is not none) == (needs_door and is_taken)

  if mover is some(moved) and not moved.stay.is_at_door() { return none }
  occupant(trucks.filter(truck => mover?.id != some(truck.id)), try door)
}

pub fn can_put_back(trucks: [Truck], gone: Truck, now: Second) -> Bool {
  spec is_recent = gone.stay.released is some(at) and now <= at + 15 * 60
  spec was_followed = trucks.any(
    truck => occupies(truck, gone.door)
      or (truck.door == gone.door and truck.stay.end(now) > gone.stay.end(now))
  )
  claim result == (is_recent and not was_followed)

  released = gone.stay.released else return false
  now - released <= seconds_to_put_back
    and trucks.all(truck => truck.door != gone.door or truck.stay.had_ended_by(released))
}

pub fn first_free_door(trucks: [Truck]) -> Door? {
  claim if result is some(free) { not trucks.any(truck => occupies(truck, free)) }
  claim every lower in 1..(result else 1000) { trucks.any(truck => occupies(truck, lower)) }

  for door in 1..=999 {
    if occupant(trucks, door) is none { return door }
  }

  none
}

// The latest visit of each carrier whose name has `typed` in it, newest first.
pub fn latest_visits(trucks: [Truck], typed: Str) -> List<Truck> {
  var latest = Map<Text, Truck>()
  for truck in trucks.sorted_by(truck => -truck.stay.arrival()) {
    if not latest.has(truck.carrier) { latest[truck.carrier] = truck }
  }

  latest.values().filter(truck => text_search.contains(truck.carrier, typed))
}
