// How a check-in, an Edit, Put back and a correction each keep clear of the other trucks at a door.
import ../correcting { Request, refusal }
import ../meaning { covers, was_there }
import ../stay { Second, Stay }
import ../truck { Details, Truck, can_put_back, in_the_way, occupies, real_ones }

pub proof fn a_check_in_shares_no_door(trucks: [Truck], id: Str, details: Details, stay: Stay) {
  require in_the_way(trucks, details.door, none) is none
  claim not shares_a_door(Truck(id, details, stay), trucks)
}

pub proof fn an_edit_shares_no_door(trucks: [Truck], mover: Truck, details: Details, now: Second) {
  require in_the_way(trucks, details.door, mover) is none
  claim not shares_a_door(edited(mover, details, now), trucks)
}

pub proof fn putting_back_shares_no_door(trucks: [Truck], gone: Truck, now: Second) {
  require can_put_back(trucks, gone, now)
  claim not shares_a_door(put_back(gone, now), trucks)
}

// The time since the release is added to the stay, so none of it may be another truck's.
pub proof fn putting_back_charges_no_second_twice(
  trucks: [Truck],
  gone: Truck,
  now: Second,
  second: Second,
) {
  require can_put_back(trucks, gone, now)
  require not was_there(gone.stay, second, now) and was_there(put_back(gone, now).stay, second, now)
  claim not trucks.any(other => other.door == gone.door and was_there(other.stay, second, now))
}

// Whatever is corrected, no two real trucks come to share a second at a door.
pub proof fn correcting_a_stay_charges_no_second_twice(
  trucks: [Truck],
  truck: Truck,
  request: Request,
  now: Second,
  second: Second,
) {
  require refusal(trucks, truck, request, now) is none

  claim if correcting.corrected(truck, request, "", now) returns after {
    every other in real_ones(trucks) {
      if other.id != truck.id and other.door == after.door and covers(other.stay, second) {
        covers(truck.stay, second) or not covers(after.stay, second)
      }
    }
  }
}

spec fn shares_a_door(truck: Truck, trucks: [Truck]) -> Bool {
  truck.stay.released is none
    and trucks.any(other => other.id != truck.id and occupies(other, truck.door))
}

fn edited(take truck: Truck, details: Details, now: Second) -> Truck {
  truck.edit_details(details, now)
  truck
}

fn put_back(take truck: Truck, now: Second) -> Truck {
  truck.put_back(now)
  truck
}
