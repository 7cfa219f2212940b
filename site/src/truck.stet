// One visit by a truck to a door.
import json { Json }
import ./free_time { Account, Terms, Usd }
import ./stay { Second, Stay }
import ./tally { Tally }

pub type Door = Int where 1 <= it <= 999, "Give a door from 1 to 999."

pub data Truck {
  key id: Text,
  door: Door,
  carrier: Text,
  trailer: Text,
  terms: Terms,
  stay: Stay,
  is_sample: Bool = false,
}

pub Truck is Json

pub fn Truck.tally(self, now: Second) -> Tally { tally.whole(@stay, now) }

pub fn Truck.account(self, now: Second) -> Account { free_time.account(@stay, @terms, now) }

pub fn Truck.fee(self, now: Second) -> Usd { free_time.fee(@stay, @terms, now) }

// The trucks keep to the order of their doors, so no strip moves as time passes.
pub fn at_doors(trucks: [Truck]) -> List<Truck> {
  claim is_permutation(result, trucks.filter(truck => truck.stay.is_at_door()))

  trucks.filter(truck => truck.stay.is_at_door()).sorted_by(truck => truck.door)
}
