// The shift's score, over the trucks at the doors and those that have gone.
import ./stay { Second }
import ./tally { Tally }
import ./truck { Truck }

// Leaves out the trucks that had gone by `start`, which can add nothing to the score.
pub fn trucks_since(trucks: [Truck], start: Second) -> List<Truck> {
  trucks.filter(truck => truck.stay.is_at_door() or truck.stay.end(start) > start)
}

pub fn score(trucks: [Truck], start: Second, now: Second) -> Tally {
  claim result.working == trucks.sum(truck => tally.since(truck.stay, start, now).working)
  claim result.us == trucks.sum(truck => tally.since(truck.stay, start, now).us)
  claim result.driver == trucks.sum(truck => tally.since(truck.stay, start, now).driver)

  var total = Tally {}
  for truck in trucks {
    part = tally.since(truck.stay, start, now)
    total.working += part.working
    total.us += part.us
    total.driver += part.driver
  }

  total
}
