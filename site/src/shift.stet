// The shift's score, over the trucks at the doors and those that have gone.
import ./sides { Side }
import ./stay { Second }
import ./tally { Tally }
import ./timeline
import ./truck { Truck }

// Leaves out the trucks that had gone by `start`, which can add nothing to the score.
pub fn trucks_since(trucks: [Truck], start: Second) -> List<Truck> {
  trucks.filter(truck => truck.stay.is_at_door() or truck.stay.end(start) > start)
}

pub fn score(trucks: [Truck], start: Second, now: Second) -> Tally {
  claim result.working == trucks.sum(truck => tally.since(truck.stay, start, now).working)
  claim result.us == trucks.sum(truck => tally.since(truck.stay, start, now).us)
  claim result.driver == trucks.sum(truck => tally.since(truck.stay, start, now).driver)

  var total = Tally {}
  for truck in trucks {
    part = tally.since(truck.stay, start, now)
    total.working += part.working
    total.us += part.us
    total.driver += part.driver
  }

  total
}

pub data Cause { key label: Text, seconds: Int }

// Splits a side's time by its reasons, with the largest first.
pub fn causes(trucks: [Truck], side: Side, start: Second, now: Second) -> List<Cause> {
  var by_label = Map<Text, Int>()
  for stretch in trucks.flat_map(truck => timeline.stretches(truck.stay, now)) {
    if stretch.side != side or stretch.until <= start { continue }
    label = stretch.reason?.label else "No reason given"
    by_label.get_or_insert(label, 0) += stretch.seconds_since(start)
  }

  by_label.map((label, seconds) => Cause { label, seconds }).sorted_by(cause => -cause.seconds)
}
