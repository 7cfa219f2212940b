// The shift's score, over the trucks at the doors and those that have gone.
import ./meaning { charged }
import ./sides { Side }
import ./stay { Second }
import ./tally { Tally }
import ./timeline { seconds_from }
import ./truck { Truck, real_ones }

// The trucks that the score and the Shift screen go by.
pub fn scored(trucks: [Truck]) -> List<Truck> {
  claim if trucks.all(truck => truck.is_sample) {
    result == trucks
  } else {
    result == trucks.filter(truck => not truck.is_sample)
  }

  real = real_ones(trucks)
  if real.is_empty() { trucks } else { real }
}

// Leaves out the trucks that had gone by `start`, which can add nothing to the score.
pub fn trucks_since(trucks: [Truck], start: Second) -> List<Truck> {
  trucks.filter(truck => not truck.stay.had_ended_by(start))
}

spec fn all_charged(trucks: [Truck], side: Side, start: Second, now: Second) -> Int {
  trucks.sum(truck => charged(truck.stay.taps, side, start, truck.stay.end(now)))
}

pub fn score(trucks: [Truck], start: Second, now: Second) -> Tally {
  claim result.working == trucks.sum(truck => tally.since(truck.stay, start, now).working)
  claim result.us == trucks.sum(truck => tally.since(truck.stay, start, now).us)
  claim result.driver == trucks.sum(truck => tally.since(truck.stay, start, now).driver)
  claim every side: Side { result.of(side) == all_charged(trucks, side, start, now) }

  var total = Tally {}
  for truck in trucks {
    part = tally.since(truck.stay, start, now)
    total.working += part.working
    total.us += part.us
    total.driver += part.driver
  }

  total
}

pub proof fn the_score_misses_no_truck(trucks: [Truck], side: Side, start: Second, now: Second) {
  claim all_charged(trucks_since(trucks, start), side, start, now)
    == all_charged(trucks, side, start, now)

  if trucks.last() is some(latest) {
    the_score_misses_no_truck(trucks[..trucks.size - 1], side, start, now)

    // A truck that had gone by `start` has no seconds since then for any side to share.
    meaning.sides_add_up(latest.stay.taps, start, latest.stay.end(now))
  }
}

pub data Cause { key label: Text, seconds: Int }

// Splits a side's time by its reasons, with the largest first.
pub fn causes(trucks: [Truck], side: Side, start: Second, now: Second) -> List<Cause> {
  claim result.sum(cause => cause.seconds) == all_charged(trucks, side, start, now)

  var by_label = Map<Text, Int>()
  for trucks_done, truck in trucks {
    invariant by_label.values().sum() == all_charged(trucks[..trucks_done], side, start, now)

    spec so_far = by_label.values().sum()
    stretches = timeline.stretches(truck.stay, now)
    for index, stretch in stretches {
      invariant by_label.values().sum() == so_far + seconds_from(stretches[..index], side, start)

      if stretch.side != side or stretch.until <= start { continue }
      label = stretch.reason?.label else "No reason given"
      by_label.get_or_insert(label, 0) += stretch.seconds_since(start)
    }
  }

  by_label.map((label, seconds) => Cause { label, seconds }).sorted_by(cause => -cause.seconds)
}
