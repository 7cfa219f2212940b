// Who is charged for each second, and how the tallies are rounded into a driver's totals.
import ../meaning { seconds_held }
import ../sides { Side }
import ../stay { Second, Stay }
import ../tally { Tally, to_nearest_minute }
import ../truck { Truck }

// Nobody is charged for a second during which another side had the clock.
pub proof fn a_side_gets_just_its_own_seconds(stay: Stay, side: Side, from: Second, now: Second) {
  claim tally.since(stay, from, now).of(side) == seconds_held(stay.taps, side, from, stay.end(now))

  meaning.both_counts_agree(stay.taps, side, from, stay.end(now))
}

// A driver who adds up his totals gets his time at the door.
pub proof fn the_totals_add_up_to_the_time_at_the_door(truck: Truck, now: Second) {
  spec shown = truck.tally(now).rounded()
  claim shown.working + shown.us + shown.driver == to_nearest_minute(truck.stay.length(now))
}

// Nobody is shown a whole minute that wasn't his, or let off one that was.
pub proof fn no_total_is_a_minute_out(truck: Truck, side: Side, now: Second) {
  spec held = seconds_held(truck.stay.taps, side, truck.stay.arrival(), truck.stay.end(now))
  spec shown = truck.tally(now).rounded().of(side)
  claim shown >= 0 and held - 60 < shown < held + 60
  claim if held % 60 == 0 { shown == held }

  a_side_gets_just_its_own_seconds(truck.stay, side, truck.stay.arrival(), now)
}

// That's so whether it's judged by all three errors together, or by the worst.
pub proof fn no_other_totals_that_add_up_are_closer(exact: Tally, other: Tally) {
  require other.working % 60 == 0 and other.us % 60 == 0 and other.driver % 60 == 0
  require other.total() == to_nearest_minute(exact.total())

  spec ours = errors(exact.rounded(), exact)
  spec theirs = errors(other, exact)
  claim ours.0 + ours.1 + ours.2 <= theirs.0 + theirs.1 + theirs.2
  claim max(ours.0, max(ours.1, ours.2)) <= max(theirs.0, max(theirs.1, theirs.2))

  // Other totals have to take a minute from one side and give it to another. That can't help, since
  // no side has gained over a minute more than another has.
  spec shown = exact.rounded()
  spec (working, us, driver) =
    (shown.working - exact.working, shown.us - exact.us, shown.driver - exact.driver)
  prove -60 <= working - us <= 60 and -60 <= working - driver <= 60 and -60 <= us - driver <= 60
  prove other.working + other.us + other.driver == shown.working + shown.us + shown.driver

  // Each of the other totals is the same as ours, or at least a minute from it.
  prove other.working == shown.working or (other.working - shown.working).abs() >= 60

  // The prover can do without one of these, but the argument needs all three.
  prove other.us == shown.us or (other.us - shown.us).abs() >= 60

  // The same goes for the driver's.
  prove other.driver == shown.driver or (other.driver - shown.driver).abs() >= 60
}

pub proof fn the_nearest_minutes_are_kept_if_they_add_up(exact: Tally, side: Side) {
  require to_nearest_minute(exact.working)
      + to_nearest_minute(exact.us)
      + to_nearest_minute(exact.driver)
    == to_nearest_minute(exact.total())
  claim exact.rounded().of(side) == to_nearest_minute(exact.of(side))
}

pub proof fn a_tie_gives_the_driver_a_minute_last(exact: Tally) {
  spec shown = exact.rounded()
  spec (working, us, driver) =
    (shown.working - exact.working, shown.us - exact.us, shown.driver - exact.driver)
  claim if (exact.working - exact.us) % 60 == 0 { working >= us }
  claim if (exact.working - exact.driver) % 60 == 0 { working >= driver }
  claim if (exact.us - exact.driver) % 60 == 0 { us >= driver }
}

spec fn errors(shown: Tally, exact: Tally) -> (Int, Int, Int) {
  (
    (shown.working - exact.working).abs(),
    (shown.us - exact.us).abs(),
    (shown.driver - exact.driver).abs(),
  )
}
