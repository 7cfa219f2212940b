// Which time uses free time and can run up a fee, and which can't.
import ../free_time { Terms, account, fee }
import ../meaning { seconds_held }
import ../stay { Second, Stay }
import ../tally
import ./tallies { a_side_gets_just_its_own_seconds }

// Free time is used by the seconds from the appointment on that were worked or spent waiting on us.
pub proof fn only_our_time_uses_free_time(stay: Stay, terms: Terms, now: Second) {
  spec worked = seconds_held(stay.taps, :working, terms.appointment, stay.end(now))
  spec on_us = seconds_held(stay.taps, :us, terms.appointment, stay.end(now))
  claim account(stay, terms, now).used == worked + on_us

  a_side_gets_just_its_own_seconds(stay, :working, terms.appointment, now)

  // The other side that uses free time follows in the same way.
  a_side_gets_just_its_own_seconds(stay, :us, terms.appointment, now)
}

pub proof fn coming_early_costs_nothing(stay: Stay, terms: Terms, now: Second) {
  require stay.end(now) <= terms.appointment
  claim account(stay, terms, now).left == terms.free_minutes * 60
  claim fee(stay, terms, now) == 0
}

// However long a driver keeps the door waiting, that can't run up a fee.
pub proof fn stalling_earns_nothing(stay: Stay, terms: Terms, now: Second, later: Second) {
  require stay.last_tap().side == :driver
  claim account(stay, terms, later).left == account(stay, terms, now).left
  claim fee(stay, terms, later) == fee(stay, terms, now)
}

// What the driver was shown is what the log says weeks later.
pub proof fn a_release_stops_every_figure(stay: Stay, terms: Terms, now: Second, later: Second) {
  require stay.released is not none
  claim tally.whole(stay, later) == tally.whole(stay, now)
  claim account(stay, terms, later) == account(stay, terms, now)
  claim fee(stay, terms, later) == fee(stay, terms, now)
}
