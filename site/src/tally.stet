// Adds up a stay's taps into its three tallies.
import json { Json }
import ./meaning { charged }
import ./sides { Side }
import ./stay { Second, Stay }

// Seconds.
pub data Tally { working: Int = 0, us: Int = 0, driver: Int = 0 }
pub Tally is Json

pub fn Tally.of(self, side: Side) -> Int {
  match side {
    :working => @working
    :us => @us
    :driver => @driver
  }
}

pub fn Tally.total(self) -> Int { @working + @us + @driver }

pub fn whole(stay: Stay, now: Second) -> Tally {
  // The three tallies always add up to the truck's whole stay.
  claim result.working + result.us + result.driver == stay.end(now) - stay.taps[0].at

  proof meaning.sides_add_up(stay.taps, stay.arrival(), stay.end(now))
  since(stay, stay.arrival(), now)
}

// Leaves out whatever came before `from`, such as an appointment or the start of a shift.
pub fn since(stay: Stay, from: Second, now: Second) -> Tally {
  Tally {
    working: seconds_of(stay, :working, from, now),
    us: seconds_of(stay, :us, from, now),
    driver: seconds_of(stay, :driver, from, now),
  }
}

pub fn between(stay: Stay, from: Second, until: Second, now: Second) -> Tally {
  (all, after) = (since(stay, from, now), since(stay, until, now))
  Tally {
    working: all.working - after.working,
    us: all.us - after.us,
    driver: all.driver - after.driver,
  }
}

fn seconds_of(stay: Stay, side: Side, from: Second, now: Second) -> Int {
  claim result == charged(stay.taps, side, from, stay.end(now))

  var seconds = 0, until = stay.end(now)
  for index, tap in reverse stay.taps {
    // What's been counted, and what the earlier taps will add, make up the whole answer.
    invariant seconds + charged(stay.taps[..index], side, from, until)
      == charged(stay.taps, side, from, stay.end(now))

    if tap.side == side { seconds += max(0, until - max(tap.at, from)) }
    until = tap.at
  }

  seconds
}

// In seconds, as its argument is. Half a minute rounds up.
pub fn to_nearest_minute(seconds: Int) -> Int {
  claim result % 60 == 0 and result - 30 <= seconds < result + 30

  (seconds + 30).floor_div(60) * 60
}

// Makes each tally a whole number of minutes, though it's still counted in seconds. Taking each to
// its own nearest minute could gain or lose one. So each is rounded down, and the minutes that are
// then missing go to the sides that lost the most.
pub fn Tally.rounded(self) -> Tally {
  claim every side: Side {
    result.of(side) % 60 == 0 and -60 < result.of(side) - @of(side) < 60
  }

  // Together they make the whole, to the nearest minute.
  claim -30 < (result.working + result.us + result.driver) - (@working + @us + @driver) <= 30

  Tally { working: @rounded_side(:working), us: @rounded_side(:us), driver: @rounded_side(:driver) }
}

fn Tally.rounded_side(self, side: Side) -> Int {
  lost = @odd_seconds(side)
  missing_minutes = to_nearest_minute(Side.all.sum(it => @odd_seconds(it))) / 60

  // A tie goes by the order of the sides, so the driver is the last to be given a minute.
  sides_ahead = Side.all.count(other => {
    @odd_seconds(other) > lost or (@odd_seconds(other) == lost and Int(other) < Int(side))
  })

  @of(side) - lost + (if sides_ahead < missing_minutes { 60 } else { 0 })
}

fn Tally.odd_seconds(self, side: Side) -> Int { @of(side).floor_mod(60) }
