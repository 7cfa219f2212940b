// The dock's rule for free time, and the waiting fee that follows it.
import json { Json }
import ./meaning
import ./stay { Second, Stay }
import ./tally

pub type Usd = Decimal(2)
pub type FreeMinutes = Int where 0 <= it <= 9999, "Give from 0 to 9999 minutes."
pub type HourlyFee = Usd where 0 <= it <= 9999, "Give from $0 to $9999."

pub data Terms { appointment: Second, free_minutes: FreeMinutes, hourly_fee: HourlyFee }
pub Terms is Json

// Where a stay's seconds went. Each one is in just one of the first three fields.
pub data Account {
  early: Int,      // These came before the appointment, whoever had the clock.
  on_driver: Int,  // These were spent waiting on the driver after it.
  used: Int,
  left: Int,
  over: Int,
}

pub fn Account.whole_minutes_over(self) -> Int { @over / 60 }

pub fn account(stay: Stay, terms: Terms, now: Second) -> Account {
  claim result.early + result.on_driver + result.used == stay.length(now)
  claim result.left - result.over == terms.free_minutes * 60 - result.used
  claim min(result.left, result.over) == 0

  proof meaning.sides_add_up(stay.taps, terms.appointment, stay.end(now))
  since_due = tally.since(stay, terms.appointment, now)
  used = since_due.working + since_due.us
  allowance = terms.free_minutes * 60
  Account {
    early: max(0, min(terms.appointment, stay.end(now)) - stay.arrival()),
    on_driver: since_due.driver,
    used,
    left: max(0, allowance - used),
    over: max(0, used - allowance),
  }
}

// Only whole minutes are charged, and the fee is rounded down to the cent.
pub fn fee(stay: Stay, terms: Terms, now: Second) -> Usd {
  spec seconds_over = account(stay, terms, now).over
  spec sixtieths_of_a_cent = (seconds_over / 60) * terms.hourly_fee.units
  claim result.units * 60 <= sixtieths_of_a_cent < (result.units + 1) * 60

  // The fee is never for more than the time over, and falls short by under a minute and a cent.
  claim 0 <= result.units * 3600 <= seconds_over * terms.hourly_fee.units
  claim (result.units + 1) * 3600 > (seconds_over - 60) * terms.hourly_fee.units

  minutes_over = account(stay, terms, now).whole_minutes_over()
  Usd.units(minutes_over * terms.hourly_fee.units / 60)
}

pub type Pause = until_appointment | on_driver

// Says why free time is standing still at an occupied door, if it is.
pub fn pause(stay: Stay, terms: Terms, now: Second) -> Pause? {
  if now < terms.appointment { return :until_appointment }
  if stay.last_tap().side == :driver { return :on_driver }
  none
}
