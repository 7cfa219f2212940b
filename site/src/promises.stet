// The dock's rules that compare one call with another, each proved for every stay.
import ./correcting { Request, covers, refusal }
import ./free_time { Terms, account, fee }
import ./meaning { label, seconds_held }
import ./shift
import ./sides { Reason, Side }
import ./spreadsheet
import ./stay { Second, Span, Stay, names }
import ./tally { Tally, to_nearest_minute }
import ./truck { Details, Truck, can_put_back, in_the_way, occupies, real_ones }

// Nobody is charged for a second during which another side had the clock.
pub proof fn a_side_gets_just_its_own_seconds(stay: Stay, side: Side, from: Second, now: Second) {
  claim tally.since(stay, from, now).of(side) == seconds_held(stay.taps, side, from, stay.end(now))

  meaning.both_counts_agree(stay.taps, side, from, stay.end(now))
}

// A driver who adds up his totals gets his time at the door.
pub proof fn the_totals_add_up_to_the_time_at_the_door(truck: Truck, now: Second) {
  spec shown = truck.tally(now).rounded()
  claim shown.working + shown.us + shown.driver == to_nearest_minute(truck.stay.length(now))
}

// Nobody is shown a whole minute that wasn't his, or let off one that was.
pub proof fn no_total_is_a_minute_out(truck: Truck, side: Side, now: Second) {
  spec held = seconds_held(truck.stay.taps, side, truck.stay.arrival(), truck.stay.end(now))
  spec shown = truck.tally(now).rounded().of(side)
  claim shown >= 0 and held - 60 < shown < held + 60
  claim if held % 60 == 0 { shown == held }

  a_side_gets_just_its_own_seconds(truck.stay, side, truck.stay.arrival(), now)
}

spec fn errors(shown: Tally, exact: Tally) -> (Int, Int, Int) {
  (
    (shown.working - exact.working).abs(),
    (shown.us - exact.us).abs(),
    (shown.driver - exact.driver).abs(),
  )
}

// That's so whether it's judged by all three errors together, or by the worst.
pub proof fn no_other_totals_that_add_up_are_closer(exact: Tally, other: Tally) {
  require other.working % 60 == 0 and other.us % 60 == 0 and other.driver % 60 == 0
  require other.total() == to_nearest_minute(exact.total())

  spec ours = errors(exact.rounded(), exact)
  spec theirs = errors(other, exact)
  claim ours.0 + ours.1 + ours.2 <= theirs.0 + theirs.1 + theirs.2
  claim max(ours.0, max(ours.1, ours.2)) <= max(theirs.0, max(theirs.1, theirs.2))

  // Other totals have to take a minute from one side and give it to another. That can't help, since
  // no side has gained over a minute more than another has.
  spec shown = exact.rounded()
  spec (working, us, driver) =
    (shown.working - exact.working, shown.us - exact.us, shown.driver - exact.driver)
  prove -60 <= working - us <= 60 and -60 <= working - driver <= 60 and -60 <= us - driver <= 60
  prove other.working + other.us + other.driver == shown.working + shown.us + shown.driver

  // Each of the other totals is the same as ours, or at least a minute from it.
  prove other.working == shown.working or (other.working - shown.working).abs() >= 60

  // The prover can do without one of these, but the argument needs all three.
  prove other.us == shown.us or (other.us - shown.us).abs() >= 60

  // The same goes for the driver's.
  prove other.driver == shown.driver or (other.driver - shown.driver).abs() >= 60
}

pub proof fn the_nearest_minutes_are_kept_if_they_add_up(exact: Tally, side: Side) {
  require to_nearest_minute(exact.working)
      + to_nearest_minute(exact.us)
      + to_nearest_minute(exact.driver)
    == to_nearest_minute(exact.total())
  claim exact.rounded().of(side) == to_nearest_minute(exact.of(side))
}

pub proof fn a_tie_gives_the_driver_a_minute_last(exact: Tally) {
  spec shown = exact.rounded()
  spec (working, us, driver) =
    (shown.working - exact.working, shown.us - exact.us, shown.driver - exact.driver)
  claim if (exact.working - exact.us) % 60 == 0 { working >= us }
  claim if (exact.working - exact.driver) % 60 == 0 { working >= driver }
  claim if (exact.us - exact.driver) % 60 == 0 { us >= driver }
}

fn tapped(take stay: Stay, side: Side, now: Second) -> Stay {
  stay.tap(side, now)
  stay
}

fn explained(take stay: Stay, reason: Reason, now: Second) -> Stay {
  stay.toggle_reason(reason, now)
  stay
}

fn undone(take stay: Stay) -> Stay {
  stay.undo()
  stay
}

pub proof fn a_tap_moves_no_time_that_has_passed(stay: Stay, side: Side, now: Second) {
  claim tally.whole(tapped(stay, side, now), now) == tally.whole(stay, now)
}

pub proof fn a_reason_moves_no_time(stay: Stay, reason: Reason, now: Second, later: Second) {
  require now <= later
  claim tally.whole(explained(stay, reason, now), later) == tally.whole(stay, later)
}

pub proof fn undo_hands_the_time_back(stay: Stay, side: Side, now: Second) {
  require stay.can_undo() and stay.last_tap().replaced.is_empty() and stay.last_tap().at <= now

  spec mistake = stay.last_tap()
  spec previous = stay.taps[stay.taps.size - 2]
  spec gained = if side == previous.side { stay.end(now) - mistake.at } else { 0 }
  spec lost = if side == mistake.side { stay.end(now) - mistake.at } else { 0 }
  claim tally.whole(undone(stay), now).of(side) == tally.whole(stay, now).of(side) + gained - lost
}

pub proof fn an_undone_tap_leaves_no_trace(stay: Stay, side: Side, now: Second) {
  require side != stay.last_tap().side
  claim undone(tapped(stay, side, now)) == stay
}

pub proof fn an_undone_reason_leaves_no_trace(stay: Stay, reason: Reason, now: Second) {
  require explained(stay, reason, now) != stay
  claim undone(explained(stay, reason, now)) == stay
}

// Minutes that were right stay right, however long it is before she notices the stray reason.
pub proof fn undoing_a_reason_changes_no_figure(
  stay: Stay,
  terms: Terms,
  reason: Reason,
  now: Second,
  later: Second,
) {
  require explained(stay, reason, now) != stay and now <= later

  spec pressed = explained(stay, reason, now)
  claim every from: Second {
    tally.since(undone(pressed), from, later) == tally.since(pressed, from, later)
  }

  claim tally.whole(undone(pressed), later) == tally.whole(pressed, later)
  claim account(undone(pressed), terms, later) == account(pressed, terms, later)
  claim fee(undone(pressed), terms, later) == fee(pressed, terms, later)
}

// What the driver was shown is what the log says weeks later.
pub proof fn a_release_stops_every_figure(stay: Stay, terms: Terms, now: Second, later: Second) {
  require stay.released is not none
  claim tally.whole(stay, later) == tally.whole(stay, now)
  claim account(stay, terms, later) == account(stay, terms, now)
  claim fee(stay, terms, later) == fee(stay, terms, now)
}

// Free time is used by the seconds from the appointment on that were worked or spent waiting on us.
pub proof fn only_our_time_uses_free_time(stay: Stay, terms: Terms, now: Second) {
  spec worked = seconds_held(stay.taps, :working, terms.appointment, stay.end(now))
  spec on_us = seconds_held(stay.taps, :us, terms.appointment, stay.end(now))
  claim account(stay, terms, now).used == worked + on_us

  a_side_gets_just_its_own_seconds(stay, :working, terms.appointment, now)

  // The other side that uses free time follows in the same way.
  a_side_gets_just_its_own_seconds(stay, :us, terms.appointment, now)
}

pub proof fn coming_early_costs_nothing(stay: Stay, terms: Terms, now: Second) {
  require stay.end(now) <= terms.appointment
  claim account(stay, terms, now).left == terms.free_minutes * 60
  claim fee(stay, terms, now) == 0
}

// However long a driver keeps the door waiting, that can't run up a fee.
pub proof fn stalling_earns_nothing(stay: Stay, terms: Terms, now: Second, later: Second) {
  require stay.last_tap().side == :driver
  claim account(stay, terms, later).left == account(stay, terms, now).left
  claim fee(stay, terms, later) == fee(stay, terms, now)
}

fn edited(take truck: Truck, details: Details, now: Second) -> Truck {
  truck.edit_details(details, now)
  truck
}

fn put_back(take truck: Truck, now: Second) -> Truck {
  truck.put_back(now)
  truck
}

spec fn shares_a_door(truck: Truck, trucks: [Truck]) -> Bool {
  truck.stay.released is none
    and trucks.any(other => other.id != truck.id and occupies(other, truck.door))
}

pub proof fn a_check_in_shares_no_door(trucks: [Truck], id: Str, details: Details, stay: Stay) {
  require in_the_way(trucks, details.door, none) is none
  claim not shares_a_door(Truck(id, details, stay), trucks)
}

pub proof fn an_edit_shares_no_door(trucks: [Truck], mover: Truck, details: Details, now: Second) {
  require in_the_way(trucks, details.door, mover) is none
  claim not shares_a_door(edited(mover, details, now), trucks)
}

pub proof fn putting_back_shares_no_door(trucks: [Truck], gone: Truck, now: Second) {
  require can_put_back(trucks, gone, now)
  claim not shares_a_door(put_back(gone, now), trucks)
}

// The time since the release is added to the stay, so none of it may be another truck's.
pub proof fn putting_back_charges_no_second_twice(
  trucks: [Truck],
  gone: Truck,
  now: Second,
  second: Second,
) {
  require can_put_back(trucks, gone, now)
  require not was_there(gone, second, now) and was_there(put_back(gone, now), second, now)
  claim not trucks.any(other => other.door == gone.door and was_there(other, second, now))
}

spec fn was_there(truck: Truck, second: Second, now: Second) -> Bool {
  truck.stay.taps[0].at <= second < truck.stay.end(now)
}

pub proof fn clearing_the_samples_changes_no_record(trucks: [Truck]) {
  require trucks.any(truck => not truck.is_sample)
  claim shift.scored(real_ones(trucks)) == shift.scored(trucks)
  claim spreadsheet.listed(real_ones(trucks)) == spreadsheet.listed(trucks)
}

// Whatever is corrected, no two real trucks come to share a second at a door.
pub proof fn correcting_a_stay_charges_no_second_twice(
  trucks: [Truck],
  truck: Truck,
  request: Request,
  now: Second,
  second: Second,
) {
  require refusal(trucks, truck, request, now) is none

  claim if correcting.corrected(truck, request, "", now) returns after {
    every other in real_ones(trucks) {
      if other.id != truck.id and other.door == after.door and covers(other.stay, second) {
        covers(truck.stay, second) or not covers(after.stay, second)
      }
    }
  }
}

// A second that's in the stay both before and after keeps its side and reason, unless a span names
// it, and then it has the span's.
pub proof fn a_correction_changes_just_the_seconds_that_it_names(
  truck: Truck,
  request: Request,
  note: Str,
  now: Second,
  second: Second,
) {
  require refusal([], truck, request, now) is none

  spec arrival = if request is :arrival(to) { to } else { truck.stay.arrival() }
  spec release = if request is :release(to) { some(to) } else { truck.stay.released }
  claim if correcting.corrected(truck, request, note, now) returns after {
    after.stay.arrival() == arrival and after.stay.released == release
  }

  claim if correcting.corrected(truck, request, note, now) returns after {
    if covers(truck.stay, second) and covers(after.stay, second) {
      if request is :span(span) and names(span, second) {
        label(after.stay.taps, second) == some((span.side, span.reason))
      } else {
        label(after.stay.taps, second) == label(truck.stay.taps, second)
      }
    }
  }
}

pub proof fn a_move_outward_lengthens_the_first_or_last_stretch(
  truck: Truck,
  request: Request,
  now: Second,
  second: Second,
) {
  require refusal([], truck, request, now) is none

  spec first = truck.stay.arrival()
  spec nearest = if second < first { first } else { max(first, truck.stay.end(now) - 1) }
  claim if correcting.corrected(truck, request, "", now) returns after {
    if covers(after.stay, second) and not covers(truck.stay, second) {
      label(after.stay.taps, second) == label(truck.stay.taps, nearest)
    }
  }
}

// No second is lost without a trace. The entry has each one, with its side and reason, and no
// other.
pub proof fn a_correction_lists_just_what_it_cuts_off(
  truck: Truck,
  request: Request,
  note: Str,
  now: Second,
  second: Second,
) {
  require refusal([], truck, request, now) is none

  claim if correcting.corrected(truck, request, note, now) returns after and after != truck {
    cut_off = after.corrections[truck.corrections.size].cut_off
    is_lost = was_there(truck, second, now) and not was_there(after, second, now)
    cut_off.any(part => part.from <= second < part.until) == is_lost and every part in cut_off {
      if part.from <= second < part.until {
        label(truck.stay.taps, second) == some((part.side, part.reason))
      }
    }
  }
}

// Later presses are undone without a trace, as is proved above, which leads back to this stay.
pub proof fn undo_stops_at_a_correction(truck: Truck, request: Request, note: Str, now: Second) {
  require refusal([], truck, request, now) is none

  claim if correcting.corrected(truck, request, note, now) returns after {
    after == truck or (not after.stay.can_undo() and not put_back(after, now).stay.can_undo())
  }
}
