// What a press of a side or a reason does to the tallies, and how Undo takes it back.
import ../free_time { Terms, account, fee }
import ../sides { Reason, Side }
import ../stay { Second, Stay }
import ../tally

pub proof fn a_tap_moves_no_time_that_has_passed(stay: Stay, side: Side, now: Second) {
  claim tally.whole(tapped(stay, side, now), now) == tally.whole(stay, now)
}

pub proof fn a_reason_moves_no_time(stay: Stay, reason: Reason, now: Second, later: Second) {
  require now <= later
  claim tally.whole(explained(stay, reason, now), later) == tally.whole(stay, later)
}

pub proof fn undo_hands_the_time_back(stay: Stay, side: Side, now: Second) {
  require stay.can_undo() and stay.last_tap().replaced.is_empty() and stay.last_tap().at <= now

  spec mistake = stay.last_tap()
  spec previous = stay.taps[stay.taps.size - 2]
  spec gained = if side == previous.side { stay.end(now) - mistake.at } else { 0 }
  spec lost = if side == mistake.side { stay.end(now) - mistake.at } else { 0 }
  claim tally.whole(undone(stay), now).of(side) == tally.whole(stay, now).of(side) + gained - lost
}

pub proof fn an_undone_tap_leaves_no_trace(stay: Stay, side: Side, now: Second) {
  require side != stay.last_tap().side
  claim undone(tapped(stay, side, now)) == stay
}

pub proof fn an_undone_reason_leaves_no_trace(stay: Stay, reason: Reason, now: Second) {
  require explained(stay, reason, now) != stay
  claim undone(explained(stay, reason, now)) == stay
}

// Minutes that were right stay right, however long it is before she notices the stray reason.
pub proof fn undoing_a_reason_changes_no_figure(
  stay: Stay,
  terms: Terms,
  reason: Reason,
  now: Second,
  later: Second,
) {
  require explained(stay, reason, now) != stay and now <= later

  spec pressed = explained(stay, reason, now)
  claim every from: Second {
    tally.since(undone(pressed), from, later) == tally.since(pressed, from, later)
  }

  claim tally.whole(undone(pressed), later) == tally.whole(pressed, later)
  claim account(undone(pressed), terms, later) == account(pressed, terms, later)
  claim fee(undone(pressed), terms, later) == fee(pressed, terms, later)
}

fn tapped(take stay: Stay, side: Side, now: Second) -> Stay {
  stay.tap(side, now)
  stay
}

fn explained(take stay: Stay, reason: Reason, now: Second) -> Stay {
  stay.toggle_reason(reason, now)
  stay
}

fn undone(take stay: Stay) -> Stay {
  stay.undo()
  stay
}
