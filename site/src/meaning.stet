// What a stay and its taps mean, said slowly and plainly for the proofs. None of this is built.
import ./sides { Reason, Side }
import ./stay { Second, Stay, Tap, are_in_order }

// A second can be in a stay in two senses, which differ only while the truck is at its door.
// `covers` goes on for all the time to come, as the truck's hold on its door does. Use it for who
// has a door, or for what a second's side is or will be.
pub spec fn covers(stay: Stay, second: Second) -> Bool {
  stay.taps[0].at <= second and not stay.had_ended_by(second)
}

// `was_there` stops where the tallies do at `now`. Use it for time that has been charged, such as
// what Put back adds or a move cuts off.
pub spec fn was_there(stay: Stay, second: Second, now: Second) -> Bool {
  stay.taps[0].at <= second < stay.end(now)
}

// A second belongs to the side that was tapped last, or to nobody before the truck has arrived.
pub spec fn holder(taps: [Tap], second: Int) -> Side? {
  last = taps.last() else return none
  if last.at <= second { some(last.side) } else { holder(taps[..taps.size - 1], second) }
}

// The same, with the reason too.
pub spec fn label(taps: [Tap], second: Int) -> (Side, Reason?)? {
  taps.last_where(tap => tap.at <= second).map(tap => (tap.side, tap.reason))
}

// So what's proved of a second's label carries over to the tallies.
pub proof fn a_label_names_the_holder(taps: [Tap], second: Int) {
  claim holder(taps, second) == label(taps, second).map(it => it.0)

  if not taps.is_empty() { a_label_names_the_holder(taps[..taps.size - 1], second) }
}

// Counts a side's seconds one at a time.
pub spec fn seconds_held(taps: [Tap], side: Side, from: Int, until: Int) -> Int {
  decreases max(0, until - from)

  if until <= from { return 0 }
  seconds_held(taps, side, from, until - 1)
    + (if holder(taps, until - 1) == some(side) { 1 } else { 0 })
}

// Counts them a tap at a time, as the code does.
pub spec fn charged(taps: [Tap], side: Side, from: Int, until: Int) -> Int {
  claim result >= 0

  last = taps.last() else return 0
  own = if last.side == side { max(0, until - max(last.at, from)) } else { 0 }
  own + charged(taps[..taps.size - 1], side, from, last.at)
}

pub proof fn sides_add_up(taps: [Tap], from: Int, until: Int) {
  require are_in_order(taps) and taps.size >= 1 and taps[taps.size - 1].at <= until
  claim charged(taps, :working, from, until)
      + charged(taps, :us, from, until)
      + charged(taps, :driver, from, until)
    == max(0, until - max(taps[0].at, from))

  if taps.size > 1 {
    sides_add_up(taps[..taps.size - 1], from, taps[taps.size - 1].at)
  }
}

pub proof fn both_counts_agree(taps: [Tap], side: Side, from: Int, until: Int) {
  require are_in_order(taps) and (taps.is_empty() or taps[taps.size - 1].at <= until)
  claim charged(taps, side, from, until) == seconds_held(taps, side, from, until)

  if not taps.is_empty() {
    split_at_last_tap(taps, side, from, until)
    both_counts_agree(taps[..taps.size - 1], side, from, taps[taps.size - 1].at)
  }
}

proof fn split_at_last_tap(taps: [Tap], side: Side, from: Int, until: Int) {
  require taps.size >= 1
  decreases max(0, until - from)

  spec last = taps[taps.size - 1]
  claim seconds_held(taps, side, from, until)
    == seconds_held(taps[..taps.size - 1], side, from, min(until, last.at))
      + (if last.side == side { max(0, until - max(last.at, from)) } else { 0 })

  if until > from { split_at_last_tap(taps, side, from, until - 1) }
}
