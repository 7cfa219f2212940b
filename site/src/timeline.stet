// A stay told in order, as the driver is shown it.
import ./free_time { Terms }
import ./meaning { charged }
import ./sides { Reason, Side }
import ./stay { Second, Stay }
import ./tally

pub data Stretch { from: Second, until: Second, side: Side, reason: Reason? }

pub fn Stretch.seconds(self) -> Int { @until - @from }

pub fn Stretch.seconds_since(self, start: Second) -> Int { max(0, @until - max(@from, start)) }

spec fn seconds_in(stretches: [Stretch], side: Side) -> Int {
  stretches.sum(stretch => if stretch.side == side { stretch.seconds() } else { 0 })
}

// A tap that was replaced within its own second is left out.
pub fn stretches(stay: Stay, now: Second) -> List<Stretch> {
  claim every side: Side { seconds_in(result, side) == tally.whole(stay, now).of(side) }

  var found = List<Stretch>()
  for index, tap in stay.taps {
    invariant every side: Side {
      seconds_in(found, side)
        == charged(stay.taps[..index], side, stay.arrival(), start_of(stay, index, now))
    }

    until = start_of(stay, index + 1, now)
    if until > tap.at {
      found.push(Stretch { from: tap.at, until, side: tap.side, reason: tap.reason })
    }
  }

  found
}

fn start_of(stay: Stay, index: Int, now: Second) -> Second {
  stay.taps.get(index)?.at else stay.end(now)
}

// When the stay went over its free time, if it has.
pub fn fees_began(stay: Stay, terms: Terms, now: Second) -> Second? {
  var left: Int = terms.free_minutes * 60
  for stretch in stretches(stay, now) {
    if stretch.side == :driver { continue }
    left -= stretch.seconds_since(terms.appointment)
    if left < 0 { return stretch.until + left }
  }

  none
}

pub table Milestone | label: Str {
  arrived           | "Arrived at the door"
  due               | "Appointment"
  fees_began        | "Free time ran out"
  released          | "Released"
}

pub type Event = milestone(Milestone) | stretch(Stretch)
pub data Line { at: Second, event: Event }

pub fn lines(stay: Stay, terms: Terms, now: Second) -> List<Line> {
  var found: List<Line> = [
    Line { at: stay.arrival(), event: :milestone(:arrived) },
    Line { at: terms.appointment, event: :milestone(:due) },
  ]
  if fees_began(stay, terms, now) is some(at) {
    found.push(Line { at, event: :milestone(:fees_began) })
  }

  if stay.released is some(at) { found.push(Line { at, event: :milestone(:released) }) }
  for stretch in stretches(stay, now) {
    found.push(Line { at: stretch.from, event: :stretch(stretch) })
  }

  found.sorted_by(line => line.at)
}
