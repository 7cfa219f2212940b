// A stay told in order, as the driver is shown it.
import json { Json }
import ./free_time { Terms }
import ./meaning { charged, label }
import ./sides { Reason, Side }
import ./stay { Second, Stay }
import ./tally

pub data Stretch { from: Second, until: Second, side: Side, reason: Reason? }
pub Stretch is Json

pub fn Stretch.seconds(self) -> Int { @until - @from }

pub fn Stretch.seconds_since(self, start: Second) -> Int { max(0, @until - max(@from, start)) }

spec fn seconds_in(stretches: [Stretch], side: Side) -> Int {
  stretches.sum(stretch => if stretch.side == side { stretch.seconds() } else { 0 })
}

pub spec fn seconds_from(stretches: [Stretch], side: Side, start: Second) -> Int {
  stretches.sum(stretch => if stretch.side == side { stretch.seconds_since(start) } else { 0 })
}

// The stretches cover just the seconds from `from` up to `until`, each with its side and reason.
pub spec fn tell(stretches: [Stretch], stay: Stay, from: Int, until: Int) -> Bool {
  every second: Second {
    stretches.any(it => it.from <= second < it.until) == (from <= second < until)
      and every it in stretches {
        if it.from <= second < it.until { label(stay.taps, second) == some((it.side, it.reason)) }
      }
  }
}

// A tap that was replaced within its own second is left out.
pub fn stretches(stay: Stay, now: Second) -> List<Stretch> {
  claim every side: Side { seconds_in(result, side) == tally.whole(stay, now).of(side) }

  claim tell(result, stay, stay.arrival(), stay.end(now))

  // They agree with the tallies from any second on, so each is in its place as well.
  claim every side: Side {
    every start: Second {
      seconds_from(result, side, start) == charged(stay.taps, side, start, stay.end(now))
    }
  }

  var found = List<Stretch>()
  for index, tap in stay.taps {
    invariant tell(found, stay, stay.arrival(), start_of(stay, index, now))
    invariant every side: Side {
      seconds_in(found, side)
        == charged(stay.taps[..index], side, stay.arrival(), start_of(stay, index, now))
    }

    invariant every side: Side {
      every start: Second {
        seconds_from(found, side, start)
          == charged(stay.taps[..index], side, start, start_of(stay, index, now))
      }
    }

    until = start_of(stay, index + 1, now)
    if until > tap.at {
      found.push(Stretch { from: tap.at, until, side: tap.side, reason: tap.reason })
    }
  }

  found
}

// The stretches, or the parts of them, that lie from `from` up to `until`.
pub fn stretches_within(stay: Stay, from: Second, until: Second, now: Second) -> List<Stretch> {
  claim tell(result, stay, max(from, stay.arrival()), min(until, stay.end(now)))

  stretches(stay, now)
    .map(it => Stretch { ..it, from: max(it.from, from), until: min(it.until, until) })
    .filter(it => it.from < it.until)
}

fn start_of(stay: Stay, index: Int, now: Second) -> Second {
  stay.taps.get(index)?.at else stay.end(now)
}

// When the stay went over its free time, if it has.
pub fn fees_began(stay: Stay, terms: Terms, now: Second) -> Second? {
  claim (result is none) == (free_time.account(stay, terms, now).over == 0)

  told = stretches(stay, now)
  var left: Int = terms.free_minutes * 60
  for index, stretch in told {
    invariant left >= 0
    invariant left
      == terms.free_minutes * 60
        - seconds_from(told[..index], :working, terms.appointment)
        - seconds_from(told[..index], :us, terms.appointment)

    if stretch.side == :driver { continue }
    left -= stretch.seconds_since(terms.appointment)
    if left < 0 { return stretch.until + left }
  }

  none
}

pub table Milestone | label: Str {
  arrived           | "Arrived at the door"
  due               | "Appointment"
  fees_began        | "Free time ran out"
  released          | "Released"
}

pub type Event = milestone(Milestone) | stretch(Stretch)
pub data Line { at: Second, event: Event }

pub fn lines(stay: Stay, terms: Terms, now: Second) -> List<Line> {
  claim every index in 1..result.size { result[index - 1].at <= result[index].at }
  claim every stretch in stretches(stay, now) {
    result.has(Line { at: stretch.from, event: :stretch(stretch) })
  }

  var found: List<Line> = [
    Line { at: stay.arrival(), event: :milestone(:arrived) },
    Line { at: terms.appointment, event: :milestone(:due) },
  ]
  if fees_began(stay, terms, now) is some(at) {
    found.push(Line { at, event: :milestone(:fees_began) })
  }

  if stay.released is some(at) { found.push(Line { at, event: :milestone(:released) }) }
  for stretch in stretches(stay, now) {
    found.push(Line { at: stretch.from, event: :stretch(stretch) })
  }

  found.sorted_by(line => line.at)
}
