// The rules for a correction, which is a move of the arrival or the release, or a span that's given
// to a side: what's refused, and what's listed.
import ./corrections { Change }
import ./meaning { covers }
import ./stay { Second, Span, Stay }
import ./tally
import ./timeline { Stretch }
import ./truck { Truck }

pub type Request = arrival(Second) | release(Second) | span(Span)

pub type Refusal =
  | in_the_future
  | arrival_not_before_release
  | not_released
  | not_at_door
  | empty_span
  | backward_span
  | outside_the_stay
  | door_was_taken(by: Truck)

pub fn refusal(trucks: [Truck], truck: Truck, request: Request, now: Second) -> Refusal? {
  claim (result is none)
    == (fits(truck.stay, request, now)
      and not trucks.any(other => is_crowded(other, truck, request)))
  claim if result is some(:door_was_taken(other)) {
    trucks.has(other) and is_crowded(other, truck, request)
  }

  stay = truck.stay
  match request {
    :arrival(to) => {
      if to > now { return :in_the_future }
      if stay.had_ended_by(to) { return :arrival_not_before_release }
      :door_was_taken(try other_at_door(trucks, truck, to, stay.arrival()))
    }
    :release(to) => {
      released = stay.released else return :not_released
      if to > now { return :in_the_future }
      if to <= stay.arrival() { return :arrival_not_before_release }
      :door_was_taken(try other_at_door(trucks, truck, released, to))
    }
    :span(span) => {
      until = stay.end_of(span, now)
      if span.from > now or (span.until else now) > now { return :in_the_future }
      if span.until is none and not stay.is_at_door() { return :not_at_door }
      if until == span.from { return :empty_span }
      if until < span.from { return :backward_span }
      if span.from < stay.arrival() or until > stay.end(now) { return :outside_the_stay }
      none
    }
  }
}

spec fn fits(stay: Stay, request: Request, now: Second) -> Bool {
  match request {
    :arrival(to) => to <= now and (stay.released is none or to < stay.end(now))
    :release(to) => stay.released is not none and stay.taps[0].at < to <= now
    :span(span) => match span.until {
      some(until) => stay.taps[0].at <= span.from < until <= min(now, stay.end(now))
      none =>
        stay.released is none and stay.taps[0].at <= span.from < stay.end(now) and span.from <= now
    }
  }
}

// The request would give `truck` a second that `other`, a real one, spent at the same door.
spec fn is_crowded(other: Truck, truck: Truck, request: Request) -> Bool {
  other.id != truck.id and not other.is_sample and other.door == truck.door and any second: Second {
    would_add(truck.stay, request, second) and covers(other.stay, second)
  }
}

spec fn would_add(stay: Stay, request: Request, second: Second) -> Bool {
  match request {
    :arrival(to) => to <= second < stay.taps[0].at
    :release(to) => stay.released is some(at) and at <= second < to
    :span(_) => false
  }
}

// Another real truck that was at this one's door for any second from `from` up to `until`.
pub fn other_at_door(trucks: [Truck], truck: Truck, from: Second, until: Second) -> Truck? {
  trucks.first_where(
    other => other.door == truck.door
      and other.id != truck.id
      and not other.is_sample
      and max(from, other.stay.arrival()) < min(until, other.stay.released else until)
  )
}

// Carries out a request that isn't refused, and lists it, unless it would change nothing.
pub fn apply(edit truck: Truck, request: Request, note: Str, now: Second) {
  claim truck == Truck { ..old truck, stay: truck.stay, corrections: truck.corrections }

  // The stay never changes without an entry, and no earlier entry is touched.
  claim truck == old truck
    or truck.corrections.last() is some(entry)
      and truck.corrections == old truck.corrections + [entry]
      and entry.made_at == now
      and entry.note == note
      and entry.cut_off == cut_off_by(old truck.stay, request, now)
      and entry.fee_before == old truck.fee(now)
      and entry.fee_after == truck.fee(now)
      and stay.is_settled(truck.stay)

  change = change_made(truck.stay, request, now) else return
  cut_off = cut_off_by(truck.stay, request, now)
  truck.change_with_entry(
    change,
    now,
    it => carry_out(edit it.stay, request, now),
    note: note,
    cut_off: cut_off,
  )
}

fn carry_out(edit stay: Stay, request: Request, now: Second) {
  match request {
    :arrival(to) => stay.move_arrival(to)
    :release(to) => stay.move_release(to)
    :span(span) => stay.give(span, now)
  }
}

pub fn corrected(take truck: Truck, request: Request, note: Str, now: Second) -> Truck {
  apply(edit truck, request, note, now)
  truck
}

pub fn cut_off_by(stay: Stay, request: Request, now: Second) -> List<Stretch> {
  match request {
    :arrival(to) => timeline.stretches_within(stay, stay.arrival(), to, now)
    :release(to) => timeline.stretches_within(stay, to, stay.end(now), now)
    :span(_) => []
  }
}

// This is none if the stay is already as the request would have it.
fn change_made(stay: Stay, request: Request, now: Second) -> Change? {
  match request {
    :arrival(to) if to != stay.arrival() => :arrival(stay.arrival(), to)
    :release(to) if to != stay.end(now) => :release(stay.end(now), to)
    :span(span) if not stay.already_has(span) => {
      until = stay.end_of(span, now)
      given = Stretch { from: span.from, until, side: span.side, reason: span.reason }
      :span(tally.between(stay, span.from, until, now), given)
    }
    else => none
  }
}
