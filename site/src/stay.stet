// A truck's stay at a door, kept as the taps that were made on its three-sided clock. No tally is
// stored, so none can drift, and the clock runs on while the phone sleeps.
import json { Json }
import ./meaning { label }
import ./sides { Reason, Side }

// A second on the wall clock, counted from the start of 1970. The range holds every Moment.
pub type Second = Int where -(1 << 40) <= it <= 1 << 40

const seconds_to_replace_a_reason = 60

pub data Tap {
  at: Second,
  side: Side,
  reason: Reason? = none,
  reason_given_at: Second = 0,

  // What each press of a reason has replaced, oldest first, for Undo to put back.
  replaced: List<ReplacedReason> = [],

  // The stay was corrected or put back while this was the last tap, so Undo stops here.
  is_settled: Bool = false,
}

pub data ReplacedReason { reason: Reason?, given_at: Second }

fn Tap.replace_reason(edit self, reason: Reason?, now: Second) {
  @replaced.push(ReplacedReason { reason: @reason, given_at: @reason_given_at })
  @reason = reason
  @reason_given_at = now
}

// The first tap is the truck's arrival.
pub type Stay {
  pub readonly taps: List<Tap>,
  pub readonly released: Second? = none,

  // The latest release that was taken back. The driver has seen the stay as far as that.
  pub readonly resumed_from: Second? = none,
}
  claim @taps.size >= 1 and are_in_order(@taps)
  claim if @released is some(at) { @taps[@taps.size - 1].at <= at }

pub Stay is Json

pub fn are_in_order(taps: [Tap]) -> Bool {
  every later in 0..taps.size {
    every earlier in 0..later { taps[earlier].at <= taps[later].at }
  }
}

pub fn Stay.new(side: Side, now: Second) -> Stay {
  claim result.taps == [Tap { at: now, side }] and result.is_at_door()

  Stay { taps: [Tap { at: now, side }] }
}

pub fn Stay.arrival(self) -> Second { @taps[0].at }

pub fn Stay.last_tap(self) -> Tap { @taps[@taps.size - 1] }

pub fn Stay.is_at_door(self) -> Bool { @released is none }

pub fn Stay.had_ended_by(self, time: Second) -> Bool { @released is some(at) and at <= time }

// How far the stay has got. If the phone's clock is set back, it waits at the last tap, or at the
// release that was taken back.
pub fn Stay.end(self, now: Second) -> Second {
  spec reached = max(now, @resumed_from else now)
  claim if @released is some(at) { result == at }
  claim if @released is none and @taps.all(tap => tap.at <= reached) { result == reached }
  claim if @released is none and reached < @last_tap().at { result == @taps[@taps.size - 1].at }

  @released else max(max(now, @resumed_from else now), @last_tap().at)
}

pub fn Stay.length(self, now: Second) -> Int { @end(now) - @arrival() }

// Gives the passing time to a side, unless it has the clock already or the truck has gone.
pub fn Stay.tap(edit self, side: Side, now: Second) {
  claim if old @is_at_door() and old @last_tap().side != side {
    @taps == old @taps + [Tap { at: old @end(now), side }] and @is_at_door()
  } else {
    identical(self, old self)
  }

  if @is_at_door() and @last_tap().side != side { @taps.push(Tap { at: @end(now), side }) }
}

// Gives the running tap a reason, or takes that reason off if it has it. A different reason
// replaces it if it comes at once. Later it's a tap of its own, so the time so far keeps the old
// one.
pub fn Stay.toggle_reason(edit self, reason: Reason, now: Second) {
  spec running = old @last_tap()
  spec is_repeat = running.reason == some(reason)
  spec is_new_line =
    running.reason is not none and not is_repeat and now >= running.reason_given_at + 60
  spec kept = old @taps.size - (if is_new_line { 0 } else { 1 })
  claim if old @is_at_door() and reason.side == running.side {
    @is_at_door()
      and @taps == (old @taps)[..kept] + [@last_tap()]
      and @last_tap().side == running.side
      and @last_tap().at == (if is_new_line { old @end(now) } else { running.at })
      and @last_tap().reason == (if is_repeat { none } else { some(reason) })
      and (is_repeat or @last_tap().reason_given_at == now)
  } else {
    identical(self, old self)
  }

  last = @last_tap()
  if not @is_at_door() or reason.side != last.side { return }

  if last.reason == some(reason) {
    @taps[@taps.size - 1].replace_reason(none, now)
  } else if last.reason is none or now - last.reason_given_at < seconds_to_replace_a_reason {
    @taps[@taps.size - 1].replace_reason(reason, now)
  } else {
    @taps.push(Tap {
      at: @end(now),
      side: last.side,
      reason,
      reason_given_at: now,
      replaced: [],
      is_settled: false,
    })
  }
}

// After this, Undo takes back the running tap together with its reason.
pub fn Stay.forget_replaced_reasons(edit self) { @taps[@taps.size - 1].replaced.clear() }

pub fn Stay.can_undo(self) -> Bool {
  spec running = @taps[@taps.size - 1]
  claim result
    == (@released is none
      and (running.replaced.size > 0 or (@taps.size > 1 and not running.is_settled)))

  last = @last_tap()
  is_fixed = @taps.size == 1 or last.is_settled
  @is_at_door() and (not is_fixed or not last.replaced.is_empty())
}

// Takes back the last press. If that replaced a reason, the reason is put back. Otherwise it began
// the last tap, which is forgotten, so the one before runs on as if it had never been stopped.
pub fn Stay.undo(edit self) {
  spec running = old @last_tap()
  claim if not old @can_undo() {
    identical(self, old self)
  } else if running.replaced.is_empty() {
    @taps + [running] == old @taps and @is_at_door()
  } else {
    @taps == (old @taps)[..old @taps.size - 1] + [@last_tap()]
      and @last_tap().at == running.at
      and @last_tap().side == running.side
      and @is_at_door()
  }

  if not @can_undo() { return }

  edit last = @taps[@taps.size - 1]
  if last.replaced.pop() is some(earlier) {
    last.reason = earlier.reason
    last.reason_given_at = earlier.given_at
  } else {
    @taps.truncate(@taps.size - 1)
  }
}

pub fn Stay.release(edit self, now: Second) {
  claim @released == some(old @end(now)) and @taps == old @taps

  @released = @end(now)
}

// Takes back a release. The time since then goes to the side that had the clock.
pub fn Stay.resume(edit self) {
  claim @is_at_door()
  claim if old @is_at_door() {
    identical(self, old self)
  } else {
    @taps
        == (old @taps)[..old @taps.size - 1]
          + [Tap { ..old @last_tap(), replaced: [], is_settled: true }]
      and @resumed_from == old @released
  }

  if @is_at_door() { return }
  @resumed_from = @released
  @released = none
  @settle()
}

// Lengthens the first stretch, or cuts off whatever came before `to`.
pub fn Stay.move_arrival(edit self, to: Second) {
  require not @had_ended_by(to)
  claim @arrival() == to and @released == old @released and is_settled(self)
  claim every second: Second {
    if second >= to {
      label(@taps, second) == label(old @taps, max(second, old @arrival()))
    }
  }

  @taps.remove_range(0, count_made_by(@taps, max(to, @arrival())) - 1)
  @taps[0].at = to
  @settle()
}

// Lengthens the last stretch, or cuts off whatever came from `to` on. A tap in the very second of
// the release has no stretch, so it isn't the one that's lengthened.
pub fn Stay.move_release(edit self, to: Second) {
  require not @is_at_door() and @arrival() < to
  claim @arrival() == old @arrival() and @released == some(to) and is_settled(self)

  spec last_second = max(old @arrival(), old @end(to) - 1)
  claim every second: Second {
    if second < to {
      label(@taps, second) == label(old @taps, min(second, last_second))
    }
  }

  last_second_kept = max(@arrival(), min(to, @end(to)) - 1)
  @taps.truncate(count_made_by(@taps, last_second_kept))
  @released = to
  @settle()
}

// Part of a stay, and who is to have it. With no `until`, it runs to now and keeps the clock.
pub data Span { from: Second, until: Second?, side: Side, reason: Reason? }

pub spec fn names(span: Span, second: Int) -> Bool {
  span.from <= second and (span.until is none or span.until is some(until) and second < until)
}

pub fn Stay.end_of(self, span: Span, now: Second) -> Second { span.until else @end(now) }

// Whether giving the span would change no second, and not who has the clock.
pub fn Stay.already_has(self, span: Span) -> Bool {
  require @arrival() <= span.from
  claim result == every second: Second {
    if names(span, second) { label(@taps, second) == some((span.side, span.reason)) }
  }

  every index in 0..@taps.size {
    tap = @taps[index]
    first = max(tap.at, span.from)
    is_stopped = @taps.get(index + 1) is some(next) and next.at <= first
    is_past = span.until is some(until) and until <= first
    is_stopped or is_past or (tap.side == span.side and tap.reason == span.reason)
  }
}

pub fn Stay.give(edit self, span: Span, now: Second) {
  require @arrival() <= span.from < @end_of(span, now) <= @end(now)
  require (span.until else now) <= now and span.from <= now
  claim @arrival() == old @arrival() and @released == old @released and @end(now) == old @end(now)
  claim is_settled(self)
  claim every second: Second {
    if not @had_ended_by(second) {
      label(@taps, second)
        == (if names(span, second) {
          some((span.side, span.reason))
        } else {
          label(old @taps, second)
        })
    }
  }

  until = @end_of(span, now)
  earlier = count_made_by(@taps, span.from - 1)
  later = count_made_by(@taps, until)
  given = Tap { at: span.from, side: span.side, reason: span.reason }
  next = if span.until is none or @had_ended_by(until) { given } else { @taps[later - 1] }
  @taps = joined(
    @taps[..earlier] + [given, Tap { ..next, at: until, replaced: [] }] + @taps[later..],
    now,
  )
  @settle()
}

// Makes one line of neighbours that are alike. A tap that's ahead of the phone's clock is kept,
// since the stay may be waiting at it.
fn joined(taps: [Tap], now: Second) -> List<Tap> {
  require taps.size >= 1 and are_in_order(taps)
  claim result.size >= 1 and are_in_order(result) and result[0].at == taps[0].at
  claim max(now, result[result.size - 1].at) == max(now, taps[taps.size - 1].at)
  claim result[result.size - 1].at <= taps[taps.size - 1].at
  claim every second: Second { label(result, second) == label(taps, second) }

  var kept = List<Tap>()
  for index, tap in taps {
    invariant are_in_order(kept) and kept.is_empty() == (index == 0)
    invariant if index > 0 {
      kept[0].at == taps[0].at
        and kept[kept.size - 1].at <= taps[index - 1].at
        and max(now, kept[kept.size - 1].at) == max(now, taps[index - 1].at)
    }

    invariant every second: Second { label(kept, second) == label(taps[..index], second) }

    if kept.last()?.at == some(tap.at) { kept.truncate(kept.size - 1) }
    is_alike = kept.last() is some(last) and last.side == tap.side and last.reason == tap.reason
    if not is_alike or tap.at > now { kept.push(tap) }
  }

  kept
}

fn count_made_by(taps: [Tap], second: Int) -> Int { taps.partition_point(tap => tap.at <= second) }

pub spec fn is_settled(stay: Stay) -> Bool {
  stay.last_tap().is_settled and stay.last_tap().replaced.is_empty()
}

// Puts every press so far beyond the reach of Undo.
fn Stay.settle(edit self) {
  @forget_replaced_reasons()
  @taps[@taps.size - 1].is_settled = true
}
