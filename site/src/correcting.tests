import json
import random
import ./helpers { visit }
import ./sides { Reason, Side }

fn blocker(trucks: [Truck], truck: Truck, request: Request) -> Text {
  match refusal(trucks + [truck], truck, request, 1000) {
    none => "nobody"
    some(:door_was_taken(other)) => other.carrier
    else => panic("it's refused for another reason")
  }
}

test "a stay can grow up to its neighbours at the door, and not by a second more" {
  others = [visit("before", 100, release: 200), visit("after", 500)]
  acme = visit("acme", 300, release: 400)
  expect blocker(others, acme, :arrival(200)) == "nobody"
  expect blocker(others, acme, :arrival(199)) == "before"
  expect blocker(others, acme, :arrival(50)) == "before"
  expect blocker(others, acme, :release(500)) == "nobody"
  expect blocker(others, acme, :release(501)) == "after"
}

test "a sample, a truck at another door and a stay with no length are in nobody's way" {
  other = visit("other", 100, release: 200)
  others = [
    Truck { ..other, is_sample: true },
    Truck { ..other, door: 8 },
    visit("brief", 150, release: 150),
  ]
  expect blocker(others, visit("acme", 300, release: 400), :arrival(50)) == "nobody"
}

test "seconds that two trucks already share stop neither from gaining others, or losing some" {
  others = [visit("other", 100, release: 350)]
  acme = visit("acme", 300, release: 400)
  expect blocker(others, acme, :release(450)) == "nobody"
  expect blocker(others, acme, :arrival(320)) == "nobody"
  expect blocker(others, acme, :arrival(299)) == "other"
}

test "a time may be this very second, and a release has to be there to be moved" {
  (here, gone) = (visit("here", 300), visit("gone", 300, release: 400))
  expect refusal([], here, :arrival(500), 500) is none
  expect refusal([], here, :arrival(501), 500) is some(:in_the_future)
  expect refusal([], gone, :release(500), 500) is none
  expect refusal([], gone, :release(501), 500) is some(:in_the_future)
  expect refusal([], gone, :arrival(400), 500) is some(:arrival_not_before_release)
  expect refusal([], gone, :release(300), 500) is some(:arrival_not_before_release)
  expect refusal([], here, :release(400), 500) is some(:not_released)
}

test "a move to the same second changes nothing, so it isn't listed and doesn't stop Undo" {
  var acme = visit("acme", 300)
  acme.stay.tap(Side.us, 350)
  acme.stay.release(400)
  expect corrected(acme, each(Request.arrival(300), Request.release(400)), "Gate log", 500) == acme
}

fn driver_from(from: Second, until: Second?) -> Request {
  :span(Span { from, until, side: :driver, reason: none })
}

test "a span may be the whole stay or one second of it, and no more or less" {
  (here, gone) = (visit("here", 300), visit("gone", 300, release: 400))
  for request in [driver_from(300, 400), driver_from(399, 400)] {
    expect refusal([], gone, request, 500) is none
  }

  expect refusal([], gone, driver_from(299, 400), 500) is some(:outside_the_stay)
  expect refusal([], gone, driver_from(300, 401), 500) is some(:outside_the_stay)
  expect refusal([], gone, driver_from(350, 350), 500) is some(:empty_span)
  expect refusal([], gone, driver_from(350, 349), 500) is some(:backward_span)
  expect refusal([], gone, driver_from(350, none), 500) is some(:not_at_door)
  expect refusal([], here, driver_from(350, 501), 500) is some(:in_the_future)
  expect refusal([], here, driver_from(501, none), 500) is some(:in_the_future)
  expect refusal([], here, driver_from(500, none), 500) is some(:empty_span)
}

test "only a span until now keeps the clock, even against a tap in this very second" {
  var acme = visit("acme", 300)
  expect corrected(acme, driver_from(400, 500), "", 500).stay.last_tap().side == :working
  acme.stay.tap(:driver, 400)
  acme.stay.tap(:us, 500)
  expect corrected(acme, driver_from(400, 500), "", 500) == acme
  after = corrected(acme, driver_from(400, none), "", 500)
  expect after.stay.last_tap().side == :driver and after.corrections.size == 1
}

test "a span doesn't shorten a stay that's waiting for the phone's clock to catch up" {
  var acme = visit("acme", 300)
  acme.stay.tap(:us, 600)
  expect corrected(acme, driver_from(400, none), "", 500).tally(500)
    == tally.Tally { working: 100, driver: 200 }
}

// A plain model, which writes down who had each second.
data Holder { side: Side, reason: Reason? }
data Model { arrival: Int, seconds: List<Holder>, running: Holder?, entries: Int = 0 }

fn Model.end(self) -> Int { @arrival + @seconds.size }

fn Model.numbered(self) -> List<(Int, Holder)> {
  List.filled_by(@seconds.size, index => (@arrival + index, @seconds[index]))
}

fn Model.is_allowed(self, request: Request, now: Int) -> Bool {
  match request {
    :arrival(to) => to <= now and (@running is not none or to < @end())
    :release(to) => @running is none and @arrival < to <= now
    :span(span) => @arrival <= span.from < (span.until else now) <= @end()
      and (span.until is not none or @running is not none)
  }
}

fn Model.correct(edit self, request: Request) {
  before = copy self
  match request {
    :arrival(to) => {
      first = @seconds.first() else @running else panic("a released stay has a second")
      for _ in to..@arrival { @seconds.insert(0, first) }
      for _ in @arrival..to { _ = @seconds.remove(0) }
      @arrival = to
    }
    :release(to) => {
      while @end() < to { @seconds.push(@seconds[@seconds.size - 1]) }
      while @end() > to { _ = @seconds.pop() }
    }
    :span(span) => {
      given = Holder { side: span.side, reason: span.reason }
      for second in span.from..(span.until else @end()) { @seconds[second - @arrival] = given }
      if span.until is none { @running = given }
    }
  }

  if self != before { @entries += 1 }
}

fn model_of(truck: Truck, now: Second) -> Model {
  var seconds = List<Holder>()
  for it in timeline.stretches(truck.stay, now) {
    seconds.grow_by(it.seconds(), Holder { side: it.side, reason: it.reason })
  }

  last = truck.stay.last_tap()
  Model {
    arrival: truck.stay.arrival(),
    seconds,
    running: if truck.stay.is_at_door() {
      Holder { side: last.side, reason: last.reason }
    } else {
      none
    },
    entries: truck.corrections.size,
  }
}

// The times are close together, so that they often tie.
fn random_request(edit rng: random.Rng, arrival: Second, now: Second) -> Request {
  times = [0, 1].map(_ => arrival - 2 + rng.below(now - arrival + 4))
  side = Side.all[rng.below(3)]
  reason = if rng.below(2) == 0 { Reason.all.first_where(it => it.side == side) } else { none }
  match rng.below(5) {
    0 => :arrival(times[0])
    1 => :release(times[0])
    2 => :span(Span { from: times[0], until: none, side, reason })
    else => :span(Span { from: times[0], until: times[1], side, reason })
  }
}

test "corrections among the presses agree with a model that writes down each second" (seed: u64) {
  var rng = random.new(seed), acme = visit("acme", 100), now = 101
  for _ in 0..40 {
    now += rng.below(3)
    match rng.below(8) {
      0..=2 => acme.stay.tap(Side.all[rng.below(3)], now)
      3 => acme.stay.toggle_reason(Reason.all[4 * Int(acme.stay.last_tap().side)], now)
      4 => acme.stay.undo()
      5 if acme.stay.length(now) > 0 => acme.stay.release(now)
      else => acme.put_back(now)
    }

    request = random_request(edit rng, acme.stay.arrival(), now)
    was = model_of(acme, now)
    expect (refusal([acme], acme, request, now) is none) == was.is_allowed(request, now)
    if not was.is_allowed(request, now) { continue }

    var model = copy was
    model.correct(request)
    after = corrected(acme, request, "", now)
    expect model_of(after, now) == model and after.corrections[..was.entries] == acme.corrections
    expect if model == was { after == acme } else { not after.stay.can_undo() }

    // Read in order, what's cut off is just the seconds that the model has lost.
    var listed = List<(Int, Holder)>()
    for part in after.corrections[was.entries..].flat_map(it => it.cut_off) {
      expect part.from < part.until
      for second in part.from..part.until {
        listed.push((second, Holder { side: part.side, reason: part.reason }))
      }
    }

    expect listed
      == was.numbered().filter(((second, _)) => not (model.arrival <= second < model.end()))
    if after.corrections.get(was.entries)?.change is some(:span(held, given)) {
      named = was.seconds[given.from - was.arrival..given.until - was.arrival]
      expect Side.all.all(side => held.of(side) == named.count(it => it.side == side))
      lines = timeline.stretches(after.stay, now).map(it => (it.side, it.reason))
      expect every index in 1..lines.size { lines[index - 1] != lines[index] }
    }

    acme = json.decode<Truck>(json.encode(after))
    expect acme == after
  }
}

test "a reason that's tapped just after a span starts a new line, and leaves the span's alone" {
  span = Span { from: 300, until: none, side: :us, reason: :no_crew }
  var acme = corrected(visit("acme", 300), :span(span), "", 500)
  acme.stay.toggle_reason(:paperwork, 510)
  expect acme.stay.taps.filter_map(tap => tap.reason) == [Reason.no_crew, Reason.paperwork]
}
