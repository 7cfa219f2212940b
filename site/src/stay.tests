test "a tap hands the clock over, and a second one on that side does nothing" {
  var stay = Stay(:working, 100)
  stay.tap(:us, 160)
  stay.tap(:us, 170)
  expect stay.taps == [Tap { at: 100, side: :working }, Tap { at: 160, side: :us }]
  expect stay.length(200) == 100
}

test "undo stops at the arrival" {
  var stay = Stay(:working, 100)
  stay.tap(:us, 160)
  stay.undo()
  stay.undo()
  expect stay == Stay(:working, 100)
}

test "a released stay is frozen until it's resumed" {
  var stay = Stay(:working, 100)
  stay.tap(:us, 160)
  stay.release(200)
  stay.tap(:driver, 210)
  stay.undo()
  stay.release(220)
  expect stay.taps.size == 2 and stay.length(900) == 100
  stay.resume()
  expect stay.length(900) == 800
}

test "a phone whose clock is set back can't put taps out of order" {
  var stay = Stay(:working, 100)
  stay.tap(:us, 40)
  expect stay.last_tap().at == 100 and stay.length(50) == 0
}

test "a saved stay is refused if it has no arrival or runs backward" {
  taps = `[{"at":5,"side":"us"},{"at":9,"side":"driver"}]`
  expect json.try_decode<Stay>(`{"taps":` + taps + `,"released":9}`) is not none
  expect json.try_decode<Stay>(`{"taps":` + taps + `,"released":8}`) is none
  expect json.try_decode<Stay>(`{"taps":` + taps.replace("9", "4") + `}`) is none
  expect json.try_decode<Stay>(`{"taps":[]}`) is none
}

test "a reason can be replaced for a minute, and after that a new one starts from now" {
  var stay = Stay(:us, 0)
  stay.toggle_reason(:no_crew, 600)
  stay.toggle_reason(:no_forklift, 659)
  stay.toggle_reason(:paperwork, 719)
  expect stay.taps.map(tap => tap.at) == [0, 719]
  expect stay.taps.filter_map(tap => tap.reason) == [Reason.no_forklift, Reason.paperwork]
}

test "a reason is refused for another side, or once the truck has gone" {
  var stay = Stay(:us, 0)
  stay.toggle_reason(:on_break, 5)
  stay.release(10)
  stay.toggle_reason(:no_crew, 15)
  expect stay.taps == [Tap { at: 0, side: :us }]
}

// A pause below zero is the phone's clock being set back.
type Pause = Int where -30 <= it <= 90
type Position = Int where 0 <= it <= 3
type Step = tap(Side) | reason(Position) | undo | release_and_resume | reload

test "undo walks back through every press that changed anything, as far as check-in or Put back" (
  first_side: Side,
  steps: List<(Pause, Step)>,
) {
  var stay = Stay(first_side, 0), now = 0, history = List<Stay>()
  var earliest = copy stay
  for (pause, step) in steps {
    now += pause
    before = copy stay
    match step {
      :tap(side) => stay.tap(side, now)
      :reason(position) => {
        offered = Reason.all.filter(reason => reason.side == before.last_tap().side)
        stay.toggle_reason(offered[position], now)
      }
      :undo => {
        stay.undo()
        expect stay == (history.pop() else before)
      }
      :release_and_resume => {
        stay.release(now)
        stay.resume()
        history.clear()
        earliest = stay
      }
      :reload => stay = json.decode<Stay>(json.encode(stay))
    }

    if step is (:tap(_) | :reason(_)) and stay != before { history.push(before) }
    expect stay.can_undo() == not history.is_empty()
  }

  for earlier in reverse history {
    stay.undo()
    expect stay == earlier
  }

  expect stay == earliest
}

test "a stay that's put back waits at its release for a clock that's been set back" {
  var stay = Stay(:driver, 100)
  stay.release(200)
  stay.resume()
  expect stay.end(150) == 200 and stay.end(201) == 201
  stay.tap(:us, 150)
  stay.release(160)
  expect sides_from(stay) == "100 driver, 200 us" and stay.released == 200
}

fn sides_from(stay: Stay) -> Text { stay.taps.map(tap => "{tap.at} {tap.side.name}").join(", ") }

test "moving an end outward lengthens the stretch that's shown, and not a tap with no time" {
  var stay = Stay(:working, 100)
  stay.tap(:us, 100)
  stay.tap(:driver, 200)
  stay.tap(:working, 300)
  stay.release(300)
  stay.move_arrival(40)
  stay.move_release(360)
  expect sides_from(stay) == "40 us, 200 driver" and stay.released == 360
}

test "moving an end inward to the very second of a tap leaves nothing of what's cut off" {
  var stay = Stay(:working, 100)
  stay.tap(:us, 200)
  stay.tap(:driver, 300)
  stay.release(400)
  stay.move_arrival(200)
  stay.move_release(300)
  expect sides_from(stay) == "200 us" and stay.released == 300
}

test "a stay with no length grows on the side that had the clock" {
  var stay = Stay(:working, 100)
  stay.tap(:us, 100)
  stay.release(100)
  if each(true, false) { stay.move_arrival(40) } else { stay.move_release(160) }
  expect stay.length(900) == 60 and stay.last_tap().side == :us
}

test "undo takes back the presses since a move, and none from before it" {
  var stay = Stay(:working, 100)
  stay.tap(:us, 200)
  stay.toggle_reason(:no_crew, 210)
  stay.move_arrival(40)
  moved = copy stay
  stay.toggle_reason(:no_crew, 300)
  stay.tap(:driver, 310)
  for _ in 0..3 { stay.undo() }
  expect stay == moved and not stay.can_undo() and stay.last_tap().reason == some(Reason.no_crew)
}
