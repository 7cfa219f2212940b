test "a tap hands the clock over, and a second one on that side does nothing" {
  var stay = Stay(:working, 100)
  stay.tap(:us, 160)
  stay.tap(:us, 170)
  expect stay.taps == [Tap { at: 100, side: :working }, Tap { at: 160, side: :us }]
  expect stay.length(200) == 100
}

test "undo stops at the arrival" {
  var stay = Stay(:working, 100)
  stay.tap(:us, 160)
  stay.undo()
  stay.undo()
  expect stay == Stay(:working, 100)
}

test "a released stay is frozen until it's resumed" {
  var stay = Stay(:working, 100)
  stay.tap(:us, 160)
  stay.release(200)
  stay.tap(:driver, 210)
  stay.undo()
  stay.release(220)
  expect stay.taps.size == 2 and stay.length(900) == 100
  stay.resume()
  expect stay.length(900) == 800
}

test "a phone whose clock is set back can't put taps out of order" {
  var stay = Stay(:working, 100)
  stay.tap(:us, 40)
  expect stay.last_tap().at == 100 and stay.length(50) == 0
}

test "a saved stay is refused if it has no arrival or runs backward" {
  taps = `[{"at":5,"side":"us"},{"at":9,"side":"driver"}]`
  expect json.try_decode<Stay>(`{"taps":` + taps + `,"released":9}`) is not none
  expect json.try_decode<Stay>(`{"taps":` + taps + `,"released":8}`) is none
  expect json.try_decode<Stay>(`{"taps":` + taps.replace("9", "4") + `}`) is none
  expect json.try_decode<Stay>(`{"taps":[]}`) is none
}

test "a reason can be corrected for a minute, and after that a new one starts from now" {
  var stay = Stay(:us, 0)
  stay.toggle_reason(:no_crew, 600)
  stay.toggle_reason(:no_forklift, 659)
  stay.toggle_reason(:paperwork, 719)
  expect stay.taps.map(tap => tap.at) == [0, 719]
  expect stay.taps.filter_map(tap => tap.reason) == [Reason.no_forklift, Reason.paperwork]
}

test "a reason is refused for another side, or once the truck has gone" {
  var stay = Stay(:us, 0)
  stay.toggle_reason(:on_break, 5)
  stay.release(10)
  stay.toggle_reason(:no_crew, 15)
  expect stay.taps == [Tap { at: 0, side: :us }]
}
