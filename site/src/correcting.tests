import ./helpers { acme_at }
import ./sides { Side }

fn visit(id: Str, arrival: Second, release: Second?) -> Truck {
  var stay = Stay(:working, arrival)
  if release is some(at) { stay.release(at) }
  Truck { ..acme_at(9), id, stay }
}

fn blocker(trucks: [Truck], truck: Truck, request: Request) -> Text {
  match refusal(trucks + [truck], truck, request, 1000) {
    none => "nobody"
    some(:door_was_taken(other)) => other.id
    else => panic("it's refused for another reason")
  }
}

test "a stay can grow up to its neighbours at the door, and not by a second more" {
  others = [visit("before", 100, 200), visit("after", 500, none)]
  acme = visit("acme", 300, 400)
  expect blocker(others, acme, :arrival(200)) == "nobody"
  expect blocker(others, acme, :arrival(199)) == "before"
  expect blocker(others, acme, :arrival(50)) == "before"
  expect blocker(others, acme, :release(500)) == "nobody"
  expect blocker(others, acme, :release(501)) == "after"
}

test "a sample, a truck at another door and a stay with no length are in nobody's way" {
  other = visit("other", 100, 200)
  others = [
    Truck { ..other, is_sample: true },
    Truck { ..other, door: 8 },
    visit("brief", 150, 150),
  ]
  expect blocker(others, visit("acme", 300, 400), :arrival(50)) == "nobody"
}

test "seconds that two trucks already share stop neither from gaining others, or losing some" {
  others = [visit("other", 100, 350)]
  acme = visit("acme", 300, 400)
  expect blocker(others, acme, :release(450)) == "nobody"
  expect blocker(others, acme, :arrival(320)) == "nobody"
  expect blocker(others, acme, :arrival(299)) == "other"
}

test "a time may be this very second, and a release has to be there to be moved" {
  (here, gone) = (visit("here", 300, none), visit("gone", 300, 400))
  expect refusal([], here, :arrival(500), 500) is none
  expect refusal([], here, :arrival(501), 500) is some(:in_the_future)
  expect refusal([], gone, :release(500), 500) is none
  expect refusal([], gone, :release(501), 500) is some(:in_the_future)
  expect refusal([], gone, :arrival(400), 500) is some(:arrival_not_before_release)
  expect refusal([], gone, :release(300), 500) is some(:arrival_not_before_release)
  expect refusal([], here, :release(400), 500) is some(:not_released)
}

test "a move to the same second changes nothing, so it isn't listed and doesn't stop Undo" {
  var acme = visit("acme", 300, none)
  acme.stay.tap(Side.us, 350)
  acme.stay.release(400)
  expect corrected(acme, each(Request.arrival(300), Request.release(400)), "Gate log", 500) == acme
}
