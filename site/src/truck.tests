import ./helpers { acme }

test "if two tabs have put two trucks at one door, each is in the other's way" {
  first = acme(door: 1)
  second = Truck { ..first, id: "second" }
  expect in_the_way([first, second], 1, first) == some(second)
  expect in_the_way([first, second], 1, second) == some(first)
  expect in_the_way([first, second], 2, first) is none
}
