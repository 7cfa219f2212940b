fn busy_stay() -> Stay {
  var stay = Stay(:driver, 1000)
  stay.tap(:working, 1010)
  stay.tap(:us, 1210)
  stay.tap(:driver, 1260)
  stay
}

expect whole(busy_stay(), 1263) == Tally { working: 200, us: 50, driver: 13 }
expect since(busy_stay(), 1200, 1263) == Tally { working: 10, us: 50, driver: 3 }
expect since(busy_stay(), 5000, 1263) == Tally {}

test "each undo hands a tap's time to the side before it" {
  var stay = busy_stay()
  stay.undo()
  expect whole(stay, 1263) == Tally { working: 200, us: 53, driver: 10 }
  stay.undo()
  expect whole(stay, 1263) == Tally { working: 253, us: 0, driver: 10 }
}
