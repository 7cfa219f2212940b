fn busy_stay() -> Stay {
  var stay = Stay(:driver, 1000)
  stay.tap(:working, 1010)
  stay.tap(:us, 1210)
  stay.tap(:driver, 1260)
  stay
}

expect whole(busy_stay(), 1263) == Tally { working: 200, us: 50, driver: 13 }
expect since(busy_stay(), 1200, 1263) == Tally { working: 10, us: 50, driver: 3 }
expect since(busy_stay(), 5000, 1263) == Tally {}

test "each undo hands a tap's time to the side before it" {
  var stay = busy_stay()
  stay.undo()
  expect whole(stay, 1263) == Tally { working: 200, us: 53, driver: 10 }
  stay.undo()
  expect whole(stay, 1263) == Tally { working: 253, us: 0, driver: 10 }
}

expect [0, 29, 30, 89, 90].map(to_nearest_minute) == [0, 0, 60, 60, 120]

fn in_minutes(working: Int, us: Int, driver: Int) -> List<Int> {
  rounded = Tally { working, us, driver }.rounded()
  Side.all.map(side => rounded.of(side) / 60)
}

// The nearest minutes add up.
expect in_minutes(0, 0, 0) == [0, 0, 0] and in_minutes(3610, 1190, 605) == [60, 20, 10]

// They would be a minute short, and then a minute over.
expect in_minutes(615, 620, 625) == [10, 10, 11] and in_minutes(635, 640, 645) == [10, 11, 11]

// The sides tie.
expect in_minutes(20, 20, 20) == [1, 0, 0] and in_minutes(40, 40, 40) == [1, 1, 0]
expect in_minutes(0, 30, 30) == [0, 1, 0] and in_minutes(30, 0, 30) == [1, 0, 0]
