import ./sides { Side }

const terms = Terms { appointment: 600, free_minutes: 10, hourly_fee: 50.00 }

test "neither coming early nor waiting on the driver uses free time" {
  var stay = Stay(:us, 0)
  stay.tap(:driver, 500)
  stay.tap(:working, 700)
  stay.tap(:us, 900)
  expect account(stay, terms, 950)
    == Account { early: 600, on_driver: 100, used: 250, left: 350, over: 0 }
}

test "a late truck's free time starts when it arrives" {
  expect account(Stay(:working, 5000), terms, 5060).left == 540
}

test "the fee grows with each whole minute over" {
  stay = Stay(:working, 600)
  expect fee(stay, terms, 1259) == 0.00
  expect fee(stay, terms, 1260) == 0.83
  expect fee(stay, terms, 4800) == 50.00
}

test "free time is said to be paused just when the next second uses none" {
  stay = Stay(each(Side.working, Side.us, Side.driver), 0)
  now = each(599, 600, 601)
  stands_still = account(stay, terms, now + 1).used == account(stay, terms, now).used
  expect (pause(stay, terms, now) is not none) == stands_still
}
