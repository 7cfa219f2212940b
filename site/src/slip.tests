import test_tabs { css, open_tab, wait }
import ./helpers {
  acme_at, at_door, correct, download_rows, faces, nine_o_clock, score, store_truck, tap,
}

with test_tabs

test "releasing a truck frees its door, and shows a timeline that has stopped" {
  tab = open_tab("/")
  tap(tab, 2, :working)
  wait(75s)
  tab.click("Release door 2")
  wait(1m)
  expect tab.texts(css(".door")) == ["1", "4", "7"]
  expect tab.texts(css(".slip p")) == ["Sample Door 2 · KC-208 · Mar 1, 2027", "$20.00 waiting fee"]
  expect tab.texts(css(".totals div"))
    == ["Working 50m 15s", "Waiting on warehouse 26m", "Waiting on driver 9m"]
  expect tab.texts(css(".lines li")) == [
    "7:35 AM Appointment",
    "7:36 AM Arrived at the door",
    "7:36 AM Waiting on driver Bad trailer 9m",
    "7:45 AM Working Unloading 49m",
    "8:34 AM Waiting on warehouse No forklift 26m",
    "8:45 AM Free time ran out",
    "9:00 AM Working 1m 15s",
    "9:01 AM Released",
  ]
  expect tab.texts(css(".working-out dd"))
    == ["1h 25m 15s", "0m", "9m", "1h 16m 15s", "1h", "16m 15s", "$20.00"]
  expect tab.is_visible("Over, at $75.00 an hour")
}

test "a carrier's name opens the timeline so far, where no early minute is taken off twice" {
  tab = open_tab("/")
  tab.click(at_door(7, ".name"))
  expect tab.is_visible("No waiting fee so far")
  expect tab.texts(css(".working-out div")) == [
    "Whole stay 2h 1m",
    "− Before the appointment 6m",
    "− Waiting on the driver after it 6m",
    "Counts against free time 1h 49m",
    "Free time allowed 2h",
    "Free time left 11m",
  ]
  tab.click("Close")
  expect tab.count(css(".slip")) == 0 and tab.count(css(".door")) == 4
}

test "the ribbon and its pins are to scale" {
  // Chromium is slow to draw every second, so the page is closed for the wait.
  open_tab("/").close()
  wait(12m)
  tab = open_tab("/")
  tab.click("Release door 7")
  ribbon = tab.bounding_box(css(".ribbon"))
  minute = ribbon.width / 133.0
  expect tab.bounding_boxes(css(".ribbon span")).map(box => (box.width / minute).round())
    == [12.0, 97.0, 24.0]
  pins = tab.bounding_boxes(css(".pin")).map(box => box.x + box.width / 2.0 - ribbon.x)
  expect pins.map(x => (x / minute).round()) == [6.0, 132.0]
}

test "a truck that's put back loses no time" {
  tab = open_tab("/")
  tab.click("Release door 2")
  wait(20s)
  tab.click("Put back at door 2")
  expect faces(tab, 2) == ["0:49:00", "0:26:20", "0:09:00"]
}

test "a truck can't be put back after a quarter of an hour" {
  tab = open_tab("/")
  tab.click("Release door 2")
  wait(15m)
  expect tab.is_visible("Put back at door 2")
  wait(1s)
  expect not tab.is_visible("Put back at door 2")
}

test "a truck can't be put back once its door is taken" {
  (tab, other) = (open_tab("/"), open_tab("/"))
  tab.click("Release door 2")
  other.click("Check in")
  other.type("Carrier", "Acme")
  other.click("Start the clock")
  expect not tab.is_visible("Put back at door 2")
}

test "deleting a truck asks first, and takes its minutes off the score" {
  tab = open_tab("/")
  tab.click(at_door(2, ".name"))
  tab.click("Delete")
  tab.click("Cancel")
  expect score(tab) == "On us 83, On them 99"
  tab.click("Delete")
  tab.click("Delete it")
  expect score(tab) == "On us 57, On them 90" and tab.texts(css(".door")) == ["1", "4", "7"]
}

test "the timeline can be copied, and names the day of a line that's past midnight" {
  open_tab("/").close()
  wait(16h)
  tab = open_tab("/")
  tab.click("Release door 4")
  tab.click("Copy")
  expect tab.copied() == some("""
    Big Sky Haulage (Sample)
    Door 4 · 53-1190 · Mar 1, 2027
    No waiting fee

    7:50 AM  Appointment
    7:57 AM  Arrived at the door
    7:57 AM  Working (Loading), 19m
    8:16 AM  Waiting on warehouse (Not staged), 6m
    8:22 AM  Working (Loading), 19m
    8:41 AM  Waiting on driver (Not in cab), 16h 19m
    Mar 2, 1:00 AM  Released

    Working: 38m
    Waiting on warehouse: 6m
    Waiting on driver: 16h 19m

    Whole stay: 17h 3m
    − Before the appointment: 0m
    − Waiting on the driver after it: 16h 19m
    Counts against free time: 44m
    Free time allowed: 1h 30m
    Free time left: 46m
    """)
}

test "a release that's been taken back can be made again, and ends the stay then" {
  tab = open_tab("/")
  tab.click("Release door 2")
  wait(15m)
  tab.click("Put back at door 2")
  wait(1m)
  tab.click("Release door 2")
  expect tab.texts(css(".lines li")).last() == "9:16 AM Released"
  expect tab.is_visible("$38.75 waiting fee")
}

test "a copied timeline gives no reason where none was tapped" {
  tab = open_tab("/")
  tap(tab, 1, :us)
  wait(5s)
  tab.click(at_door(1, ".name"))
  tab.click("Copy")
  expect tab.copied() is some(text) and text.contains("AM  Waiting on warehouse, 5s\n")
}

test "a truck can't be put back once another has come and gone at its door" {
  tab = open_tab("/")
  tab.click("Release door 2")
  wait(10m)
  expect tab.is_visible("Put back at door 2")
  var next = acme_at(2)
  next.stay.release(nine_o_clock + 10 * 60)
  store_truck(tab, next)
  expect not tab.is_visible("Put back at door 2")
}

test "an appointment in another year says which" {
  tab = open_tab("/")
  correct(tab, 2, "Appointment", "2028-03-01T07:35")
  tab.click("Release door 2")
  expect tab.texts(css(".lines li")).last() == "Mar 1, 2028, 7:35 AM Appointment"
}

test "the sum ends with the whole minutes that the fee is for" {
  tab = open_tab("/")
  wait(75s)
  for button in ["Release door 2", "Copy"] { tab.click(button) }
  expect tab.texts(css(".working-out div"))[5..]
    == ["Over, at $75.00 an hour 16m 15s", "Fee for 16 whole minutes $20.00"]
  expect tab.copied() is some(text)
    and text.ends_with("Over, at $75.00 an hour: 16m 15s\nFee for 16 whole minutes: $20.00")
}

test "the fee's line comes with the first second over, and is in the download too" {
  (seconds, ending) = each(
    (120, "Fee for 1 whole minute: $1.25"),
    (119, "Fee for 0 whole minutes: $0.00"),
    (61, "Fee for 0 whole minutes: $0.00"),
    (60, "Free time left: 0m"),
  )
  tab = open_tab("/")
  var acme = acme_at(9)
  acme.terms.hourly_fee = 75
  store_truck(tab, acme)
  wait(1s * seconds)
  tab.click("Release door 9")
  expect tab.texts(css(".working-out div")).last() == ending.replace(":", "")
  for button in ["Close", "Log"] { tab.click(button) }
  expect download_rows(tab)[0][9].ends_with(ending)
}
