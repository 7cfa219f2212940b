import test_tabs { BrowserTab, css, open_tab, wait }
import ./helpers {
  acme, at_door, check_in, download_rows, edit_field, faces, listed, move_release, nine_o_clock,
  open_with_acme, reopen_after, score, store_truck, tap, tap_reason, visit,
}

with test_tabs

test "releasing a truck frees its door, and shows a timeline that has stopped" {
  tab = open_tab("/")
  tap(tab, 2, :working)
  wait(75s)
  tab.click("Release door 2")
  wait(1m)
  expect tab.texts(css(".door")) == ["1", "4", "7"]
  expect tab.texts(css(".slip p"))
    == ["Sample Door 2 · KC-208 · Mar 1, 2027", "$20.00 waiting fee", "At the door: 1h 25m"]
  expect tab.texts(css(".totals div"))
    == ["Working 50m", "Waiting on warehouse 26m", "Waiting on driver 9m"]
  expect tab.texts(css(".lines li")) == [
    "7:35 AM Appointment",
    "7:36 AM Arrived at the door",
    "7:36 AM Waiting on driver Bad trailer 9m",
    "7:45 AM Working Unloading 49m",
    "8:34 AM Waiting on warehouse No forklift 26m",
    "8:45 AM Free time ran out",
    "9:00 AM Working 1m 15s",
    "9:01 AM Released",
  ]
  expect tab.texts(css(".working-out dd"))
    == ["1h 25m 15s", "0m", "9m", "1h 16m 15s", "1h", "16m 15s", "$20.00"]
  expect tab.is_visible("Over, at $75.00 an hour")
}

test "a carrier's name opens the timeline so far, where no early minute is taken off twice" {
  tab = open_tab("/")
  tab.click(at_door(7, ".name"))
  expect tab.is_visible("No waiting fee so far")
  expect tab.texts(css(".working-out div")) == [
    "Whole stay 2h 1m",
    "− Before the appointment 6m",
    "− Waiting on the driver after it 6m",
    "Counts against free time 1h 49m",
    "Free time allowed 2h",
    "Free time left 11m",
  ]
  tab.click("Close")
  expect tab.count(css(".slip")) == 0 and tab.count(css(".door")) == 4
}

test "the ribbon and its pins are to scale" {
  // Chromium is slow to draw every second, so the page is closed for the wait.
  open_tab("/").close()
  wait(12m)
  tab = open_tab("/")
  tab.click("Release door 7")
  ribbon = tab.bounding_box(css(".ribbon"))
  minute = ribbon.width / 133.0
  expect tab.bounding_boxes(css(".ribbon span")).map(box => (box.width / minute).round())
    == [12.0, 97.0, 24.0]
  pins = tab.bounding_boxes(css(".pin")).map(box => box.x + box.width / 2.0 - ribbon.x)
  expect pins.map(x => (x / minute).round()) == [6.0, 132.0]
}

test "a truck that's put back loses no time" {
  tab = open_tab("/")
  tab.click("Release door 2")
  wait(20s)
  tab.click("Put back at door 2")
  expect faces(tab, 2) == ["0:49:00", "0:26:20", "0:09:00"]
}

test "a truck can't be put back after a quarter of an hour" {
  tab = open_tab("/")
  tab.click("Release door 2")
  wait(15m)
  expect tab.is_visible("Put back at door 2")
  wait(1s)
  expect not tab.is_visible("Put back at door 2")
}

test "a truck can't be put back once its door is taken" {
  (tab, other) = (open_tab("/"), open_tab("/"))
  tab.click("Release door 2")
  check_in(other, "Acme")
  expect not tab.is_visible("Put back at door 2")
}

test "deleting a truck asks first, and takes its minutes off the score" {
  tab = open_tab("/")
  tab.click(at_door(2, ".name"))
  tab.click("Delete")
  tab.click("Cancel")
  expect score(tab) == "On us 83, On them 99"
  tab.click("Delete")
  tab.click("Delete it")
  expect score(tab) == "On us 57, On them 90" and tab.texts(css(".door")) == ["1", "4", "7"]
}

test "the timeline can be copied, and names the day of a line that's past midnight" {
  open_tab("/").close()
  wait(16h)
  tab = open_tab("/")
  tab.click("Release door 4")
  tab.click("Copy")
  expect tab.copied() == some("""
    Big Sky Haulage (Sample)
    Door 4 · 53-1190 · Mar 1, 2027
    No waiting fee

    7:50 AM  Appointment
    7:57 AM  Arrived at the door
    7:57 AM  Working (Loading), 19m
    8:16 AM  Waiting on warehouse (Not staged), 6m
    8:22 AM  Working (Loading), 19m
    8:41 AM  Waiting on driver (Not in cab), 16h 19m
    Mar 2, 1:00 AM  Released

    At the door: 17h 3m
    Working: 38m
    Waiting on warehouse: 6m
    Waiting on driver: 16h 19m

    Whole stay: 17h 3m
    − Before the appointment: 0m
    − Waiting on the driver after it: 16h 19m
    Counts against free time: 44m
    Free time allowed: 1h 30m
    Free time left: 46m
    """)
}

test "a release that's been taken back can be made again, and ends the stay then" {
  tab = open_tab("/")
  tab.click("Release door 2")
  wait(15m)
  tab.click("Put back at door 2")
  wait(1m)
  tab.click("Release door 2")
  expect tab.texts(css(".lines li")).last() == "9:16 AM Released"
  expect tab.is_visible("$38.75 waiting fee")
}

test "a copied timeline gives no reason where none was tapped" {
  tab = open_tab("/")
  tap(tab, 1, :us)
  wait(5s)
  tab.click(at_door(1, ".name"))
  tab.click("Copy")
  expect tab.copied() is some(text) and text.contains("AM  Waiting on warehouse, 5s\n")
}

test "a truck can't be put back once another has come and gone at its door" {
  tab = open_tab("/")
  tab.click("Release door 2")
  wait(10m)
  expect tab.is_visible("Put back at door 2")
  var next = acme(door: 2)
  next.stay.release(nine_o_clock + 10 * 60)
  store_truck(tab, next)
  expect not tab.is_visible("Put back at door 2")
}

test "an appointment in another year says which" {
  tab = open_tab("/")
  edit_field(tab, 2, "Appointment", "2028-03-01T07:35")
  tab.click("Release door 2")
  expect tab.texts(css(".lines li")).last() == "Mar 1, 2028, 7:35 AM Appointment"
}

test "the sum ends with the whole minutes that the fee is for" {
  tab = open_tab("/")
  wait(75s)
  for button in ["Release door 2", "Copy"] { tab.click(button) }
  expect tab.texts(css(".working-out div"))[5..]
    == ["Over, at $75.00 an hour 16m 15s", "Fee for 16 whole minutes $20.00"]
  expect tab.copied() is some(text)
    and text.ends_with("Over, at $75.00 an hour: 16m 15s\nFee for 16 whole minutes: $20.00")
}

test "the fee's line comes with the first second over, and is in the download too" {
  (seconds, ending) = each(
    (120, "Fee for 1 whole minute: $1.25"),
    (119, "Fee for 0 whole minutes: $0.00"),
    (61, "Fee for 0 whole minutes: $0.00"),
    (60, "Free time left: 0m"),
  )
  tab = open_tab("/")
  var truck = acme(free_minutes: 1)
  truck.terms.hourly_fee = 75
  store_truck(tab, truck)
  wait(1s * seconds)
  tab.click("Release door 9")
  expect tab.texts(css(".working-out div")).last() == ending.replace(":", "")
  for button in ["Close", "Log"] { tab.click(button) }
  expect download_rows(tab)[0][9].ends_with(ending)
}

// The time at the door, and then the totals for working, the warehouse and the driver.
fn totals(tab: BrowserTab) -> Text { tab.texts(css(".at-door, .totals dd")).join(", ") }

// Acme has the clock on each side in turn, for these times, and is then released.
fn release_after(working: Duration, us: Duration, driver: Duration) -> BrowserTab {
  first = reopen_after(open_with_acme(), working)
  tap(first, 9, :us)
  second = reopen_after(first, us)
  tap(second, 9, :driver)
  tab = reopen_after(second, driver)
  tab.click("Release door 9")
  tab
}

test "the totals are in whole minutes, and the stretches, the sum and the columns keep seconds" {
  set_time_limit(120s)
  tab = release_after(1h + 10s, 19m + 50s, 10m + 5s)
  expect totals(tab) == "At the door: 1h 30m, 1h, 20m, 10m"
  expect tab.texts(css(".stretch b")) == ["1h 10s", "19m 50s", "10m 5s"]
  expect tab.texts(css(".working-out div")).first() == "Whole stay 1h 30m 5s"
  expect tab.is_visible("$50.00 waiting fee")

  tab.click("Copy")
  copied = tab.copied() else panic("the timeline is copied")
  expect copied.contains("""
    10:30 AM  Released

    At the door: 1h 30m
    Working: 1h
    Waiting on warehouse: 20m
    Waiting on driver: 10m

    Whole stay: 1h 30m 5s
    """)
  for button in ["Close", "Log"] { tab.click(button) }
  [row] = download_rows(tab) else panic("one truck has gone")
  expect row[4..7].join("|") == "1:00:10|0:19:50|0:10:05" and row[9] == copied
}

test "half a minute rounds up, and the fee and the stretch aren't rounded with it" {
  (stay, shown, stretch, verdict, ending) = each(
    (45m + 29s, "45m", "45m 29s", "$15.00 waiting fee", "Fee for 15 whole minutes $15.00"),
    (45m + 30s, "46m", "45m 30s", "$15.00 waiting fee", "Fee for 15 whole minutes $15.00"),
    (59m + 40s, "1h", "59m 40s", "$29.00 waiting fee", "Fee for 29 whole minutes $29.00"),
    (20s, "0m", "20s", "No waiting fee", "Free time left 29m 40s"),
  )
  tab = reopen_after(open_with_acme(), stay)
  tab.click("Release door 9")
  expect totals(tab) == "At the door: {shown}, {shown}, 0m, 0m"
  expect tab.texts(css(".stretch b")) == [stretch] and tab.is_visible(verdict)
  expect tab.texts(css(".working-out div")).last() == ending
}

test "an open timeline's totals follow the clock, and the strip and the record keep their seconds" {
  first = reopen_after(open_with_acme(), 10m)
  tap(first, 9, :us)
  tab = reopen_after(first, 5m)
  saved = tab.stored_file("trucks/acme-9") else panic("Acme is saved")
  tab.click(at_door(9, ".name"))
  wait(20s)
  expect totals(tab) == "At the door: 15m, 10m, 5m, 0m"
  wait(20s)
  expect totals(tab) == "At the door: 16m, 10m, 6m, 0m"
  expect faces(tab, 9) == ["0:10:00", "0:05:40", "0:00:00"]
  tab.click("Copy")
  expect tab.copied() is some(text)
    and text.contains("door: 16m\nWorking: 10m\nWaiting on warehouse: 6m\nWaiting on driver: 0m\n")
  expect tab.stored_file("trucks/acme-9") == some(saved)
}

test "the totals go by the corrected stay" {
  set_time_limit(120s)
  first = reopen_after(open_with_acme(), 20m + 40s)
  tap(first, 9, :driver)
  tab = reopen_after(first, 29m + 20s)
  tab.click("Release door 9")
  expect totals(tab) == "At the door: 50m, 21m, 0m, 29m"
  move_release(tab, "09:40")
  expect totals(tab) == "At the door: 40m, 21m, 0m, 19m"
  expect tab.texts(css(".working-out div")).last() == "Free time left 9m 20s"
}

test "where the nearest minutes wouldn't add up, the screen, the copy and the CSV still do" {
  set_time_limit(120s)
  (times, door, working, us, driver) = each(
    ((10m + 15s, 20m + 25s, 5m + 20s), "36m", "10m", "21m", "5m"),
    ((10m + 45s, 20m + 35s, 5m + 40s), "37m", "11m", "20m", "6m"),
  )
  tab = release_after(times.0, times.1, times.2)
  expect totals(tab) == "At the door: {door}, {working}, {us}, {driver}"
  tab.click("Copy")
  copied = tab.copied() else panic("the timeline is copied")
  expect copied.contains("""
    At the door: {door}
    Working: {working}
    Waiting on warehouse: {us}
    Waiting on driver: {driver}
    """)
  for button in ["Close", "Log"] { tab.click(button) }
  expect download_rows(tab)[0][9] == copied
}

test "Put back is listed, and Undo can't reach behind it, even after a reload" {
  set_time_limit(120s)
  first = reopen_after(open_with_acme(), 20m)
  tap(first, 9, :driver)
  second = reopen_after(first, 100m)
  second.click("Release door 9")
  wait(2m)
  second.click("Put back at door 9")
  expect second.is_disabled("Undo at door 9")
  tab = reopen_after(second, 1m)
  expect tab.is_disabled("Undo at door 9")

  tap(tab, 9, :working)
  wait(1m)
  tab.click("Undo at door 9")
  expect tab.is_disabled("Undo at door 9")
  wait(1m)
  tab.click("Release door 9")
  expect listed(tab) == ["11:02 AM Release at 11:00 AM taken back. Fee $0.00 to $0.00."]
  expect totals(tab) == "At the door: 2h 5m, 20m, 0m, 1h 45m" and tab.is_visible("No waiting fee")
  for button in ["Close", "Log"] { tab.click(button) }
  expect tab.is_visible("Corrected") and download_rows(tab)[0][10] == "1"
}

test "Redo is refused after another tab has released the truck and put it back" {
  (tab, other) = (open_with_acme(), open_tab("/"))

  // The second time, the stay comes back just as Undo left it.
  for _ in 0..2 {
    tap(tab, 9, :driver)
    wait(5s)
    tab.click("Undo at door 9")
    for button in ["Release door 9", "Put back at door 9"] { other.click(button) }
    tab.click("Redo")
    expect tab.is_visible("Door 9 has changed since, so that wasn't redone.")
    expect faces(tab, 9)[2] == "0:00:00"
  }
}

test "a reason after Put back covers the whole running tap, and Undo takes back just the reason" {
  set_time_limit(120s)
  first = reopen_after(open_with_acme(), 10m)
  tap(first, 9, :us)
  tab = reopen_after(first, 50m)
  tab.click("Release door 9")
  wait(5m)
  tab.click("Put back at door 9")
  tap_reason(tab, 9, "No crew")
  tab.click(at_door(9, ".name"))
  expect tab.texts(css(".stretch"))
    == ["9:00 AM Working 10m", "9:10 AM Waiting on warehouse No crew 55m"]
  expect listed(tab) == ["10:05 AM Release at 10:00 AM taken back. Fee $30.00 to $35.00."]
  for button in ["Close", "Undo at door 9"] { tab.click(button) }
  expect tab.is_visible("Door 9: back to no reason") and tab.is_disabled("Undo at door 9")
  expect faces(tab, 9) == ["0:10:00", "0:55:00", "0:00:00"]
}

test "a truck that's put back twice after midnight has one stretch, and two dated entries" {
  set_time_limit(120s)
  first = open_with_acme()
  store_truck(first, visit("Acme", nine_o_clock + 14 * 3600))
  tab = reopen_after(first, 14h + 55m)
  for (button, pause) in [
    ("Release door 9", 10m),
    ("Put back at door 9", 5m),
    ("Release door 9", 2m),
  ] {
    tab.click(button)
    wait(pause)
  }

  for button in ["Put back at door 9", "Release door 9"] { tab.click(button) }
  expect tab.texts(css(".stretch")) == ["11:00 PM Working 1h 12m"]
  expect tab.is_visible("$42.00 waiting fee")
  expect listed(tab) == [
    "Mar 2, 12:05 AM Release at 11:55 PM taken back. Fee $25.00 to $35.00.",
    "Mar 2, 12:12 AM Release at Mar 2, 12:10 AM taken back. Fee $40.00 to $42.00.",
  ]
}
