import test_tabs { BrowserTab, css, open_tab, wait }
import ./helpers {
  acme, at_door, download_rows, faces, free_time, listed, lit_reason, move_arrival, move_release,
  nine_o_clock, open_with_acme, reopen_after, score, start_shift, store_truck, tap, tap_reason,
  type_time, visit,
}
import ./stay { Stay }

with test_tabs

fn stretches(tab: BrowserTab) -> List<Text> { tab.texts(css(".stretch")) }

fn refusal_shown(tab: BrowserTab) -> Text { tab.texts(css("form [role=alert]")).join(" ") }

fn open_from_log(tab: BrowserTab) {
  tab.click("Log")
  tab.click(css(".row-link", showing: "Acme"))
}

test "a late release is moved back, and the timeline, the log and the CSV all follow" {
  set_time_limit(120s)
  tab = reopen_after(open_with_acme(), 100m)
  tab.click("Release door 9")
  wait(5m)
  expect tab.is_visible("$70.00 waiting fee") and tab.is_visible("Put back at door 9")
  tab.click("Move release")
  type_time(tab, "Release", "10:00")
  tab.type("Note", " Gate log ")
  expect tab.texts(css(".outcome div")) == ["Whole stay 1h", "Fee $30.00"]
  tab.click("Save")
  entry = "Release moved from 10:40 AM to 10:00 AM. Cut off: 10:00 AM to 10:40 AM Working. "
    + "Fee $70.00 to $30.00. Note: Gate log"
  expect stretches(tab) == ["9:00 AM Working 1h"] and tab.is_visible("$30.00 waiting fee")
  expect listed(tab) == ["10:45 AM {entry}"] and not tab.is_visible("Put back at door 9")

  tab.reload()
  tab.click("Log")
  expect tab.texts(css("tbody tr")) == ["Acme Corrected Mar 1, 2027, 9:00 AM 9 0m 0m $30.00"]
  [row] = download_rows(tab) else panic("one truck has gone")
  expect row[4..9].join("|") == "1:00:00|0:00:00|0:00:00|0:30:00|30.00" and row[10] == "1"
  expect row[9].ends_with("\n\nCorrections\n10:45 AM  {entry}")
}

test "what a move cuts off is gone, so moving back lengthens the stretch that's left" {
  set_time_limit(120s)
  first = open_with_acme()
  wait(10m)
  tap(first, 9, :us)
  second = reopen_after(first, 30m)
  tap(second, 9, :driver)
  third = reopen_after(second, 20m)
  third.click("Release door 9")
  tab = reopen_after(third, 30m)
  open_from_log(tab)
  move_arrival(tab, "09:15")
  expect stretches(tab) == ["9:15 AM Waiting on warehouse 25m", "9:40 AM Waiting on driver 20m"]
  expect tab.is_visible("No waiting fee")
  move_release(tab, "09:35")
  expect stretches(tab) == ["9:15 AM Waiting on warehouse 20m"]
  move_release(tab, "10:00")
  expect stretches(tab) == ["9:15 AM Waiting on warehouse 45m"]
  expect tab.is_visible("$15.00 waiting fee")
  expect listed(tab) == [
    "10:30 AM Arrival moved from 9:00 AM to 9:15 AM. Cut off: 9:00 AM to 9:10 AM Working, "
      + "9:10 AM to 9:15 AM Waiting on warehouse. Fee $10.00 to $0.00.",
    "10:30 AM Release moved from 10:00 AM to 9:35 AM. Cut off: 9:35 AM to 9:40 AM Waiting on "
      + "warehouse, 9:40 AM to 10:00 AM Waiting on driver. Fee $0.00 to $0.00.",
    "10:30 AM Release moved from 9:35 AM to 10:00 AM. Fee $0.00 to $15.00.",
  ]
}

// It's 09:50. Acme left door 9 at 09:30, and Birch came at 09:40.
fn open_with_acme_then_birch() -> BrowserTab {
  first = reopen_after(open_with_acme(), 30m)
  first.click("Release door 9")
  tab = reopen_after(first, 20m)
  store_truck(tab, visit("Birch", nine_o_clock + 40 * 60))
  tab
}

test "a refused move says why, keeps what was typed, and changes nothing" {
  set_time_limit(120s)
  (field, time, why) = each(
    ("Arrival", "09:29", "Acme was at door 9 from 9:00 AM until 9:30 AM."),
    ("Release", "09:41", "Birch was at door 9 from 9:40 AM until now."),
    ("Arrival", "09:51", "That time is in the future."),
    ("Release", "09:00", "The arrival has to be before the release."),
  )
  tab = open_with_acme_then_birch()
  saved = ["acme-9", "birch-9"].map(id => tab.stored_file("trucks/{id}"))
  if field == "Arrival" { tab.click(at_door(9, ".name")) } else { open_from_log(tab) }
  tab.click("Move {field.lower_ascii()}")
  type_time(tab, field, time)
  tab.type("Note", "Gate log")
  tab.click("Save")
  expect refusal_shown(tab) == why
  expect tab.value(field) == "2027-03-01T{time}" and tab.value("Note") == "Gate log"
  expect ["acme-9", "birch-9"].map(id => tab.stored_file("trucks/{id}")) == saved
}

test "a truck may arrive just as another leaves, and has no release to move while it's there" {
  tab = open_with_acme_then_birch()
  tab.click(at_door(9, ".name"))
  expect not tab.is_visible("Move release")
  move_arrival(tab, "09:30")
  expect faces(tab, 9) == ["0:20:00", "0:00:00", "0:00:00"] and listed(tab).size == 1
}

test "a time that isn't retyped keeps its seconds, so that save isn't listed and doesn't stop Undo" {
  tab = open_with_acme()
  wait(40s)
  store_truck(tab, Truck { ..acme(), stay: Stay(:working, nine_o_clock + 20) })
  tap(tab, 9, :us)
  wait(5s)
  for button in [at_door(9, ".name"), "Move arrival", "Save", "Close"] { tab.click(button) }
  expect tab.is_enabled("Undo at door 9")
  tab.click("Release door 9")
  saved = tab.stored_file("trucks/acme-9")
  for button in ["Move arrival", "Save", "Move release", "Save"] { tab.click(button) }
  expect stretches(tab) == ["9:00 AM Working 20s", "9:00 AM Waiting on warehouse 5s"]
  expect listed(tab).is_empty() and tab.stored_file("trucks/acme-9") == saved
}

test "a release that's moved later can be put back, and Undo still stops at the move" {
  first = open_with_acme()
  wait(1m)
  tap(first, 9, :us)
  wait(1m)
  first.click("Release door 9")
  tab = reopen_after(first, 28m)
  open_from_log(tab)
  expect not tab.is_visible("Put back at door 9")
  move_release(tab, "09:15")
  for button in ["Put back at door 9", "Doors"] { tab.click(button) }
  expect faces(tab, 9) == ["0:01:00", "0:29:00", "0:00:00"] and tab.is_disabled("Undo at door 9")
  tab.click(at_door(9, ".name"))
  expect listed(tab) == [
    "9:30 AM Release moved from 9:02 AM to 9:15 AM. Fee $0.00 to $0.00.",
    "9:30 AM Release at 9:15 AM taken back. Fee $0.00 to $0.00.",
  ]
}

test "a move is judged by what another tab has done since its form opened" {
  set_time_limit(120s)
  (tab, other) = (open_with_acme(), open_tab("/"))
  wait(1m)
  tab.click("Release door 9")
  wait(3m)
  tab.click("Move release")
  type_time(tab, "Release", "09:03")
  expect refusal_shown(tab) == ""
  if each(true, false) {
    store_truck(other, visit("Birch", nine_o_clock + 2 * 60))
    tab.click("Save")
    expect refusal_shown(tab) == "Birch was at door 9 from 9:02 AM until now."
  } else {
    open_from_log(other)
    other.click("Put back at door 9")
    tab.click("Save")
    expect refusal_shown(tab) == "This truck is back at its door, so it has no release to move."
  }

  expect not other.is_visible("Corrected") and not other.is_visible("Corrections")
}

test "a form that was left open doesn't take back another tab's move, or lose its entry" {
  set_time_limit(120s)
  (tab, other) = (open_with_acme(), open_tab("/"))
  for it in [tab, other] { it.click(at_door(9, ".name")) }
  tab.click("Move arrival")
  move_arrival(other, "08:50")
  tab.click("Save")
  tab.click("Move arrival")
  move_arrival(other, "08:40")
  tab.type("Arrival", "2027-02-28T23:00")
  tab.click("Save")
  expect listed(other) == [
    "Mar 1, 9:00 AM Arrival moved from Mar 1, 9:00 AM to Mar 1, 8:50 AM. Fee $0.00 to $0.00.",
    "Mar 1, 9:00 AM Arrival moved from Mar 1, 8:50 AM to Mar 1, 8:40 AM. Fee $0.00 to $0.00.",
    "Mar 1, 9:00 AM Arrival moved from Mar 1, 8:40 AM to 11:00 PM. Fee $0.00 to $0.00.",
  ]
}

fn open_span_form(tab: BrowserTab) {
  for button in [at_door(9, ".name"), "Give a span"] { tab.click(button) }
}

fn pick(tab: BrowserTab, position: Int) {
  tab.click(css(".stretches button:nth-of-type({position})"))
}

fn choose(tab: BrowserTab, side: Str) { tab.click(css(".sides button", text: side)) }

fn type_span(tab: BrowserTab, from: Str, until: Str) {
  if tab.is_disabled("Until") { tab.click("Now") }
  type_time(tab, "From", from)
  type_time(tab, "Until", until)
}

fn lit_side(tab: BrowserTab) -> Text {
  tab.texts(at_door(9, ".face[aria-pressed=true] span")).join(", ")
}

test "a span goes to the driver and comes back as one line, and the same again isn't listed" {
  set_time_limit(120s)
  tab = reopen_after(open_with_acme(), 50m)
  open_span_form(tab)
  type_span(tab, "09:10", "09:30")
  choose(tab, "On driver")
  tab.type("Reason", "Not in cab")
  expect tab.texts(css(".outcome div")) == ["Whole stay 50m", "Fee $0.00"]
  tab.click("Save")
  expect stretches(tab)
    == ["9:00 AM Working 10m", "9:10 AM Waiting on driver Not in cab 20m", "9:30 AM Working 20m"]
  entries: List<Text> = [
    "9:50 AM 9:10 AM to 9:30 AM given to Waiting on driver (Not in cab). Was Working 20m. "
      + "Fee $20.00 to $0.00.",
    "9:50 AM 9:10 AM to 9:30 AM given to Working. Was Waiting on driver 20m. Fee $0.00 to $20.00.",
  ]
  expect listed(tab) == entries[..1]
  expect faces(tab, 9) == ["0:30:00", "0:00:00", "0:20:00"] and lit_side(tab) == "Working"
  expect score(tab) == "On us 0, On them 20"

  for _ in 0..2 {
    tab.click("Give a span")
    type_span(tab, "09:10", "09:30")
    tab.click("Save")
    expect stretches(tab) == ["9:00 AM Working 50m"] and listed(tab) == entries
    expect tab.is_visible("$20.00 waiting fee so far")
  }
}

test "a late tap is started earlier, and Undo takes back only what comes after" {
  set_time_limit(120s)
  tab = reopen_after(open_with_acme(), 20m + 40s)
  tap(tab, 9, :us)
  tap_reason(tab, 9, "No forklift")
  wait(4m + 20s)
  open_span_form(tab)
  pick(tab, 2)
  expect tab.value("From") == "2027-03-01T09:20" and tab.is_checked("Now")
  type_time(tab, "From", "09:05")
  for button in ["Save", "Close"] { tab.click(button) }
  expect faces(tab, 9) == ["0:05:00", "0:20:00", "0:00:00"] and lit_reason(tab, 9) == "No forklift"
  expect tab.is_disabled("Undo at door 9")

  wait(5m)
  tap(tab, 9, :driver)
  wait(5m)
  tab.click("Undo at door 9")
  expect faces(tab, 9) == ["0:05:00", "0:30:00", "0:00:00"]
  expect free_time(tab, 9) == "$5.00 0:05:00 over" and tab.is_disabled("Undo at door 9")
  tab.click(at_door(9, ".name"))
  expect listed(tab) == [
    "9:25 AM 9:05 AM to 9:25 AM given to Waiting on warehouse (No forklift). "
      + "Was Working 15m 40s, Waiting on warehouse 4m 20s. Fee $0.00 to $0.00.",
  ]
}

test "a press of a reason relabels a corrected span that's still running, with no entry" {
  set_time_limit(120s)
  tab = reopen_after(open_with_acme(), 50m)
  open_span_form(tab)
  type_time(tab, "From", "09:10")
  choose(tab, "On us")
  tab.type("Reason", "No forklift")
  tab.click("Save")
  entries = listed(tab)
  expect entries.size == 1 and lit_reason(tab, 9) == "No forklift"

  for (pressed, line) in [("No forklift", "40m"), ("No crew", "No crew 40m")] {
    tab.click("Close")
    tap_reason(tab, 9, pressed)
    tab.click(at_door(9, ".name"))
    expect stretches(tab) == ["9:00 AM Working 10m", "9:10 AM Waiting on warehouse {line}"]
    expect listed(tab) == entries and tab.is_visible("$20.00 waiting fee so far")
  }
}

test "a picked stretch keeps its seconds, even the first, and the running one keeps the clock" {
  set_time_limit(120s)
  tab = reopen_after(open_with_acme(), 12m + 30s)
  tap(tab, 9, :us)
  wait(7m + 30s)
  open_span_form(tab)
  pick(tab, 1)
  choose(tab, "On driver")
  tab.click("Save")
  expect faces(tab, 9) == ["0:00:00", "0:07:30", "0:12:30"]
  expect free_time(tab, 9) == "0:22:30 free time left"

  tab.click("Give a span")
  pick(tab, 2)
  choose(tab, "Working")
  tab.click("Save")
  wait(5m)
  expect faces(tab, 9) == ["0:12:30", "0:00:00", "0:12:30"] and lit_side(tab) == "Working"
}

test "each corrected second counts in the shift in which it falls" {
  set_time_limit(120s)
  first = reopen_after(open_with_acme(first_side: :us), 10m)
  start_shift(first)
  tab = reopen_after(first, 10m)
  tab.click(at_door(9, ".name"))
  move_arrival(tab, "08:30")
  expect faces(tab, 9)[1] == "0:50:00" and free_time(tab, 9) == "0:10:00 free time left"
  expect score(tab) == "On us 10, On them 0"

  tab.click("Give a span")
  type_span(tab, "09:05", "09:15")
  choose(tab, "On driver")
  tab.click("Save")
  expect faces(tab, 9) == ["0:00:00", "0:40:00", "0:10:00"]
  expect free_time(tab, 9) == "0:20:00 free time left" and score(tab) == "On us 5, On them 5"
}

test "a refused span says why, keeps what was typed, and changes nothing" {
  set_time_limit(120s)
  tab = open_with_acme_then_birch()
  saved = tab.stored_file("trucks/acme-9")
  open_from_log(tab)
  tab.click("Give a span")
  expect not tab.is_visible("Now")
  choose(tab, "On us")
  for (until, why) in [
    ("09:31", "The span reaches outside the stay, which runs from 9:00 AM until 9:30 AM."),
    ("09:20", "The span is empty. Until has to be after From."),
    ("09:19", "The span runs backward. Until has to be after From."),
    ("09:51", "That time is in the future."),
  ] {
    type_span(tab, "09:20", until)
    tab.click("Save")
    expect refusal_shown(tab) == why and tab.stored_file("trucks/acme-9") == saved
    expect tab.value("From") == "2027-03-01T09:20" and tab.value("Until") == "2027-03-01T{until}"
  }
}

test "a span drops a reason of its old side, and runs to the second of the save" {
  tab = open_with_acme()
  tap_reason(tab, 9, "Unloading")
  wait(10s)
  open_span_form(tab)
  choose(tab, "Working")
  expect tab.value("Reason") == "unloading"
  choose(tab, "On us")
  expect tab.texts(css("option"))
    == ["No reason", "No forklift", "No crew", "Not staged", "Paperwork"]
  wait(20s)
  tab.click("Save")
  expect stretches(tab) == ["9:00 AM Waiting on warehouse 30s"]
}

test "a span until now is refused once another tab has released the truck, and can be mended" {
  (tab, other) = (open_with_acme(), open_tab("/"))
  wait(10s)
  open_span_form(tab)
  choose(tab, "On us")
  other.click("Release door 9")
  wait(5s)
  tab.click("Save")
  expect refusal_shown(tab) == "This truck has been released, so the span can't run until now."
  for button in ["Now", "Save"] { tab.click(button) }
  expect stretches(other) == ["9:00 AM Waiting on warehouse 10s"]
}

test "a retyped time is on the minute, and seconds are shown where they're all that differs" {
  set_time_limit(120s)
  tab = open_with_acme()
  store_truck(tab, Truck { ..acme(), stay: Stay(:working, nine_o_clock - 20) })
  open_span_form(tab)
  type_span(tab, "08:59", "09:00")
  expect refusal_shown(tab)
    == "The span reaches outside the stay, which runs from 8:59:40 AM until now."
  for button in ["Close", at_door(9, ".name")] { tab.click(button) }
  move_arrival(tab, "08:59")
  expect stretches(tab) == ["8:59 AM Working 1m"]
  expect listed(tab) == ["9:00 AM Arrival moved from 8:59:40 AM to 8:59 AM. Fee $0.00 to $0.00."]
}

test "a blank time isn't saved, and one that's centuries out can be mended" {
  set_time_limit(120s)
  tab = open_with_acme()
  for button in [at_door(9, ".name"), "Move arrival"] { tab.click(button) }

  // The field takes a year below 1000 to be half typed.
  for time in ["", "0027-03-01T09:00", "9999-12-31T23:59"] {
    tab.type("Arrival", time)
    tab.click("Save")
    expect tab.value("Arrival") == time
  }

  tab.type("Arrival", "1027-03-01T09:00")
  tab.click("Save")
  expect faces(tab, 9)[0] == "8765832:00:00"
  move_arrival(tab, "08:30")
  expect faces(tab, 9)[0] == "0:30:00" and listed(tab).size == 2
}

test "a double tap on Save doesn't put the truck back" {
  set_time_limit(120s)
  tab = reopen_after(open_with_acme(), 5m)
  tab.resize(390, 640)
  for button in ["Release door 9", "Move release"] { tab.click(button) }
  type_time(tab, "Release", "09:03")
  tab.double_click("Save")
  expect stretches(tab) == ["9:00 AM Working 3m"] and listed(tab).size == 1
}

test "Redo can't reverse a correction, even if the stay has come back to how Undo left it" {
  set_time_limit(120s)
  tab = open_with_acme()
  tab.click(at_door(9, ".name"))
  move_arrival(tab, "08:50")
  tab.click("Close")
  tap(tab, 9, :us)
  wait(30s)
  tab.click("Undo at door 9")
  tab.click(at_door(9, ".name"))
  for time in ["08:40", "08:50"] { move_arrival(tab, time) }
  for button in ["Close", "Redo"] { tab.click(button) }
  expect tab.is_visible("Door 9 has changed since, so that wasn't redone.")
  expect faces(tab, 9) == ["0:10:30", "0:00:00", "0:00:00"]
}

fn cut_off_shown(tab: BrowserTab) -> List<Text> { tab.texts(css("form .cut-off")) }

test "a mistyped move says what it cuts off, so the driver's time can be given back" {
  set_time_limit(120s)
  first = reopen_after(open_with_acme(), 20m)
  tap(first, 9, :driver)
  second = reopen_after(first, 90m)
  tap(second, 9, :working)
  tab = reopen_after(second, 10m)
  for button in ["Release door 9", "Move release"] { tab.click(button) }
  expect cut_off_shown(tab).is_empty()
  type_time(tab, "Release", "09:10")
  lost = "Cut off: 9:10 AM to 9:20 AM Working, 9:20 AM to 10:50 AM Waiting on driver, "
    + "10:50 AM to 11:00 AM Working"
  expect cut_off_shown(tab) == [lost]
  tab.click("Save")
  entry = "11:00 AM Release moved from 11:00 AM to 9:10 AM. {lost}. Fee $0.00 to $0.00."
  expect listed(tab) == [entry]

  tab.click("Move release")
  type_time(tab, "Release", "11:00")
  expect cut_off_shown(tab).is_empty()
  tab.click("Save")
  expect listed(tab)[1] == "11:00 AM Release moved from 9:10 AM to 11:00 AM. Fee $0.00 to $90.00."
  tab.click("Give a span")
  type_time(tab, "From", "09:20")
  type_time(tab, "Until", "10:50")
  choose(tab, "On driver")
  tab.click("Save")
  expect tab.is_visible("No waiting fee") and listed(tab)[0] == entry
}

test "an arrival that's moved later names each part that's cut off, with its reason" {
  set_time_limit(120s)
  first = reopen_after(open_with_acme(), 10m)
  tap(first, 9, :us)
  tap_reason(first, 9, "No forklift")
  tab = reopen_after(first, 50m)
  tab.click(at_door(9, ".name"))
  move_arrival(tab, "09:15")
  expect listed(tab) == [
    "10:00 AM Arrival moved from 9:00 AM to 9:15 AM. Cut off: 9:00 AM to 9:10 AM Working, "
      + "9:10 AM to 9:15 AM Waiting on warehouse (No forklift). Fee $30.00 to $15.00.",
  ]
}

test "a move and then Put back are both on the screen, in the copied text and in the CSV" {
  set_time_limit(120s)
  first = reopen_after(open_with_acme(), 50m)
  tap(first, 9, :driver)
  tab = reopen_after(first, 10m)
  tab.click("Release door 9")
  move_release(tab, "09:49")
  for button in ["Put back at door 9", at_door(9, ".name"), "Copy"] { tab.click(button) }
  entries: List<Text> = [
    "Release moved from 10:00 AM to 9:49 AM. Cut off: 9:49 AM to 9:50 AM Working, "
      + "9:50 AM to 10:00 AM Waiting on driver. Fee $20.00 to $19.00.",
    "Release at 9:49 AM taken back. Fee $19.00 to $30.00.",
  ]
  ending = "\n\nCorrections\n10:00 AM  {entries[0]}\n10:00 AM  {entries[1]}"
  expect listed(tab) == entries.map(entry => "10:00 AM {entry}")
  expect tab.copied() is some(text) and text.ends_with(ending)
  for button in ["Close", "Release door 9", "Close", "Log"] { tab.click(button) }
  expect download_rows(tab)[0][9].ends_with(ending)
}

test "what's cut off has its seconds and its date as a span's entry would, in the form too" {
  set_time_limit(120s)
  tab = open_with_acme()
  var stay = Stay(:working, nine_o_clock - 10 * 3600)
  stay.tap(:us, nine_o_clock - 3600)
  stay.tap(:driver, nine_o_clock - 3600 + 20)
  store_truck(tab, Truck { ..acme(), stay })
  for button in [at_door(9, ".name"), "Move arrival"] { tab.click(button) }
  type_time(tab, "Arrival", "08:30")
  lost = "Cut off: Feb 28, 11:00 PM to 8:00 AM Working, 8:00 AM to 8:00:20 AM Waiting on "
    + "warehouse, 8:00 AM to 8:30 AM Waiting on driver"
  expect cut_off_shown(tab) == [lost]
  tab.click("Save")
  expect listed(tab)[0].contains(" {lost}. ")
}

test "an open form follows another tab's move of the release, and saves nothing by itself" {
  set_time_limit(120s)
  tab = reopen_after(open_with_acme(), 1h)
  for button in ["Release door 9", "Move release"] { tab.click(button) }
  other = open_tab("/")
  open_from_log(other)
  move_release(other, "09:45")
  expect tab.texts(css(".outcome div")) == ["Whole stay 45m", "Fee $15.00"]
  expect cut_off_shown(tab).is_empty()
  tab.click("Save")
  expect tab.texts(css(".lines li")).last() == "9:45 AM Released"
  expect listed(tab) == [
    "10:00 AM Release moved from 10:00 AM to 9:45 AM. Cut off: 9:45 AM to 10:00 AM Working. "
      + "Fee $30.00 to $15.00.",
  ]
}

test "a real truck may be moved over a sample's time, but not the other way around" {
  set_time_limit(120s)
  tab = open_tab("/")
  store_truck(tab, acme(door: 3))
  tab.click(at_door(3, ".name"))
  move_arrival(tab, "08:00")
  expect stretches(tab) == ["8:00 AM Working 1h"]
  for button in ["Close", "Log", css(".row-link", showing: "Redwing")] { tab.click(button) }
  expect tab.texts(css(".lines li")).last() == "8:19 AM Released"
  move_release(tab, "08:30")
  expect refusal_shown(tab) == "Acme was at door 3 from 8:00 AM until now."
}
