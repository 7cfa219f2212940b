import test_tabs { css, open_blank_tab, open_tab, wait }
import ./helpers { acme, at_door, edit_field, faces, free_time, start_shift, store_truck, tap }
import ./truck { Truck }

with test_tabs

test "an early truck takes the first free door, and its free time waits for the appointment" {
  tab = open_blank_tab()
  tab.set_time_zone("America/Chicago")
  tab.visit("/")
  tab.click("Check in")
  tab.type("Carrier", " Acme ")
  tab.type("Trailer or load", "A-1")
  tab.type("Appointment", "2027-03-01T03:01")
  tab.type("Free minutes", "30")
  expect tab.is_visible("1m early. Free time starts at the appointment.")
  tab.click("On us")
  tab.click("Start the clock")
  expect tab.texts(css(".door")) == ["1", "2", "3", "4", "7"]
  expect tab.texts(at_door(3, ".name > *")) == ["Acme", "Due 3:01 AM · A-1"]
  expect free_time(tab, 3) == "0:30:00 free, not due yet"
  wait(65s)
  expect faces(tab, 3) == ["0:00:00", "0:01:05", "0:00:00"]
  expect free_time(tab, 3) == "0:29:55 free time left"
}

test "unless told otherwise, a truck is working, with 120 free minutes and then $75 an hour" {
  set_time_limit(120s)
  tab = open_tab("/")
  tab.click("Clear samples")
  tab.click("Check in a truck")
  tab.type("Carrier", "Acme")
  tab.click("Start the clock")
  expect free_time(tab, 1) == "2:00:00 free time left"
  tab.close()
  wait(3h)
  later = open_tab("/")
  expect free_time(later, 1) == "$75.00 1:00:00 over"
  expect faces(later, 1) == ["3:00:00", "0:00:00", "0:00:00"]
}

test "a form checks nobody in until each bad field is mended" {
  set_time_limit(120s)
  tab = open_tab("/")
  tab.click("Check in")
  for (field, bad, good) in [
    ("Carrier", "  ", "Acme"),
    ("Door", "", "3"),
    ("Door", "0", "3"),
    ("Appointment", "", "2027-03-01T09:00"),
    ("Free minutes", "-5", "5"),
    ("Then $ an hour", "lots", "9"),
  ] {
    tab.type(field, bad)
    tab.click("Start the clock")
    expect tab.is_visible("Start the clock") and tab.count(css(".door")) == 4
    tab.type(field, good)
  }

  tab.click("Start the clock")
  expect tab.count(css(".door")) == 5
}

test "a door that another tab fills meanwhile is refused" {
  set_time_limit(120s)
  (first, second) = (open_tab("/"), open_tab("/"))
  for tab in [first, second] {
    tab.click("Check in")
    tab.type("Carrier", "Acme")
  }

  first.click("Start the clock")
  second.click("Start the clock")
  expect second.is_visible("Acme is still at door 3.") and second.count(css(".door")) == 5
}

test "a form that's closed half filled leaves nothing behind" {
  tab = open_tab("/")
  tab.click("Check in")
  tab.type("Carrier", "Acme")
  tab.click("Close")
  wait(2m)
  tab.click("Check in")
  expect tab.value("Carrier") == "" and tab.value("Appointment") == "2027-03-01T09:02"
  expect tab.count(css(".door")) == 4
}

test "picking a known carrier brings back its terms" {
  tab = open_tab("/")
  tab.click("Check in")
  tab.type("Carrier", "kes")
  tab.click(css("[role=option]"))
  expect tab.value("Carrier") == "Kestrel Cold Chain" and tab.value("Free minutes") == "60"
}

test "a carrier is still suggested once its truck has gone, and the shift has changed" {
  set_time_limit(120s)
  tab = open_tab("/")
  start_shift(tab)
  tab.click("Check in")
  tab.type("Carrier", "redw")
  expect tab.texts(css("[role=option]")) == ["Redwing Transport 120 min free"]
}

test "an Edit reworks the fee, and keeps a tap that another tab made meanwhile" {
  (tab, other) = (open_tab("/"), open_tab("/"))
  tab.click(at_door(2, ".name"))
  tab.click("Edit")
  tab.type("Door", "9")
  tab.type("Appointment", "2027-03-01T07:50")
  tab.type("Then $ an hour", "60")
  tap(other, 2, :driver)
  wait(10s)
  tab.click("Save")
  expect tab.is_visible("$10.00 waiting fee so far")
  expect faces(other, 9) == ["0:49:00", "0:26:00", "0:09:10"]
}

test "a truck can be edited at its own door, and its carrier's latest terms are offered next" {
  set_time_limit(120s)
  tab = open_tab("/")
  tab.click(at_door(1, ".name"))
  tab.click("Edit")
  tab.type("Then $ an hour", "42.50")
  tab.click("Save")
  tab.click("Close")
  tab.click("Check in")
  tab.type("Carrier", "north")
  tab.click(css("[role=option]"))
  expect tab.value("Then $ an hour") == "42.50"
}

test "editing one field keeps the others, where they aren't the usual ones" {
  tab = open_tab("/")
  store_truck(tab, Truck { ..acme(door: 3, free_minutes: 1), trailer: "A-1" })
  wait(3m)
  edit_field(tab, 3, "Door", "9")
  expect tab.texts(at_door(9, ".name > *")) == ["Acme", "Due 9:00 AM · A-1"]
  expect free_time(tab, 9) == "$2.00 0:02:00 over"
}

test "a truck can't be moved to a door until that's free" {
  (tab, other) = (open_tab("/"), open_tab("/"))
  tab.click(at_door(2, ".name"))
  tab.click("Edit")
  tab.type("Door", "4")
  tab.click("Save")
  expect tab.is_visible("Big Sky Haulage is still at door 4.")
  expect other.texts(css(".door")) == ["1", "2", "4", "7"]
  other.click("Release door 4")
  tab.click("Save")
  expect other.texts(at_door(4, ".name strong")) == ["Kestrel Cold Chain"]
  expect other.texts(css(".door")) == ["1", "4", "7"]
}

test "a released truck can be edited while another has its door" {
  tab = open_tab("/")
  tab.click("Log")
  tab.click(css(".row-link", showing: "NL-3018"))
  tab.click("Edit")
  expect tab.is_visible("7m late. Free time starts on arrival.")
  tab.type("Free minutes", "99")
  tab.click("Save")
  expect tab.is_visible("$5.00 waiting fee")
}

test "a form that was left open doesn't take back another tab's Edit" {
  (tab, other) = (open_tab("/"), open_tab("/"))
  tab.click(at_door(2, ".name"))
  tab.click("Edit")
  edit_field(other, 2, "Free minutes", "240")
  tab.type("Trailer or load", "KC-209")
  tab.click("Save")
  expect tab.texts(css(".slip p"))
    == ["Sample Door 2 · KC-209 · Mar 1, 2027", "No waiting fee so far", "At the door: 1h 24m"]
}

test "a form that was left open follows its truck to another door" {
  (tab, other) = (open_tab("/"), open_tab("/"))
  tab.click(at_door(2, ".name"))
  tab.click("Edit")
  edit_field(other, 2, "Door", "9")
  store_truck(tab, acme(door: 2))
  tab.type("Trailer or load", "KC-209")
  tab.click("Save")
  expect tab.texts(css(".subtitle")) == ["Sample Door 9 · KC-209 · Mar 1, 2027"]
}
