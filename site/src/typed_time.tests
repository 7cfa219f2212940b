import json
import test_tabs { BrowserTab, css, open_blank_tab, wait }
import ./helpers {
  at_door, faces, free_time, listed, move_release, nine_o_clock, store_truck, visit,
}
import ./stay { Stay }
import ./truck { Truck }

with test_tabs

// In New York on Nov 7, 2027, when 1:00 to 2:00 AM comes first as EDT and then as EST.
const long_day = "2027-11-07"
const midnight: Second = 1_825_560_000

fn edt(hours: Int, minutes: Int) -> Second { midnight + hours * 3600 + minutes * 60 }

fn est(hours: Int, minutes: Int) -> Second { edt(hours + 1, minutes) }

fn open_in(zone: Str) -> BrowserTab {
  tab = open_blank_tab()
  tab.set_time_zone(zone)
  tab.visit("/")
  tab
}

fn open_at(now: Second, zone: Str = "America/New_York") -> BrowserTab {
  open_in(zone).close()
  wait(1s * (now - nine_o_clock))
  tab = open_in(zone)
  tab.click("Clear samples")
  tab
}

fn stay_and_fee(tab: BrowserTab) -> Text {
  tab.texts(css(".at-door, .verdict")).reversed().join(", ")
}

test "a release in the second 1 AM is moved by five minutes, and can be moved back" {
  set_time_limit(120s)
  tab = open_at(est(1, 40))
  store_truck(tab, visit("Acme", midnight))
  tab.click("Release door 9")
  expect stay_and_fee(tab) == "At the door: 2h 40m, $130.00 waiting fee"
  move_release(tab, "01:35", day: long_day)
  expect stay_and_fee(tab) == "At the door: 2h 35m, $125.00 waiting fee"
  move_release(tab, "01:40", day: long_day)
  expect stay_and_fee(tab) == "At the door: 2h 40m, $130.00 waiting fee"
}

test "a tap in the second 1 AM is started five minutes sooner" {
  set_time_limit(120s)
  tab = open_at(est(1, 40))
  var truck = visit("Acme", midnight)
  truck.stay.tap(:driver, est(1, 30))
  store_truck(tab, truck)
  for button in [at_door(9, ".name"), "Give a span"] { tab.click(button) }
  tab.type("From", "2027-11-07T01:25")
  tab.click("Save")
  expect faces(tab, 9)[2] == "0:15:00" and listed(tab)[0].ends_with("Fee $120.00 to $115.00.")
}

test "a move takes the first 1 AM if the second is still to come, or is no nearer" {
  set_time_limit(120s)
  (released, now, typed, shown) = each(
    (edt(1, 40), edt(1, 45), "01:05", "1h 5m, $35.00"),
    (edt(1, 40), est(3, 0), "01:10", "1h 10m, $40.00"),
    (edt(1, 40) + 30, est(3, 0), "01:10", "1h 10m, $40.00"),
    (edt(1, 40), est(3, 0), "01:09", "2h 9m, $99.00"),
  )
  tab = open_at(now)
  store_truck(tab, visit("Acme", midnight, release: released))
  for button in ["Log", css(".row-link")] { tab.click(button) }
  move_release(tab, typed, day: long_day)
  expect stay_and_fee(tab) == "At the door: {shown} waiting fee"
}

test "an appointment that's typed in the second 1 AM may be still to come" {
  set_time_limit(120s)
  tab = open_at(est(1, 25))
  tab.click("Check in")
  for (field, text) in [
    ("Carrier", "Acme"),
    ("Appointment", "2027-11-07T01:45"),
    ("Free minutes", "30"),
    ("Then $ an hour", "60"),
  ] {
    tab.type(field, text)
  }

  expect tab.is_visible("20m early. Free time starts at the appointment.")
  tab.click("Start the clock")
  tab.close()
  wait(65m)
  expect free_time(open_in("America/New_York"), 1) == "$15.00 0:15:00 over"
}

// Their clocks go back by an hour, by half an hour, and across midnight. Offsets are in minutes.
table Zone  | id: Str               | goes_back_at: Second | summer: Int | winter: Int {
  new_york  | "America/New_York"    | 1_825_567_200        | -240        | -300
  lord_howe | "Australia/Lord_Howe" | 1_806_764_400        | 660         | 630
  santiago  | "America/Santiago"    | 1_806_807_600        | -180        | -240
}

fn Zone.as_typed(self, at: Second) -> Text {
  offset = if at < @goes_back_at { @summer } else { @winter }
  "{Moment.from_seconds(at + offset * 60)}".first_bytes(16)
}

table Field   | label: Str    | form: Str {
  arrival     | "Arrival"     | "Move arrival"
  release     | "Release"     | "Move release"
  from        | "From"        | "Give a span"
  until       | "Until"       | "Give a span"
  appointment | "Appointment" | "Edit"
}

// A truck whose form fills the field in with `at`.
fn Field.filled_with(self, at: Second) -> Truck {
  (before, after) = (at - 2 * 3600, at + 2 * 3600)
  match self {
    :arrival | :appointment => visit("Acme", at, release: after)
    :release => visit("Acme", before, release: at)
    :from | :until => {
      var truck = visit("Acme", before)
      truck.stay.tap(:us, at)
      truck.stay.release(after)
      truck
    }
  }
}

fn Field.as_saved(self, tab: BrowserTab) -> Second? {
  truck = json.decode<Truck>((try tab.stored_file("trucks/acme-9")).text())
  match (try truck.corrections.last()).change {
    :arrival(_, became) | :release(_, became) => became
    :span(_, given) => if self == :from { given.from } else { given.until }
    :terms(_, became) => became.appointment
    :put_back(_) => none
  }
}

test "as the clocks go back, a time that's changed by ten minutes in any field moves by that" {
  set_time_limit(180s)
  zone = Zone.all[each(0..Zone.all.size)]
  tab = open_at(zone.goes_back_at + 5 * 3600, zone: zone.id)
  store_truck(tab, visit("Acme", zone.goes_back_at, release: zone.goes_back_at))
  for button in ["Log", css(".row-link")] { tab.click(button) }
  for field in Field.all {
    for (was, meant) in [(-65, -55), (-15, -5), (-5, 5), (0, -10), (10, 0), (15, 25), (65, 55)] {
      store_truck(tab, field.filled_with(zone.goes_back_at + was * 60))
      tab.click(field.form)
      if field == :until { tab.click(css(".stretches button:nth-of-type(1)")) }
      tab.type(field.label, zone.as_typed(zone.goes_back_at + meant * 60))
      if field is :from | :until { tab.click(css(".sides button", text: "On driver")) }
      tab.click("Save")
      expect field.as_saved(tab) == some(zone.goes_back_at + meant * 60)
    }
  }
}

test "an Edit of something else leaves an appointment in the second 1 AM where it is" {
  set_time_limit(120s)
  tab = open_at(est(3, 0))
  store_truck(tab, visit("Acme", est(1, 45)))
  helpers.edit_field(tab, 9, "Trailer or load", "A-1")
  expect free_time(tab, 9) == "$45.00 0:45:00 over"
}

test "a time that the clocks skip, or that they show just once that day, has one meaning" {
  set_time_limit(120s)
  (now, typed, stay) = each(
    (1_805_007_600 + 2 * 3600, "2027-03-14T02:30", "1:30:00"),
    (1_805_007_600 + 2 * 3600, "2027-03-14T01:30", "2:30:00"),
    (est(4, 0), "2027-11-07T00:59", "4:01:00"),
    (est(4, 0), "2027-11-07T02:00", "2:00:00"),
  )
  tab = open_at(now)
  store_truck(tab, visit("Acme", now))
  for button in [at_door(9, ".name"), "Move arrival"] { tab.click(button) }
  tab.type("Arrival", typed)
  tab.click("Save")
  expect faces(tab, 9)[0] == stay
}
