// Steps and questions that the page tests share. A test's clock starts at 09:00 on 2027-03-01.
import csv
import json
import test_tabs { BrowserTab, css, open_tab, wait }
import ./free_time { FreeMinutes, Terms }
import ./sides { Side }
import ./stay { Second, Stay }
import ./truck { Door, Truck }

const first_day = "2027-03-01"
pub const nine_o_clock: Second = 1_803_891_600

// A real truck, which came on time at 09:00, and pays $60 an hour after its free minutes.
pub fn acme(door: Door = 9, free_minutes: FreeMinutes = 30, first_side: Side = :working) -> Truck {
  Truck {
    id: "acme-{door}",
    door,
    carrier: "Acme",
    trailer: "",
    terms: Terms { appointment: nine_o_clock, free_minutes, hourly_fee: 60 },
    stay: Stay(first_side, nine_o_clock),
  }
}

// The same at door 9, for any carrier and times. It's due as it arrives.
pub fn visit(carrier: Str, arrival: Second, release: Second? = none) -> Truck {
  var truck = Truck {
    ..acme(),
    id: "{carrier.lower_ascii()}-9",
    carrier,
    stay: Stay(:working, arrival),
  }

  truck.terms.appointment = arrival
  if release is some(at) { truck.stay.release(at) }
  truck
}

pub fn bolt() -> Truck { Truck { ..acme(), id: "bolt", door: 3, carrier: "Bolt" } }

// Acme is at door 9 from 09:00, and there's no sample.
pub fn open_with_acme(first_side: Side = :working) -> BrowserTab {
  tab = open_tab("/")
  tab.click("Clear samples")
  store_truck(tab, acme(first_side: first_side))
  tab
}

pub fn open_with_acme_and_bolt() -> BrowserTab {
  tab = open_with_acme()
  store_truck(tab, bolt())
  tab
}

pub fn toasts(tab: BrowserTab) -> List<Text> {
  tab.texts(css(".toast")).map(text => text.replace(" ×", ""))
}

// The page is closed for a long wait, which would otherwise be drawn a second at a time.
pub fn reopen_after(tab: BrowserTab, pause: Duration) -> BrowserTab {
  tab.close()
  wait(pause)
  open_tab("/")
}

// The Corrections list of the timeline that's open.
pub fn listed(tab: BrowserTab) -> List<Text> { tab.texts(css(".corrections li")) }

// Saves a truck as another tab would. That's quicker than the form, which needs Chromium.
pub fn store_truck(tab: BrowserTab, truck: Truck) {
  tab.store_file("trucks/{truck.id}", json.encode(truck).bytes)
}

// Uses the form, and leaves all but the carrier as that suggests.
pub fn check_in(tab: BrowserTab, carrier: Str) {
  tab.click("Check in")
  tab.type("Carrier", carrier)
  tab.click("Start the clock")
}

// Makes an Edit of one field, and goes back to the doors.
pub fn edit_field(tab: BrowserTab, door: Int, field: Str, text: Str) {
  tab.click(at_door(door, ".name"))
  tab.click("Edit")
  tab.type(field, text)
  tab.click("Save")
  tab.click("Close")
}

// This leaves the Shift screen showing.
pub fn start_shift(tab: BrowserTab) {
  for button in ["Shift", "Start a new shift", "Start it"] { tab.click(button) }
}

pub fn type_time(tab: BrowserTab, field: Str, time: Str, day: Str = first_day) {
  tab.type(field, "{day}T{time}")
}

// These two begin at a timeline, and end there too unless they're refused.
pub fn move_arrival(tab: BrowserTab, time: Str) {
  tab.click("Move arrival")
  type_time(tab, "Arrival", time)
  tab.click("Save")
}

pub fn move_release(tab: BrowserTab, time: Str, day: Str = first_day) {
  tab.click("Move release")
  type_time(tab, "Release", time, day: day)
  tab.click("Save")
}

pub fn at_door(door: Int, selector: Str, text: Str? = none) -> Text {
  css("[aria-label='Door {door}'] {selector}", text: text)
}

pub fn tap(tab: BrowserTab, door: Int, side: Side) {
  tab.click(at_door(door, ".face.side-{side.name}"))
}

pub fn tap_reason(tab: BrowserTab, door: Int, label: Str) {
  tab.click(at_door(door, ".reason", text: label))
}

// This is empty if no reason is lit.
pub fn lit_reason(tab: BrowserTab, door: Int) -> Text {
  tab.texts(at_door(door, ".reason[aria-pressed=true]")).join(", ")
}

// The times that are shown for working, on us and on the driver.
pub fn faces(tab: BrowserTab, door: Int) -> List<Text> { tab.texts(at_door(door, ".face b")) }

pub fn free_time(tab: BrowserTab, door: Int) -> Text {
  tab.texts(at_door(door, ".free > *")).join(" ")
}

pub fn score(tab: BrowserTab) -> Text { tab.texts(css(".score")).join(", ") }

// The rows below the headings.
pub fn download_rows(tab: BrowserTab) -> List<List<Text>> {
  tab.click("Download CSV")
  [file] = tab.downloads() else panic("one file is downloaded")
  csv.rows(file.text(), ',')[1..]
}
