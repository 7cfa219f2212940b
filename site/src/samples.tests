// The samples are kept out of the real record.
import test_tabs { BrowserTab, css, open_tab, wait }
import ./helpers {
  acme, at_door, download_rows, edit_field, nine_o_clock, score, start_shift, store_truck, tap,
}

with test_tabs

fn five_minutes_after_acme_arrives() -> BrowserTab {
  tab = open_tab("/")
  store_truck(tab, acme(first_side: :us))
  wait(5m)
  tab
}

test "the score and the Shift screen count the samples only while there's no real truck" {
  tab = five_minutes_after_acme_arrives()
  expect score(tab) == "On us 5, On them 0"
  tab.click("Shift")
  expect tab.is_visible("Since 9:00 AM") and tab.texts(css(".causes li")) == ["No reason given 5m"]
  expect tab.texts(css(".causes h3")) == ["Waiting on us 5m", "Waiting on drivers 0m", "Working 0m"]
  for button in ["Doors", "Release door 9"] { tab.click(button) }
  expect score(tab) == "On us 5, On them 0"
  for button in ["Delete", "Delete it"] { tab.click(button) }
  expect score(tab) == "On us 88, On them 104"
}

test "the download holds no sample, and waits for a real truck to be released" {
  tab = five_minutes_after_acme_arrives()
  tab.click("Log")
  expect tab.is_disabled("Download CSV")
  for button in ["Doors", "Release door 9", "Close", "Log"] { tab.click(button) }
  expect download_rows(tab).map(row => row[0]) == ["Acme"]
  expect tab.texts(css(".row-link"))
    == ["Acme", "Northline Freight NL-3018 Sample", "Redwing Transport RW-9302 Sample"]
}

test "a sample that's renamed is still marked, and its form says what will become of it" {
  tab = open_tab("/")
  tab.click(at_door(1, ".name"))
  tab.click("Edit")
  expect tab.has_text(css("form"), "Clear samples will delete it")
  tab.type("Carrier", "Zed")
  tab.click("Save")
  expect tab.has_text(css(".slip"), "Sample")
  tab.click("Copy")
  expect tab.copied() is some(text) and text.starts_with("Zed (Sample)\n")
  tab.click("Close")
  expect tab.has_text(at_door(1, "header"), "Zed") and tab.has_text(at_door(1, "header"), "Sample")
  tab.click("Clear samples")
  expect tab.is_visible("Every door is free")
}

// The score with its bar, the Shift screen, and the CSV if there is one.
fn record(tab: BrowserTab) -> List<Text> {
  tab.click("Shift")
  var shown = tab.texts(css(".scores, .review"))
  for side in ["us", "driver"] {
    shown.push(tab.attribute(css(".tug .side-{side}"), "style") else "")
  }

  tab.click("Log")
  if tab.is_enabled("Download CSV") {
    tab.click("Download CSV")
    shown.push(tab.downloads().last()?.text() else panic("a file is downloaded"))
  }

  tab.click("Doors")
  shown
}

type Done = nothing | sample_tapped | sample_edited_and_released | new_shift

test "beside a real truck, clearing the samples changes nothing in the record" {
  set_time_limit(120s)
  tab = open_tab("/")
  var real = Truck { ..acme(free_minutes: 1), stay: Stay(:us, nine_o_clock - 600) }
  real.stay.tap(:driver, nine_o_clock - 180)
  if each(false, true) { real.stay.release(nine_o_clock - 60) }
  store_truck(tab, real)
  match Done.all[each(0..Done.all.size)] {
    :nothing => {}
    :sample_tapped => tap(tab, 1, :us)
    :sample_edited_and_released => {
      edit_field(tab, 2, "Trailer or load", "A")
      for button in ["Release door 2", "Close"] { tab.click(button) }
    }
    :new_shift => {
      start_shift(tab)
      tab.click("Doors")
    }
  }

  wait(5s)
  before = record(tab)
  tab.click("Clear samples")
  expect record(tab) == before
}

test "wherever a truck is named, it's marked just if it's a sample" {
  tab = open_tab("/")
  tab.click("Clear samples")
  is_sample = each(true, false)
  store_truck(tab, Truck { ..acme(), is_sample })
  expect tab.has_text(css(".strip"), "Sample") == is_sample
  for button in ["Release door 9", "Copy"] { tab.click(button) }
  expect tab.has_text(css(".slip"), "Sample") == is_sample
  expect tab.copied() is some(text) and text.contains("Sample") == is_sample
  tab.click("Edit")
  expect tab.has_text(css("form"), "Clear samples will delete it") == is_sample
  for button in ["Close", "Log"] { tab.click(button) }
  expect tab.has_text(css("tbody tr"), "Sample") == is_sample
}
