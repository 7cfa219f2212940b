// The samples are kept out of the real record.
import test_tabs { BrowserTab, css, open_tab, wait }
import ./helpers { acme_at, at_door, download_rows, nine_o_clock, score, store_truck }

with test_tabs

fn five_minutes_after_acme_arrives() -> BrowserTab {
  tab = open_tab("/")
  store_truck(tab, Truck { ..acme_at(9), stay: Stay(:us, nine_o_clock) })
  wait(5m)
  tab
}

test "the score and the Shift screen count the samples only while there's no real truck" {
  tab = five_minutes_after_acme_arrives()
  expect score(tab) == "On us 5, On them 0"
  tab.click("Shift")
  expect tab.is_visible("Since 9:00 AM") and tab.texts(css(".causes li")) == ["No reason given 5m"]
  expect tab.texts(css(".causes h3")) == ["Waiting on us 5m", "Waiting on drivers 0m", "Working 0m"]
  for button in ["Doors", "Release door 9"] { tab.click(button) }
  expect score(tab) == "On us 5, On them 0"
  for button in ["Delete", "Delete it"] { tab.click(button) }
  expect score(tab) == "On us 88, On them 104"
}

test "the download holds no sample, and waits for a real truck to be released" {
  tab = five_minutes_after_acme_arrives()
  tab.click("Log")
  expect tab.is_disabled("Download CSV")
  for button in ["Doors", "Release door 9", "Close", "Log"] { tab.click(button) }
  expect download_rows(tab).map(row => row[0]) == ["Acme"]
  expect tab.texts(css(".row-link"))
    == ["Acme", "Northline Freight NL-3018 Sample", "Redwing Transport RW-9302 Sample"]
}

test "a sample that's renamed is still marked, and its form says what will become of it" {
  tab = open_tab("/")
  tab.click(at_door(1, ".name"))
  tab.click("Edit")
  expect tab.has_text(css("form"), "Clear samples will delete it")
  tab.type("Carrier", "Zed")
  tab.click("Save")
  expect tab.has_text(css(".slip"), "Sample")
  tab.click("Copy")
  expect tab.copied() is some(text) and text.starts_with("Zed (Sample)\n")
  tab.click("Close")
  expect tab.has_text(at_door(1, "header"), "Zed") and tab.has_text(at_door(1, "header"), "Sample")
  tab.click("Clear samples")
  expect tab.is_visible("Every door is free")
}
