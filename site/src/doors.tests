import test_tabs { css, open_tab }
import ./helpers { score }

with test_tabs

test "cleared samples stay away until they're asked for" {
  tab = open_tab("/")
  tab.click("Clear samples")
  tab.reload()
  expect tab.is_visible("Every door is free") and score(tab) == "On us 0, On them 0"
  tab.click("Try sample trucks")
  expect tab.count(css(".strip")) == 4
}

test "clearing the samples keeps a real truck" {
  tab = open_tab("/")
  tab.click("Check in")
  tab.type("Carrier", "Acme")
  tab.click("Start the clock")
  tab.click("Clear samples")
  expect tab.texts(css(".name strong")) == ["Acme"] and not tab.is_visible("Clear samples")
}

test "a damaged record is reported, and the other doors carry on" {
  tab = open_tab("/")
  tab.store_file("trucks/sample-KC-208", "nonsense".bytes)
  tab.reload()
  expect tab.is_visible("1 saved truck couldn't be read.")
  expect tab.texts(css(".door")) == ["1", "4", "7"]
}
