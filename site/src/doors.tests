import test_tabs { css, open_tab }
import ./helpers { acme, check_in, edit_field, score, store_truck }

with test_tabs

test "cleared samples stay away until they're asked for" {
  tab = open_tab("/")
  tab.click("Clear samples")
  tab.reload()
  expect tab.is_visible("Every door is free") and score(tab) == "On us 0, On them 0"
  tab.click("Try sample trucks")
  expect tab.count(css(".strip")) == 4
}

test "clearing the samples keeps a real truck" {
  tab = open_tab("/")
  check_in(tab, "Acme")
  tab.click("Clear samples")
  expect tab.texts(css(".name strong")) == ["Acme"] and not tab.is_visible("Clear samples")
}

test "after an edit, a real truck is still real and a sample is still a sample" {
  tab = open_tab("/")
  store_truck(tab, acme(door: 3))
  edit_field(tab, 3, "Door", "5")
  edit_field(tab, 1, "Door", "6")
  expect tab.texts(css(".door")) == ["2", "4", "5", "6", "7"]
  tab.click("Clear samples")
  tab.reload()
  expect tab.texts(css(".door")) == ["5"]
}

test "samples aren't added beside a real truck, even if the page forgets that it showed them" {
  tab = open_tab("/")
  tab.click("Clear samples")
  store_truck(tab, acme(door: 1))
  tab.store(:unsent, "desk", none)
  tab.reload()
  expect tab.texts(css(".name strong")) == ["Acme"]
  tab.click("Release door 1")
  tab.click("Close")
  expect tab.is_visible("Every door is free") and not tab.is_visible("Try sample trucks")
}
