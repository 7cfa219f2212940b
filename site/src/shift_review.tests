import test_tabs { css, open_tab, wait }
import ./helpers { faces, score, tap }

with test_tabs

test "each side's time is split by reason, over all the trucks" {
  tab = open_tab("/")
  tab.click("Shift")
  expect tab.is_visible("Since 5:10 AM")
  expect tab.texts(css(".causes h3"))
    == ["Waiting on us 1h 23m", "Waiting on drivers 1h 39m", "Working 7h 40m"]
  expect tab.texts(css(".side-us li"))
    == ["No crew 33m", "No forklift 26m", "Paperwork 18m", "Not staged 6m"]
  expect tab.texts(css(".side-driver li"))
    == ["No papers 36m", "On break 31m", "Not in cab 23m", "Bad trailer 9m"]
  expect tab.attribute(css(".side-us li:first-child .share"), "style") == some("width: 39%;")
}

test "a new shift counts only from its start, and the trucks keep their clocks" {
  tab = open_tab("/")
  tap(tab, 1, :us)
  tab.click("Shift")
  tab.click("Start a new shift")
  tab.click("Cancel")
  expect score(tab) == "On us 83, On them 99"
  helpers.start_shift(tab)
  expect tab.count(css("p", text: "None so far.")) == 3
  wait(90s)
  expect tab.texts(css(".side-us li")) == ["No reason given 1m 30s", "No forklift 1m 30s"]
  tab.reload()
  expect score(tab) == "On us 3, On them 1"
  expect faces(tab, 2) == ["0:49:00", "0:27:30", "0:09:00"]
}

test "a truck from the last shift leaves this shift's minutes in the score" {
  tab = open_tab("/")
  helpers.start_shift(tab)
  tab.click("Doors")
  wait(1m)
  tab.click("Release door 2")
  tab.click("Close")
  wait(1m)
  expect score(tab) == "On us 1, On them 2"
}
