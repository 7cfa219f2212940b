import test_tabs { css, open_tab, wait }
import ./helpers { score, tap }

with test_tabs

// The samples have waited 7 + 26 + 6 + 33 + 11 minutes on us, and 4 + 9 + 19 + 12 + 31 + 24 on
// them.
test "the score follows taps and undo, and keeps a released truck's minutes" {
  tab = open_tab("/")
  expect score(tab) == "On us 83, On them 99"
  tap(tab, 1, :us)
  wait(2m)
  expect score(tab) == "On us 87, On them 101"
  tab.click("Undo at door 1")
  expect score(tab) == "On us 85, On them 101"
  tab.click("Release door 2")
  tab.click("Close")
  wait(1m)
  expect score(tab) == "On us 85, On them 102"
}

test "the bar is split as the score is" {
  [us, them] = open_tab("/").bounding_boxes(css(".tug span")) else panic("there are two sides")
  expect (182.0 * us.width / (us.width + them.width)).round() == 83.0
}
