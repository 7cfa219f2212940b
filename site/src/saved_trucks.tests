import test_tabs { css, open_tab, wait }
import ./helpers { faces, tap }

with test_tabs

test "the page goes on saying that taps aren't saved, once the first notice has been dismissed" {
  tab = open_tab("/")
  tab.set_storage_full(true)
  tap(tab, 1, :us)
  wait(2s)
  tab.click("Dismiss")
  tap(tab, 2, :driver)
  wait(2s)
  expect tab.has_text(css("body"), "saved")
}

test "a tap that couldn't be saved is saved once there's room" {
  tab = open_tab("/")
  tab.set_storage_full(true)
  tap(tab, 1, :us)
  wait(2s)
  tab.set_storage_full(false)
  wait(10s)
  tab.reload()
  expect faces(tab, 1) == ["0:47:00", "0:07:12", "0:04:00"]
}
