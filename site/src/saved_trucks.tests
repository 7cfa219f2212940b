import test_tabs { BrowserTab, css, open_tab, wait }
import ./helpers { at_door, faces, open_with_acme_and_bolt, tap, toasts }

with test_tabs

test "the page goes on saying that taps aren't saved, once the first notice has been dismissed" {
  tab = open_tab("/")
  tab.set_storage_full(true)
  tap(tab, 1, :us)
  wait(2s)
  tab.click("Dismiss")
  tap(tab, 2, :driver)
  wait(2s)
  expect tab.has_text(css("body"), "saved")
}

test "a tap that couldn't be saved is saved once there's room" {
  tab = open_tab("/")
  tab.set_storage_full(true)
  tap(tab, 1, :us)
  wait(2s)
  tab.set_storage_full(false)
  wait(10s)
  tab.reload()
  expect faces(tab, 1) == ["0:47:00", "0:07:12", "0:04:00"]
}

type Change =
  | check_in
  | tap
  | reason
  | undo
  | release
  | correction
  | delete
  | clear_samples
  | new_shift

fn make(tab: BrowserTab, change: Change) {
  match change {
    :check_in => {
      tab.click("Check in")
      tab.type("Carrier", "A")
      tab.click("Start the clock")
    }
    :tap => tap(tab, 2, :driver)
    :reason => tab.click(at_door(2, ".reason", text: "No crew"))
    :undo => tab.click("Undo at door 2")
    :release => for button in ["Release door 2", "Close"] { tab.click(button) }
    :correction => helpers.correct(tab, 2, "Door", "9")
    :delete => {
      tab.click(at_door(2, ".name"))
      for button in ["Delete", "Delete it"] { tab.click(button) }
    }
    :clear_samples => tab.click("Clear samples")
    :new_shift => for button in ["Shift", "Start a new shift", "Start it", "Doors"] {
      tab.click(button)
    }
  }
}

// A second tab shows what has been saved. On a full phone it isn't told of changes, so it reloads.
fn is_all_saved(tab: BrowserTab, witness: BrowserTab) -> Bool {
  witness.reload()
  dock = css(".score, .strip, .reason[aria-pressed=true]")
  tab.texts(dock) == witness.texts(dock)
}

test "any change has a warning for just as long as it's unsaved, and is saved when it can be" {
  set_time_limit(120s)
  (tab, witness) = (open_tab("/"), open_tab("/"))
  tab.set_storage_full(true)
  change = Change.all[each(0..Change.all.size)]
  make(tab, change)
  wait(12s)
  needs_room = change is not (:delete | :clear_samples)
  if needs_room { tab.click("Dismiss") }
  expect is_all_saved(tab, witness) == not needs_room
  expect tab.has_text(css("body"), "saved") == needs_room
  tab.set_storage_full(false)
  wait(6s)
  expect is_all_saved(tab, witness) and not tab.has_text(css("body"), "saved")
}

test "every screen owns up to a damaged record, and none takes the dock for empty" {
  tab = open_tab("/")
  tab.click("Clear samples")
  tab.store_file("trucks/acme", each("", "nonsense", `{"id":"acme"}`).bytes)
  tab.store(:unsent, "desk", none)
  tab.reload()
  tab.click(each("Doors", "Shift", "Log"))
  expect tab.is_visible("1 saved truck couldn't be read.")
  expect not tab.is_visible("Every door is free") and not tab.has_text(css("body"), "sample")
}

// A page test can't put a tab to sleep, so the other tab acts before the next try at saving.
// test/sleeping_window.py has one that really sleeps.
test "a late save leaves another tab's release alone, says so, and saves the other truck" {
  (tab, other) = (open_with_acme_and_bolt(), open_tab("/"))
  tab.set_storage_full(true)
  tap(tab, 9, :us)
  tap(tab, 3, :driver)
  wait(1s)
  expect tab.has_text(css("footer"), "aren't saved yet")
  tab.set_storage_full(false)
  other.click("Release door 9")
  wait(59s)
  for it in [tab, other] {
    expect it.texts(css(".door")) == ["3"] and faces(it, 3) == ["0:00:00", "0:00:00", "0:01:00"]
  }

  expect not tab.has_text(css("footer"), "aren't saved yet") and toasts(other).is_empty()
  expect toasts(tab)
    == ["Your changes to Acme (door 9) weren't saved, since they clash with another window's."]
  tab.click("Dismiss")
  expect toasts(tab).is_empty()
}
