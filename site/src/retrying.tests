// Saves that fail, and what becomes of them.
import test_tabs { BrowserTab, css, open_tab, wait }
import ./helpers {
  acme, at_door, bolt, check_in, edit_field, faces, listed, nine_o_clock, open_with_acme_and_bolt,
  reopen_after, start_shift, store_truck, tap, tap_reason, toasts, visit,
}
import ./sides { Side }

with test_tabs

test "a tap that can't be saved still counts, and the page says so" {
  tab = open_tab("/")
  tab.set_storage_full(true)
  tap(tab, 1, :us)
  wait(2s)
  expect faces(tab, 1) == ["0:47:00", "0:07:02", "0:04:00"]
  expect tab.has_text(css("body"), "saved")
}

test "the page goes on saying that taps aren't saved, once the first notice has been dismissed" {
  tab = open_tab("/")
  tab.set_storage_full(true)
  tap(tab, 1, :us)
  wait(2s)
  tab.click("Dismiss")
  tap(tab, 2, :driver)
  wait(2s)
  expect tab.has_text(css("body"), "saved")
}

test "a tap that couldn't be saved is saved once there's room" {
  tab = open_tab("/")
  tab.set_storage_full(true)
  tap(tab, 1, :us)
  wait(2s)
  tab.set_storage_full(false)
  wait(10s)
  tab.reload()
  expect faces(tab, 1) == ["0:47:00", "0:07:12", "0:04:00"]
}

// Each kind of write, which is made to one door's truck unless it's about the whole dock.
type Write =
  | nothing
  | check_in
  | tap
  | taps
  | reason
  | undo
  | release
  | edit_door
  | edit_trailer
  | delete
  | clear_samples
  | new_shift

// The truck is waiting on us. `is_later` makes a write differ from an earlier one of its kind.
fn make(tab: BrowserTab, write: Write, door: Int, is_later: Bool = false) {
  match write {
    :nothing => {}
    :check_in => check_in(tab, "A")
    :tap => tap(tab, door, if is_later { :working } else { :driver })
    :taps => for side in [Side.driver, :us, :working] { tap(tab, door, side) }
    :reason => tap_reason(tab, door, "No crew")
    :undo => tab.click("Undo at door {door}")
    :release => for button in ["Release door {door}", "Close"] { tab.click(button) }
    :edit_door => edit_field(tab, door, "Door", "9")
    :edit_trailer => edit_field(tab, door, "Trailer or load", if is_later { "B" } else { "A" })
    :delete => for button in [at_door(door, ".name"), "Delete", "Delete it"] { tab.click(button) }
    :clear_samples => tab.click("Clear samples")
    :new_shift => {
      start_shift(tab)
      tab.click("Doors")
    }
  }
}

// A second tab shows what has been saved. On a full phone it isn't told of changes, so it reloads.
fn is_all_saved(tab: BrowserTab, witness: BrowserTab) -> Bool {
  witness.reload()
  dock = css(".score, .strip, .reason[aria-pressed=true]")
  tab.texts(dock) == witness.texts(dock)
}

test "any change has a warning for just as long as it's unsaved, and is saved when it can be" {
  set_time_limit(120s)
  (tab, witness) = (open_tab("/"), open_tab("/"))
  tab.set_storage_full(true)
  write = Write.all[each(1..Write.all.size)]
  make(tab, write, 2)
  wait(12s)
  needs_room = write is not (:delete | :clear_samples)
  if needs_room { tab.click("Dismiss") }
  expect is_all_saved(tab, witness) == not needs_room
  expect tab.has_text(css("body"), "saved") == needs_room
  tab.set_storage_full(false)
  wait(6s)
  expect is_all_saved(tab, witness) and not tab.has_text(css("body"), "saved")
}

// A page test can't put a tab to sleep, so the other tab acts before the next try at saving.
// test/sleeping_window.py has one that really sleeps.
test "a late save leaves another tab's release alone, says so, and saves the other truck" {
  (tab, other) = (open_with_acme_and_bolt(), open_tab("/"))
  tab.set_storage_full(true)
  tap(tab, 9, :us)
  tap(tab, 3, :driver)
  wait(1s)
  expect tab.has_text(css("footer"), "aren't saved yet")
  tab.set_storage_full(false)
  other.click("Release door 9")
  wait(59s)
  for it in [tab, other] {
    expect it.texts(css(".door")) == ["3"] and faces(it, 3) == ["0:00:00", "0:00:00", "0:01:00"]
  }

  expect not tab.has_text(css("footer"), "aren't saved yet") and toasts(other).is_empty()
  expect toasts(tab)
    == ["Your changes to Acme (door 9) weren't saved, since they clash with another window's."]
  tab.click("Dismiss")
  expect toasts(tab).is_empty()
}

// These are made to Acme or to the shift.
const rivals: List<Write> = [
  :nothing, :tap, :taps, :undo, :release, :edit_trailer, :delete, :new_shift,
]

fn on_disk(tab: BrowserTab) -> List<Text?> {
  trucks: List<Text?> = [acme(), bolt()].map(it => tab.stored_file("trucks/{it.id}")?.text())
  trucks + [tab.stored(:unsent, "desk")]
}

// What's right is what a phone with room saves, if it's given just the writes that should stand.
test "whatever fails to save, and whatever another tab saves next, the later write stands" {
  set_time_limit(180s)
  failed = rivals[each(1..rivals.size)]
  (tab, other, roomy) = (open_tab("/"), open_tab("/"), open_tab("/", browser: "roomy"))
  for it in [tab, roomy] { it.click("Clear samples") }
  var waiting = acme()
  waiting.stay.tap(:us, nine_o_clock)

  for later in rivals {
    for is_tapped_on_waking in [false, true] {
      for it in [tab, roomy] {
        for truck in [waiting, bolt()] { store_truck(it, truck) }
      }

      is_about_acme = failed != :new_shift and later is not (:nothing | :new_shift)
      tab.set_storage_full(true)
      for it in [tab, roomy] { tap(it, 3, :driver) }
      make(tab, failed, 9)
      if not is_about_acme { make(roomy, failed, 9) }
      wait(1s)
      tab.set_storage_full(false)
      for it in [other, roomy] { make(it, later, 9, is_later: true) }
      if is_tapped_on_waking {
        for it in [tab, roomy] { tap(it, 3, :us) }
      }

      wait(11s)
      expect on_disk(tab) == on_disk(roomy)
      for it in [tab, other] {
        expect it.texts(css(".score, .strip, footer")) == roomy.texts(css(".score, .strip, footer"))
      }

      // The same Undo or deletion in both tabs loses nothing.
      is_lost = is_about_acme and not (later == failed and failed is :undo | :delete)
      expect toasts(tab).map(it => it.contains("Acme")) == (if is_lost { [true] } else { [] })
      if is_lost { tab.click("Dismiss") }
    }
  }
}

test "nothing is saved over a record that another tab has left unreadable, and the warning stays" {
  tab = open_with_acme_and_bolt()
  tab.set_storage_full(true)
  tap(tab, 9, :us)
  tab.set_storage_full(false)
  tab.store_file("trucks/acme-9", "a newer version's".bytes)
  tap(tab, 3, :us)
  wait(11s)
  expect tab.stored_file("trucks/acme-9")?.text() == "a newer version's"
  expect tab.has_text(css("footer"), "aren't saved yet") and faces(tab, 3)[1] == "0:00:11"
}

test "a truck that's overtaken twice while storage is full is named once, and the latest stands" {
  (tab, other) = (open_with_acme_and_bolt(), open_tab("/"))
  tab.set_storage_full(true)
  tap(tab, 9, :us)
  for side in [Side.driver, :working] {
    tab.set_storage_full(false)
    tap(other, 9, side)
    tab.set_storage_full(true)
    wait(6s)
  }

  tab.set_storage_full(false)
  wait(6s)
  for it in [tab, other] { expect faces(it, 9) == ["0:00:12", "0:00:00", "0:00:06"] }
  expect toasts(tab).size == 1 and not tab.has_text(css("footer"), "aren't saved yet")
}

// Acme was at door 9 from 09:00 to 09:01. It's now 09:05.
test "a move that's saved late takes no second that another tab has given to another truck" {
  set_time_limit(120s)
  first = open_with_acme_and_bolt()
  wait(1m)
  first.click("Release door 9")
  tab = reopen_after(first, 4m)
  (end, typed, birch_came, is_kept) = each(
    ("Release", "09:03", 179, false),
    ("Release", "09:03", 180, true),
    ("Arrival", "08:58", -179, false),
    ("Arrival", "08:58", -180, true),
  )
  before = tab.stored_file("trucks/acme-9")
  tab.set_storage_full(true)
  tap(tab, 3, :driver)
  for button in ["Log", css(".row-link"), "Move {end.lower_ascii()}"] { tab.click(button) }
  tab.type(end, "2027-03-01T{typed}")
  tab.click("Save")
  expect listed(tab).size == 1

  came = nine_o_clock + birch_came
  tab.set_storage_full(false)
  store_truck(tab, visit("Birch", came, release: came + 60))
  wait(6s)
  expect (tab.stored_file("trucks/acme-9") != before) == is_kept
  expect listed(tab).size == (if is_kept { 1 } else { 0 })
  expect toasts(tab).count(it => it.contains("Acme")) == (if is_kept { 0 } else { 1 })
  tab.reload()
  expect faces(tab, 3)[2] == "0:00:06"
}
