import random
import test_tabs { BrowserTab, css, open_tab, wait }
import ./helpers {
  acme, at_door, edit_field, faces, free_time, lit_reason, open_with_acme_and_bolt, reopen_after,
  score, store_truck, tap, tap_reason, toasts,
}

with test_tabs

test "the first screen has a strip for each occupied door" {
  tab = open_tab("/")
  expect tab.texts(css(".door")) == ["1", "2", "4", "7"]
  expect faces(tab, 1) == ["0:47:00", "0:07:00", "0:04:00"]
}

test "a tap lights its side and gives it the passing time" {
  tab = open_tab("/")
  wait(5s)
  tap(tab, 1, :us)
  wait(70s)
  expect faces(tab, 1) == ["0:47:05", "0:08:10", "0:04:00"]
  expect tab.texts(at_door(1, ".face[aria-pressed=true] b")) == ["0:08:10"]
}

test "undo hands the time back, and leaves a door that was tapped since alone" {
  tab = open_tab("/")
  tap(tab, 1, :driver)
  wait(20s)
  tap(tab, 2, :working)
  wait(10s)
  tab.click("Undo at door 1")
  expect faces(tab, 1) == ["0:47:30", "0:07:00", "0:04:00"]
  expect faces(tab, 2) == ["0:49:10", "0:26:20", "0:09:00"]
}

test "undo leaves alone a truck that differs only in its door" {
  tab = open_tab("/")
  store_truck(tab, acme(door: 3))
  store_truck(tab, acme(door: 5))
  tap(tab, 3, :us)
  tap(tab, 5, :us)
  wait(10s)
  tab.click("Undo at door 3")
  expect faces(tab, 3) == ["0:00:10", "0:00:00", "0:00:00"]
  expect faces(tab, 5) == ["0:00:00", "0:00:10", "0:00:00"]
}

test "the clocks run on while the page is closed" {
  tab = open_tab("/")
  tap(tab, 1, :driver)
  tab.close()
  wait(3h)
  expect faces(open_tab("/"), 1) == ["0:47:00", "0:07:00", "3:04:00"]
}

test "two tabs tap and undo in the same second, and neither loses the other's work" {
  (first, second) = (open_tab("/"), open_tab("/"))
  tap(first, 1, :us)
  tap(second, 2, :driver)
  first.click("Undo at door 1")
  wait(10s)
  for tab in [first, second] {
    expect faces(tab, 1) == ["0:47:10", "0:07:00", "0:04:00"]
    expect faces(tab, 2) == ["0:49:00", "0:26:00", "0:09:10"]
  }
}

test "free time burns down, except while the driver has the clock" {
  tab = open_tab("/")
  wait(30s)
  expect free_time(tab, 1) == "1:14:30 free time left"
  expect free_time(tab, 4) == "0:46:00 free, paused"
  expect tab.attribute(at_door(1, ".fuse span"), "style") == some("width: 62%;")
  tab.click("Undo at door 4")
  expect free_time(tab, 4) == "0:26:30 free time left"
}

test "a strip warns as free time runs low, and then shows the fee" {
  tab = open_tab("/")
  expect tab.texts(css(".free.low b")) == ["0:11:00"]
  wait(13m)
  expect free_time(tab, 7) == "$2.50 0:02:00 over"
  tap(tab, 7, :driver)
  wait(1m)
  expect free_time(tab, 7) == "$2.50 0:02:00 over, paused"
}

test "a truck with no free time pays from its first minute" {
  tab = open_tab("/")
  store_truck(tab, acme(door: 3, free_minutes: 0))
  expect free_time(tab, 3) == "0:00:00 free time left" and tab.count(at_door(3, ".fuse.burnt")) == 1
  wait(1m)
  expect free_time(tab, 3) == "$1.00 0:01:00 over"
}

test "a second tap adds a reason, and a third takes it off" {
  tab = open_tab("/")
  chosen = at_door(1, ".reason[aria-pressed=true]")
  tap(tab, 1, :us)
  expect tab.texts(at_door(1, ".reason")) == ["No forklift", "No crew", "Not staged", "Paperwork"]
  expect tab.count(chosen) == 0
  tab.click(at_door(1, ".reason", text: "No crew"))
  expect tab.texts(chosen) == ["No crew"]
  tab.click(chosen)
  expect tab.count(chosen) == 0
}

test "an undo too many can be redone" {
  tab = open_tab("/")
  tab.click("Undo at door 2")
  expect tab.is_visible("Door 2: 26m back to “Working”")
  tab.click("Undo at door 2")
  expect faces(tab, 2) == ["0:00:00", "0:00:00", "1:24:00"] and tab.is_disabled("Undo at door 2")
  tab.click("Redo")
  expect faces(tab, 2) == ["1:15:00", "0:00:00", "0:09:00"]
}

test "undoing a change of reason names the earlier reason" {
  tab = open_tab("/")
  tab.click("Undo at door 7")
  expect tab.is_visible("Door 7: 12m back to “Loading”")
}

test "redo doesn't erase a later tap" {
  tab = open_tab("/")
  tab.click("Undo at door 2")
  tap(tab, 2, :driver)
  wait(2s)
  tab.click("Redo")
  expect tab.is_visible("Door 2 has changed since, so that wasn't redone.")
  expect faces(tab, 2) == ["1:15:00", "0:00:00", "0:09:02"]
}

test "redo keeps an Edit that was made since the undo" {
  (tab, other) = (open_tab("/"), open_tab("/"))
  tab.click("Undo at door 2")
  edit_field(other, 2, "Door", "9")
  tab.click("Redo")
  expect tab.texts(css(".door")) == ["1", "4", "7", "9"]
  expect faces(tab, 9) == ["0:49:00", "0:26:00", "0:09:00"]
}

test "redo is offered for ten seconds" {
  tab = open_tab("/")
  tab.click("Undo at door 2")
  wait(9s)
  expect tab.is_visible("Redo")
  wait(2s)
  expect not tab.is_visible("Redo") and faces(tab, 2) == ["1:15:11", "0:00:00", "0:09:00"]
}

test "undo after a stray reason brings the reason back, and moves no minute" {
  tab = open_tab("/")
  tap_reason(tab, 4, "Not in cab")
  tab.click("Undo at door 4")
  expect faces(tab, 4) == ["0:38:00", "0:06:00", "0:19:00"]
  expect free_time(tab, 4) == "0:46:00 free, paused" and score(tab) == "On us 83, On them 99"
  expect lit_reason(tab, 4) == "Not in cab" and tab.is_visible("Door 4: back to “Not in cab”")
}

test "after a reload, undo takes back one press at a time, as far as the check-in" {
  set_time_limit(120s)
  tab = open_tab("/")
  store_truck(tab, acme())
  wait(10m)
  tap(tab, 9, :us)
  for (pause, reason) in [
    (1m, "No crew"),
    (30s, "No forklift"),
    (510s, "Paperwork"),
    (5m, "Paperwork"),
  ] {
    wait(pause)
    tap_reason(tab, 9, reason)
  }

  wait(5m)
  tab.reload()
  for reason in ["Paperwork", "No forklift", "No crew", ""] {
    tab.click("Undo at door 9")
    expect lit_reason(tab, 9) == reason and faces(tab, 9) == ["0:10:00", "0:20:00", "0:00:00"]
    named = if reason == "" { "no reason" } else { "“{reason}”" }
    expect tab.has_text(css(".toast"), "back to {named}")
  }

  tab.click("Undo at door 9")
  expect faces(tab, 9) == ["0:30:00", "0:00:00", "0:00:00"] and tab.is_disabled("Undo at door 9")
  expect tab.is_visible("Door 9: 20m back to “Working”")
}

test "a reason on the first side is undone and redone, and a press that did nothing isn't counted" {
  tab = open_tab("/")
  store_truck(tab, acme())
  wait(5m)
  tap_reason(tab, 9, "Unloading")
  tap(tab, 9, :working)
  tab.click("Undo at door 9")
  expect lit_reason(tab, 9) == "" and tab.is_visible("Door 9: back to no reason")
  expect faces(tab, 9) == ["0:05:00", "0:00:00", "0:00:00"] and tab.is_disabled("Undo at door 9")
  tab.click("Redo")
  expect lit_reason(tab, 9) == "Unloading" and tab.is_enabled("Undo at door 9")
}

test "a reason that's brought back is as old as it was, so the next starts a new line" {
  set_time_limit(120s)
  tab = open_tab("/")
  store_truck(tab, acme())
  wait(10m)
  tap(tab, 9, :us)
  tap_reason(tab, 9, "No crew")
  wait(10m)
  tap_reason(tab, 9, "No crew")
  tab.click("Undo at door 9")
  wait(30s)
  tap_reason(tab, 9, "No forklift")
  wait(570s)
  tab.click("Release door 9")
  expect tab.texts(css(".stretch")) == [
    "9:00 AM Working 10m",
    "9:10 AM Waiting on warehouse No crew 10m 30s",
    "9:20 AM Waiting on warehouse No forklift 9m 30s",
  ]
}

// It's 10:20:01, and a second ago Undo took 1h 10m from Acme's driver.
fn open_with_a_mistaken_undo() -> BrowserTab {
  first = reopen_after(open_with_acme_and_bolt(), 10m)
  tap(first, 9, :driver)
  tap(first, 3, :us)
  tab = reopen_after(first, 70m)
  tab.click("Undo at door 9")
  wait(1s)
  tab
}

test "releasing another truck leaves a door's Redo on offer" {
  set_time_limit(120s)
  tab = open_with_a_mistaken_undo()
  for button in ["Release door 3", "Close"] { tab.click(button) }
  wait(7s)
  tab.click("Redo")
  expect faces(tab, 9) == ["0:10:00", "0:00:00", "1:10:08"]
  expect free_time(tab, 9) == "0:20:00 free, paused"
}

test "two doors offer Redo at once, and each brings back its own tap, in either order" {
  set_time_limit(120s)
  tab = open_with_a_mistaken_undo()
  tab.click("Undo at door 3")
  wait(7s)
  expect toasts(tab)
    == ["Door 3: 1h 10m 1s back to “Working” Redo", "Door 9: 1h 10m back to “Working” Redo"]
  position = each(1, 2)
  tab.click(css(".toast:nth-of-type({position}) button", text: "Redo"))
  expect (faces(tab, 3)[1] == "1:10:08") == (position == 1)
  expect (faces(tab, 9)[2] == "1:10:08") == (position == 2)
  tab.click("Redo")
  expect faces(tab, 9) == ["0:10:00", "0:00:00", "1:10:08"]
  expect faces(tab, 3) == ["0:10:00", "1:10:08", "0:00:00"]
}

test "each door's Redo goes after its own ten seconds" {
  set_time_limit(120s)
  tab = open_with_a_mistaken_undo()
  tab.click("Undo at door 3")
  wait(8500ms)
  expect toasts(tab).size == 2
  wait(1s)
  expect toasts(tab) == ["Door 3: 1h 10m 1s back to “Working” Redo"]
  wait(1s)
  expect toasts(tab).is_empty()
}

// Five doors are more than the three ordinary notices that can show at once.
test "whatever is pressed, just the doors with an Undo in the last ten seconds offer Redo" {
  set_time_limit(120s)
  doors = [1, 2, 3, 4, 5]
  tab = open_tab("/")
  tab.click("Clear samples")
  for door in doors { store_truck(tab, acme(door: door)) }

  // Presses are three seconds apart, so an offer outlasts the next three rounds.
  var rng = random.new(each(1, 2, 3)), rounds_left = Map<Int, Int>()
  for _ in 0..15 {
    for _ in 0..4 {
      door = doors[rng.below(doors.size)]
      match rng.below(7) {
        0..=2 => {
          for side in [Side.us, :driver] { tap(tab, door, side) }
          tab.click("Undo at door {door}")
          rounds_left[door] = 4
        }
        3 => {
          for button in ["Release door {door}", "Put back at door {door}"] { tab.click(button) }
          rounds_left[door] = 0
        }
        4 => for button in [at_door(door, ".name"), "Copy", "Close"] { tab.click(button) }
        5 => edit_field(tab, door, "Trailer or load", "A-{rng.below(9)}")
        else => {
          for button in [at_door(door, ".name"), "Delete", "Delete it"] { tab.click(button) }
          store_truck(tab, acme(door: door))
        }
      }

      offers = toasts(tab).filter(it => it.contains("Redo")).map(it => copy it.first_bytes(6))
      expect offers.sorted()
        == doors.filter(it => (rounds_left.get(it) else 0) > 0).map(it => "Door {it}")
    }

    wait(3s)
    for _, edit left in rounds_left { left -= 1 }
  }
}
