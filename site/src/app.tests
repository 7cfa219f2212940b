import test_tabs { BrowserTab, css, open_tab, wait }
import ./helpers { acme, at_door, faces, free_time, nine_o_clock, store_truck, tap, tap_reason }

with test_tabs

test "the example in README.md runs as it's shown" {
  set_time_limit(120s)
  tab = open_tab("/")
  for button in ["Clear samples", "Check in"] { tab.click(button) }
  for (field, text) in [("Carrier", "Acme"), ("Free minutes", "1"), ("Then $ an hour", "60")] {
    tab.type(field, text)
  }

  tab.click("Start the clock")
  wait(30s)
  tap(tab, 1, :driver)
  tap_reason(tab, 1, "Not in cab")
  wait(1m)
  expect faces(tab, 1) == ["0:00:30", "0:00:00", "0:01:00"]
  expect free_time(tab, 1) == "0:00:30 free, paused"
  tap(tab, 1, :us)
  tap_reason(tab, 1, "No forklift")
  wait(90s)
  expect free_time(tab, 1) == "$1.00 0:01:00 over"
  tab.click("Release door 1")
  expect tab.is_visible("$1.00 waiting fee") and tab.is_visible("At the door: 3m")
  expect tab.texts(css(".working-out div")).last() == "Fee for 1 whole minute $1.00"
}

test "every screen fits a small phone, even with a long name and a day on the clocks" {
  set_time_limit(120s)
  open_tab("/").close()
  wait(26h + 47s)
  tab = open_tab("/")
  tab.resize(320, 640)
  tab.click("Check in")
  tab.type("Carrier", "Transcontinentalrefrigeratedhaulage")
  expect not tab.overflows_horizontally(css("dialog"))
  tab.click("Start the clock")
  expect not tab.overflows_horizontally(css("html, .strip, .face, .reason"))
  for door in [3, 2] {
    tab.click("Release door {door}")
    expect not tab.overflows_horizontally(css("dialog"))
    tab.click("Give a span")
    tab.click(css(".sides button", text: "On driver"))
    tab.type("Note", "Transcontinentalrefrigeratedhaulagegatelog")
    expect not tab.overflows_horizontally(css("dialog, .stretches button"))
    tab.click("Save")
    expect not tab.overflows_horizontally(css("dialog"))
    tab.click("Close")
  }

  for (name, heading) in [("Shift", "This shift"), ("Log", "Released trucks")] {
    tab.click(name)
    expect tab.is_visible(heading) and not tab.overflows_horizontally(css("html"))
  }
}

test "no strip moves under the thumb" {
  tab = open_tab("/")
  tab.resize(390, 844)
  before = tab.bounding_boxes(css(".strip"))
  tap(tab, 2, :driver)
  tab.click(at_door(2, ".reason", text: "On break"))
  expect tab.bounding_boxes(css(".strip")) == before
}

test "a double tap checks in one truck, or releases one" {
  set_time_limit(120s)
  tab = open_tab("/")
  tab.resize(390, 844)
  tab.click("Check in")
  tab.type("Carrier", "A")
  tab.double_click("Start the clock")
  tab.double_click("Release door 2")
  expect tab.texts(css(".door")) == ["1", "3", "4", "7"] and tab.count(css(".slip")) == 1
}

test "another screen opens at its top" {
  tab = open_tab("/")
  tab.resize(390, 500)
  tap(tab, 7, :us)
  tab.click("Shift")
  expect tab.bounding_box(css("h2")).y > tab.bounding_box(css(".tug")).y
}

test "the offer to redo is gone before a driver sees the timeline" {
  tab = open_tab("/")
  tab.click("Undo at door 2")
  expect tab.is_visible("Redo")
  tab.click("Release door 2")
  expect not tab.is_visible("Redo")
}

test "after one visit, the page opens and saves without a network" {
  tab = open_tab("/")
  tab.set_network(:offline)
  tab.reload()
  tap(tab, 1, :us)
  wait(2s)
  tab.reload()
  expect faces(tab, 1) == ["0:47:00", "0:07:02", "0:04:00"]
}

test "random use never panics" {
  set_time_limit(180s)
  open_tab("/").run_random_steps(60)
}

test "the bottom bar can be used while the notice after an undo shows" {
  set_time_limit(120s)
  tab = open_tab("/")
  (width, height) = each((390, 844), (320, 568))
  tab.resize(width, height)
  tab.click("Undo at door 2")
  expect not tab.bounding_box(css(".toast")).overlaps(tab.bounding_box("Check in"))
  for (button, shown) in [
    ("Shift", "This shift"),
    ("Log", "Released trucks"),
    ("Doors", "Clear samples"),
    ("Check in", "Start the clock"),
  ] {
    tab.click(button)
    expect tab.is_visible(shown) and tab.is_visible("Redo")
  }

  tab.click("Close")
  tab.click("Redo")
  expect faces(tab, 2) == ["0:49:00", "0:26:00", "0:09:00"]
}

// Besides the page's toasts, there are Stet's own notices, such as the one for a failed save.
fn expect_clear_of_the_bar(tab: BrowserTab, count: Int) {
  notices = tab.bounding_boxes(css(".toast, #notices")).filter(box => box.height > 0.0)
  bar = tab.bounding_box(css(".page > footer"))
  expect notices.size == count
  for index, notice in notices {
    expect 0.0 <= notice.y and notice.y + notice.height <= bar.y
    expect not notices[..index].any(other => other.overlaps(notice))
  }
}

test "no notice covers the bottom bar, its warnings or another notice, or moves a strip" {
  set_time_limit(120s)
  tab = open_tab("/")
  (width, height) = each((390, 844), (320, 568), (1280, 800))
  tab.resize(width, height)
  strips = tab.bounding_boxes(css(".strip"))
  tab.click("Undo at door 1")
  expect_clear_of_the_bar(tab, 1)
  tab.click(at_door(1, ".name"))
  for button in ["Copy", "Close"] { tab.click(button) }
  expect_clear_of_the_bar(tab, 2)

  // The bar grows under a notice that's already showing.
  wait(6s)
  tab.store_file("trucks/damaged", "nonsense".bytes)
  expect_clear_of_the_bar(tab, 1)
  tab.set_storage_full(true)
  tap(tab, 1, :us)
  wait(2s)
  expect tab.count(css("footer [role=alert]")) == 2
  expect_clear_of_the_bar(tab, 2)
  expect tab.bounding_boxes(css(".strip")) == strips
}

test "every door's Redo is on the screen at once, clear of the bottom bar and of the others" {
  set_time_limit(120s)
  tab = open_tab("/")
  (width, height) = each((390, 844), (320, 568), (1280, 800))
  tab.resize(width, height)

  // The notices come to cover the strips, so these are pressed from the keyboard.
  for door in [1, 2, 4, 7] { tab.press_in("Undo at door {door}", "enter") }
  wait(1s)
  expect_clear_of_the_bar(tab, 4)
}

test "more notices than fit on a small phone scroll, and still keep clear of the bottom bar" {
  set_time_limit(120s)
  tab = open_tab("/")
  tab.resize(320, 568)
  tab.click("Clear samples")
  for door in 1..=9 {
    var truck = acme(door: door)
    truck.stay.tap(:us, nine_o_clock)
    store_truck(tab, truck)
  }

  for door in 1..=9 { tab.press_in("Undo at door {door}", "enter") }
  wait(1s)
  (notices, bar) = (tab.bounding_box(css(".toasts")), tab.bounding_box(css(".page > footer")))
  expect 0.0 <= notices.y and notices.y + notices.height <= bar.y
  tab.click("Shift")
  tab.scroll_by(css(".toast", showing: "Door 9"), 0.0, 500.0)
  oldest = tab.bounding_box(css(".toast", showing: "Door 1"))
  expect tab.is_visible("This shift") and oldest.y + oldest.height <= bar.y
}

test "at the end of the page, a notice is clear of both the last strip and the bar" {
  tab = open_tab("/")
  tab.resize(320, 568)
  tab.scroll_by(css(".scores"), 0.0, 2000.0)
  strips = tab.bounding_boxes(css(".strip"))
  tab.click("Undo at door 7")
  expect_clear_of_the_bar(tab, 1)
  notice = tab.bounding_box(css(".toast"))
  expect tab.bounding_boxes(css(".strip")) == strips and not strips.any(it => it.overlaps(notice))

  // It stays where it is as the page scrolls, and on a shorter screen.
  tab.scroll_by(css(".scores"), 0.0, -150.0)
  expect (tab.bounding_box(css(".toast")).y - notice.y).abs() < 1.0
  tab.click("Log")
  expect (tab.bounding_box(css(".toast")).y - notice.y).abs() < 1.0
}

test "a notice covers none of the controls for checking in" {
  set_time_limit(120s)
  tab = open_tab("/")
  (width, height) = each((390, 844), (320, 568))
  tab.resize(width, height)
  for button in ["Undo at door 2", "Check in"] { tab.click(button) }
  wait(1s)
  notice = tab.bounding_box(css(".toast"))
  controls = tab.bounding_boxes(css(".frame :is(header, form) :is(button, input)"))
  expect controls.size >= 11 and not controls.any(control => control.overlaps(notice))
  expect notice.x >= 0.0 and notice.y >= 0.0
}
