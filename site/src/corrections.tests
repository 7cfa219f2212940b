import test_tabs { css, open_tab, wait }
import ./helpers { at_door, edit_field, faces, listed, open_with_acme, reopen_after, tap }

with test_tabs

test "an Edit of the terms is one entry, dated if it's on another day, and a trailer's is none" {
  set_time_limit(120s)
  open_with_acme().close()
  wait(1h)
  first = open_tab("/")
  first.click("Release door 9")
  expect not first.is_visible("Corrections")
  first.close()
  wait(47h)
  tab = open_tab("/")
  for button in ["Log", css(".row-link"), "Edit"] { tab.click(button) }
  tab.type("Free minutes", "45")
  tab.type("Then $ an hour", "80")
  tab.click("Save")
  entry = "Terms changed: 30 to 45 free minutes, $60.00 to $80.00 an hour. Fee $30.00 to $20.00."
  expect tab.is_visible("Corrections") and listed(tab) == ["Mar 3, 9:00 AM {entry}"]

  tab.click("Edit")
  tab.type("Trailer or load", "A-1")
  for button in ["Save", "Copy"] { tab.click(button) }
  expect listed(tab) == ["Mar 3, 9:00 AM {entry}"]
  expect tab.copied() is some(text)
    and text.ends_with("minutes: $20.00\n\nCorrections\nMar 3, 9:00 AM  {entry}")
}

test "an Edit's entry keeps its fees as time passes, and neither stops Undo nor goes with it" {
  set_time_limit(120s)
  tab = open_with_acme()
  tap(tab, 9, :us)
  wait(2m)
  edit_field(tab, 9, "Free minutes", "1")
  wait(1m)
  tab.click("Undo at door 9")
  expect faces(tab, 9) == ["0:03:00", "0:00:00", "0:00:00"]
  edit_field(tab, 9, "Appointment", "2027-03-02T08:00")
  tab.click("Redo")
  expect faces(tab, 9) == ["0:00:00", "0:03:00", "0:00:00"]
  tab.reload()
  tab.click(at_door(9, ".name"))
  expect listed(tab) == [
    "9:02 AM Terms changed: 30 to 1 free minutes. Fee $0.00 to $1.00.",
    "9:03 AM Terms changed: appointment 9:00 AM to Mar 2, 8:00 AM. Fee $2.00 to $0.00.",
  ]
}

test "one Edit of the carrier, the door and all the terms saves each, and is one entry" {
  set_time_limit(120s)
  tab = reopen_after(open_with_acme(), 1h)
  for button in [at_door(9, ".name"), "Edit"] { tab.click(button) }
  for (field, text) in [
    ("Carrier", "Acme West"),
    ("Door", "4"),
    ("Appointment", "2027-03-01T09:15"),
    ("Free minutes", "20"),
    ("Then $ an hour", "90"),
  ] {
    tab.type(field, text)
  }

  tab.click("Save")
  expect tab.texts(css("dialog :is(h2, .subtitle)")) == ["Acme West", "Door 4 · Mar 1, 2027"]
  expect listed(tab) == [
    "10:00 AM Terms changed: appointment 9:00 AM to 9:15 AM, 30 to 20 free minutes, "
      + "$60.00 to $90.00 an hour. Fee $30.00 to $37.50.",
  ]
}
