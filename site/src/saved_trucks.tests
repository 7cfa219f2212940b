// Reading what's on disk: damaged records, and trucks that earlier versions of the page saved.
import test_tabs { css, open_tab }
import ./helpers { at_door, faces, listed, lit_reason, tap_reason }

with test_tabs

test "a damaged record is reported, and the other doors carry on" {
  tab = open_tab("/")
  tab.store_file("trucks/sample-KC-208", "nonsense".bytes)
  tab.reload()
  expect tab.is_visible("1 saved truck couldn't be read.")
  expect tab.texts(css(".door")) == ["1", "4", "7"]
}

test "every screen owns up to a damaged record, and none takes the dock for empty" {
  tab = open_tab("/")
  tab.click("Clear samples")
  tab.store_file("trucks/acme", each("", "nonsense", `{"id":"acme"}`).bytes)
  tab.store(:unsent, "desk", none)
  tab.reload()
  tab.click(each("Doors", "Shift", "Log"))
  expect tab.is_visible("1 saved truck couldn't be read.")
  expect not tab.is_visible("Every door is free") and not tab.has_text(css("body"), "sample")
}

test "a truck that was saved with no replaced reasons opens, and its old taps are undone whole" {
  tab = open_tab("/")
  saved = `{"id":"old","door":9,"carrier":"Acme","trailer":"","is_sample":false,`
    + `"terms":{"appointment":1803889800,"free_minutes":120,"hourly_fee":75.00},"stay":{"taps":[`
    + `{"at":1803889800,"side":"working","reason":"loading","reason_given_at":1803889805},`
    + `{"at":1803890400,"side":"us","reason":"no_crew","reason_given_at":1803890405}]}}`
  tab.store_file("trucks/old", saved.bytes)
  tab.reload()
  tap_reason(tab, 9, "No crew")
  tab.click("Undo at door 9")
  expect lit_reason(tab, 9) == "No crew" and faces(tab, 9) == ["0:10:00", "0:20:00", "0:00:00"]
  tab.click("Undo at door 9")
  expect lit_reason(tab, 9) == "Loading" and faces(tab, 9) == ["0:30:00", "0:00:00", "0:00:00"]
  expect tab.is_disabled("Undo at door 9")
}

test "a truck that was saved before there were corrections opens unchanged, with none" {
  tab = open_tab("/")
  saved = `{"id":"old","door":9,"carrier":"Acme","trailer":"","is_sample":false,`
    + `"terms":{"appointment":1803888000,"free_minutes":30,"hourly_fee":60.00},`
    + `"stay":{"taps":[{"at":1803888000,"side":"working","reason_given_at":0,"replaced":[]},`
    + `{"at":1803890400,"side":"us","reason_given_at":0,"replaced":[]}]}}`
  tab.store_file("trucks/old", saved.bytes)
  expect faces(tab, 9) == ["0:40:00", "0:20:00", "0:00:00"] and tab.is_enabled("Undo at door 9")
  tab.click(at_door(9, ".name"))
  expect tab.is_visible("$30.00 waiting fee so far") and not tab.is_visible("Corrections")
}

test "a move that was listed before they said what they cut off keeps its words" {
  tab = open_tab("/")
  saved = `{"id":"old","door":9,"carrier":"Acme","trailer":"","is_sample":false,`
    + `"terms":{"appointment":1803888000,"free_minutes":30,"hourly_fee":60.00},"stay":{"taps":[`
    + `{"at":1803888600,"side":"working","reason_given_at":0,"replaced":[],"is_settled":true}]},`
    + `"corrections":[{"made_at":1803891000,"change":{"arrival":[1803888000,1803888600]},`
    + `"fee_before":20.00,"fee_after":10.00,"note":""}]}`
  tab.store_file("trucks/old", saved.bytes)
  tab.click(at_door(9, ".name"))
  expect listed(tab) == ["8:50 AM Arrival moved from 8:00 AM to 8:10 AM. Fee $20.00 to $10.00."]
}
