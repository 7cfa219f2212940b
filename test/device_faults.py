#!/usr/bin/env -S python3 -B
"""What the page does when the browser or the phone lets it down."""
import unittest

from chromium import Browser, Tab

REFUSE_READS = """IDBDatabase.prototype.transaction = () => {
    throw new DOMException("The connection was lost.", "UnknownError")
}"""

# The clock stands at 09:00, and moves only when the phone is said to have slept.
HOLD_CLOCK = "window.phoneTime = new Date(2027, 2, 1, 9).getTime(); Date.now = () => phoneTime"
AN_HOUR_ASLEEP = "phoneTime += 3600_000"

TYPE_HALF_PAST_NINE = """const field = document.querySelector("dialog input")
field.value = "2027-03-01T09:30"
field.dispatchEvent(new Event("input", { bubbles: true }))"""

NOTE_ASKING = "StorageManager.prototype.persist = async () => (window.wasAsked = true)"


class DeviceFaults(unittest.TestCase):
    def test_a_refused_read_is_not_taken_for_an_empty_dock(self):
        tab = Tab(Browser(self))
        tab.visit()
        tab.wait_for_text("Kestrel")
        tab.wait_until_saved()
        tab.visit(REFUSE_READS)
        tab.wait_for_text("couldn't be read")
        self.assertNotIn("Every door is free", tab.text())
        tab.visit()
        tab.wait_for_text("Kestrel")
        self.assertNotIn("couldn't be read", tab.text())

    def test_every_screen_owns_up_to_a_refused_read_and_no_sample_is_added(self):
        tab = Tab(Browser(self))
        tab.visit(REFUSE_READS)
        for screen, words in [("Shift", "This shift"), ("Log", "Released"), ("Doors", "backs up")]:
            tab.click(screen)
            tab.wait_for_text(words)
            tab.wait_for_text("couldn't be read")
            self.assertNotIn("sample", tab.text())

    def test_a_press_just_after_waking_is_dated_by_the_new_time(self):
        tab = Tab(Browser(self))
        tab.visit(HOLD_CLOCK)
        for button in ["Counting", "On driver", "On us", "Undo at door 1"]:
            tab.click(button, just_after=AN_HOUR_ASLEEP)
        tab.wait_for_text("Door 1: 1h back to “On driver”")
        tab.click("Release door 1", just_after=AN_HOUR_ASLEEP)
        tab.wait_for_text("Released")
        self.assertIn("10:00 AM Working Counting 1h 10:15 AM Free time ran out", tab.text())
        self.assertIn("11:00 AM Waiting on driver 3h 2:00 PM Released", tab.text())

    def test_putting_back_too_late_says_so(self):
        tab = Tab(Browser(self))
        tab.visit(HOLD_CLOCK)
        tab.click("Release door 2")
        tab.click("Put back at door 2", just_after=AN_HOUR_ASLEEP)
        tab.wait_for_text("It's too late to put this truck back.")
        self.assertIn("9:00 AM Released", tab.text())

    def test_a_correction_saves_what_was_just_typed_and_is_judged_by_the_new_time(self):
        tab = Tab(Browser(self))
        tab.visit(HOLD_CLOCK)
        for button in ["Release door 2", "Move release"]:
            tab.click(button)
        tab.click("Save", just_after=f"{TYPE_HALF_PAST_NINE}; {AN_HOUR_ASLEEP}")
        tab.wait_for_text("Released")
        self.assertIn("10:00 AM Release moved from 9:00 AM to 9:30 AM.", tab.text())

    def test_a_time_in_the_repeated_hour_is_read_by_the_new_time(self):
        tab = Tab(Browser(self))
        tab.call("Emulation.setTimezoneOverride", timezoneId="America/New_York")
        tab.visit(f"{HOLD_CLOCK}; phoneTime = Date.parse('2027-11-07T01:40-04:00')")
        for button in ["Release door 2", "Move release"]:
            tab.click(button)
        tab.type("Release", "2027-11-07T01:05")
        tab.wait_for_text("Cut off: 1:05 AM")
        tab.click("Save", just_after=AN_HOUR_ASLEEP)
        tab.wait_for_text("At the door: 1h 49m")

    def test_the_browser_is_asked_not_to_evict_a_real_truck(self):
        tab = Tab(Browser(self))
        tab.visit(NOTE_ASKING)
        tab.wait_for_text("Kestrel")
        self.assertIsNone(tab.run("window.wasAsked"))
        check_in(tab, "Acme")
        tab.wait_until("window.wasAsked")


def check_in(tab, carrier):
    tab.click("Check in")
    tab.wait_until("document.activeElement.matches('dialog input')")
    tab.call("Input.insertText", text=carrier)
    tab.click("Start the clock")
    tab.wait_for_text(carrier)


unittest.main()
