#!/usr/bin/env -S python3 -B
"""A window that couldn't save sleeps while another is used, and then wakes."""
import time
import unittest

from chromium import Browser, Tab
from steps import (
    WARNING, button, check_in, clock_at, open_with_acme, tap, texts, wait_for_the_late_save,
)

# The page's reading of a file stalls until `goOn()`, as it would if the phone slept just then.
STALL_READING = """const stalled = new Promise(resolve => window.goOn = resolve)
for (const name of ["text", "arrayBuffer"]) {
    const read = Blob.prototype[name]
    Blob.prototype[name] = async function () {
        const contents = await read.call(this)
        window.isStalled = true
        await stalled
        return contents
    }
}"""


class SleepingWindow(unittest.TestCase):
    def leave_two_taps_unsaved(self, sleeps_while_reading=False):
        """Returns the sleeping window, and a second that's open at Acme's timeline at 10:05."""
        browser = Browser(self)
        first = open_with_acme(browser)
        check_in(first, "Bolt", 3)
        first.wait_until_saved()

        first.run(f"{clock_at(10)}; window.isFull = true")
        tap(first, 9, "us")
        tap(first, 3, "driver")
        first.wait_for_text(WARNING)

        # A window that's frozen with a transaction open would hold up the other's saves.
        time.sleep(1)
        if sleeps_while_reading:
            first.run(STALL_READING)
            first.wait_until("window.isStalled")
            time.sleep(1)
        first.freeze()
        first.run(f"{clock_at(12)}; window.isFull = false")

        second = Tab(browser)
        second.visit(clock_at(10, 5))
        second.click("Acme")
        return first, second

    def wake(self, first, second, taps_bolt):
        second.wait_until_saved()
        second.run(clock_at(12))
        first.wake()
        first.run("window.goOn?.()")
        if taps_bolt:
            tap(first, 3, "us")
        wait_for_the_late_save(first)

    def expect_just_bolt_at_a_door(self, tab):
        tab.wait_for_text("2:00:00")
        self.assertEqual(texts(tab, ".door"), ["3"])
        self.assertEqual(texts(tab, ".face b"), ["1:00:00", "0:00:00", "2:00:00"])

    def expect_a_notice_for_just_acme(self, tab):
        [notice] = texts(tab, ".toast")
        self.assertRegex(notice, "Acme.* weren't saved")
        self.assertNotIn("Bolt", notice)

    def test_a_later_correction_and_release_stand(self):
        for taps_bolt in [False, True]:
            first, second = self.leave_two_taps_unsaved()
            second.click("Move arrival")
            second.type("Arrival", "2027-03-01T08:30")
            second.click("Save")
            second.wait_for_text("Arrival moved")
            for label in ["Close", "Release door 9", "Close"]:
                second.click(label)
            self.wake(first, second, taps_bolt)

            self.expect_acme_in_the_log(first)
            self.expect_a_notice_for_just_acme(first)
            self.expect_acme_in_the_log(second)
            first.visit(clock_at(12))
            self.expect_acme_in_the_log(first)

    def expect_acme_in_the_log(self, tab):
        self.expect_just_bolt_at_a_door(tab)
        tab.click("Log")
        tab.wait_for_text("Corrected")
        tab.click("Acme")
        tab.wait_for_text("$35.00 waiting fee")
        self.assertEqual(texts(tab, ".stretch"), ["8:30 AM Working 1h 35m"])
        self.assertEqual(len(texts(tab, ".corrections li")), 1)

    def test_a_later_deletion_stands(self):
        for taps_bolt, sleeps_while_reading in [(False, False), (True, False), (False, True)]:
            first, second = self.leave_two_taps_unsaved(sleeps_while_reading)
            for label in ["Delete", "Delete it"]:
                second.click(label)
            second.wait_until(f"!{button(9, '.name')}")
            self.wake(first, second, taps_bolt)

            self.expect_just_bolt_at_a_door(first)
            self.expect_a_notice_for_just_acme(first)
            first.visit(clock_at(12))
            self.expect_just_bolt_at_a_door(first)
            first.click("Log")
            first.wait_for_text("Each truck that you release is kept here")

    def test_both_taps_are_saved_if_the_other_window_changes_nothing(self):
        first, second = self.leave_two_taps_unsaved()
        self.wake(first, second, taps_bolt=False)
        self.assertEqual(texts(first, ".toast"), [])
        second.visit(clock_at(12))
        second.wait_for_text("Acme")
        bolt, acme = ["1:00:00", "0:00:00", "2:00:00"], ["1:00:00", "2:00:00", "0:00:00"]
        self.assertEqual(texts(second, ".face b"), bolt + acme)


unittest.main()
