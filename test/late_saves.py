#!/usr/bin/env -S python3 -B
"""What's kept and dropped when storage has been full for a long while."""
import time
import unittest

from chromium import Browser, Tab
from steps import WARNING, check_in, clock_at, open_with_acme, tap, texts, wait_for_the_late_save


class LateSaves(unittest.TestCase):
    def fill_storage_at(self, hour, minute=0):
        self.browser = Browser(self)
        tab = open_with_acme(self.browser)
        tab.run(f"{clock_at(hour, minute)}; window.isFull = true")
        return tab

    def sleep_until_ten_past_ten(self, first, use_second_window):
        """Space is freed while `first` sleeps, and a second window is used at 10:05."""
        first.wait_for_text(WARNING)

        # A window that's frozen with a transaction open would hold up the other's saves.
        time.sleep(1)
        first.freeze()
        first.run(f"{clock_at(10, 10)}; window.isFull = false")
        second = Tab(self.browser)
        second.visit(clock_at(10, 5))
        use_second_window(second)
        second.wait_until_saved()
        first.wake()
        wait_for_the_late_save(first)

    def test_a_tap_that_the_other_window_undid_does_not_count(self):
        def tap_and_undo(second):
            tap(second, 9, "driver")
            second.wait_until_saved()
            second.click("Undo at door 9")

        first = self.fill_storage_at(10)
        tap(first, 9, "us")
        self.sleep_until_ten_past_ten(first, tap_and_undo)
        self.assertEqual(texts(first, ".toast"), [])
        first.visit(clock_at(10, 10))
        first.wait_for_text("Acme")
        self.assertEqual(texts(first, ".face b"), ["1:00:00", "0:10:00", "0:00:00"])

    def test_a_span_that_is_dropped_takes_its_entry_with_it(self):
        first = self.fill_storage_at(10)
        for label in ["Acme", "Give a span"]:
            first.click(label)
        first.type("From", "2027-03-01T09:30")
        first.run("document.querySelector('.sides .side-driver').click()")
        first.click("Save")
        first.wait_for_text("9:30 AM to 10:00 AM given to Waiting on driver")
        self.assertEqual(texts(first, ".verdict"), ["No waiting fee so far"])

        self.sleep_until_ten_past_ten(first, lambda second: tap(second, 9, "us"))
        [notice] = texts(first, ".toast")
        self.assertRegex(notice, "Acme.* weren't saved")
        self.assertEqual(texts(first, ".face b"), ["1:05:00", "0:05:00", "0:00:00"])
        self.assertEqual(texts(first, ".verdict"), ["$40.00 waiting fee so far"])
        self.assertEqual(texts(first, ".corrections"), [])

    def test_a_whole_visit_that_was_never_saved_is_kept(self):
        tab = self.fill_storage_at(9, 10)
        check_in(tab, "Bolt", 3)
        tab.wait_for_text(WARNING)
        tab.run(clock_at(9, 20))
        tap(tab, 3, "us")
        tab.click("Release door 3", just_after=clock_at(10))
        tab.click("Put back at door 3", just_after=clock_at(10, 2))
        for label in ["Release door 3", "Close"]:
            tab.click(label)

        self.assertIn(WARNING, tab.text())
        tab.run("window.isFull = false")
        wait_for_the_late_save(tab)
        self.assertEqual(texts(tab, ".toast"), [])
        tab.visit(clock_at(10, 2))
        tab.click("Log")
        tab.wait_for_text("Bolt")
        self.assertEqual(
            texts(tab, "tbody tr"), ["Bolt Corrected Mar 1, 2027, 9:10 AM 3 42m 0m $22.00"]
        )


unittest.main()
