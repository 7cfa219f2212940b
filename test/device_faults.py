#!/usr/bin/env -S python3 -B
"""What the page does when the browser or the phone lets it down."""
import unittest

from chromium import Tab

REFUSE_READS = """IDBDatabase.prototype.transaction = () => {
    throw new DOMException("The connection was lost.", "UnknownError")
}"""


class DeviceFaults(unittest.TestCase):
    def test_a_refused_read_is_not_taken_for_an_empty_dock(self):
        tab = Tab(self)
        tab.visit()
        tab.wait_for_text("Kestrel")
        tab.wait_until_saved()
        tab.visit(REFUSE_READS)
        tab.wait_for_text("couldn't be read")
        self.assertNotIn("Every door is free", tab.text())
        tab.visit()
        tab.wait_for_text("Kestrel")
        self.assertNotIn("couldn't be read", tab.text())

    def test_every_screen_owns_up_to_a_refused_read_and_no_sample_is_added(self):
        tab = Tab(self)
        tab.visit(REFUSE_READS)
        for screen, words in [("Shift", "This shift"), ("Log", "Released"), ("Doors", "backs up")]:
            tab.click(screen)
            tab.wait_for_text(words)
            tab.wait_for_text("couldn't be read")
            self.assertNotIn("sample", tab.text())


unittest.main()
