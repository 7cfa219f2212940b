"""Steps and questions that the scripts about failed saves share."""
from chromium import Tab

# Storage is full for as long as `isFull` is set.
FILL_STORAGE = """const put = IDBObjectStore.prototype.put
IDBObjectStore.prototype.put = function (...values) {
    if (window.isFull) throw new DOMException("There's no room.", "QuotaExceededError")
    return put.apply(this, values)
}"""

WARNING = "aren't saved yet"


def clock_at(hour, minute=0):
    return f"Date.now = () => new Date(2027, 2, 1, {hour}, {minute}).getTime()"


def button(door, selector):
    return f"""document.querySelector("[aria-label='Door {door}'] {selector}")"""


def texts(tab, selector):
    found = tab.run(f'[...document.querySelectorAll("{selector}")].map(it => it.innerText)')
    return [" ".join(text.split()) for text in found]


def open_with_acme(browser):
    """It's 09:00, Acme is at door 9, and there's no sample."""
    tab = Tab(browser)
    tab.visit(f"{clock_at(9)}; {FILL_STORAGE}")
    tab.click("Clear samples")
    check_in(tab, "Acme", 9)
    tab.wait_until_saved()
    return tab


def check_in(tab, carrier, door):
    """The truck is due now, and has 30 free minutes and then pays $60 an hour."""
    tab.click("Check in")
    for field in [("Carrier", carrier), ("Door", str(door)), ("Free", "30"), ("Then", "60")]:
        tab.type(*field)
    tab.click("Start the clock")
    tab.wait_until(button(door, ".name"))


def tap(tab, door, side):
    face = button(door, f".face.side-{side}")
    tab.wait_until(face)
    tab.run(f"{face}.click()")


def wait_for_the_late_save(tab):
    tab.wait_until(f'!document.body.innerText.includes("{WARNING}")')
    tab.wait_until_saved()
