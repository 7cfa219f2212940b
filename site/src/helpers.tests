// Steps and questions that the page tests share. A test's clock starts at 09:00 on 2027-03-01.
import test_tabs { BrowserTab, css }
import ./sides { Side }

pub fn at_door(door: Int, selector: Str, text: Str? = none) -> Text {
  css("[aria-label='Door {door}'] {selector}", text: text)
}

pub fn tap(tab: BrowserTab, door: Int, side: Side) {
  tab.click(at_door(door, ".face.side-{side.name}"))
}

// The times that are shown for working, on us and on the driver.
pub fn faces(tab: BrowserTab, door: Int) -> List<Text> { tab.texts(at_door(door, ".face b")) }

pub fn free_time(tab: BrowserTab, door: Int) -> Text {
  tab.texts(at_door(door, ".free > *")).join(" ")
}

pub fn score(tab: BrowserTab) -> Text { tab.texts(css(".score")).join(", ") }
