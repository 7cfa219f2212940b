import csv
import test_tabs { css, open_tab, wait }

with test_tabs

test "the log lists the released trucks, with the latest arrival first" {
  tab = open_tab("/")
  tab.click("Log")
  expect tab.texts(css("tbody tr")) == [
    "Northline Freight NL-3018 Mar 1, 2027, 5:12 AM 2 11m 24m $0.00",
    "Redwing Transport RW-9302 Mar 1, 2027, 5:10 AM 3 33m 31m $28.75",
  ]
}

test "weeks later, a search finds a truck with its timeline unchanged" {
  tab = open_tab("/")
  tab.click("Release door 2")
  shown_to_driver = tab.texts(css(".slip :is(p, li, dd)"))
  tab.close()
  wait(24h * 21)
  later = open_tab("/")
  later.click("Log")
  later.type("Search by carrier, trailer or date", "kc-208 mar")
  later.click(css(".row-link"))
  expect later.texts(css(".slip :is(p, li, dd)")) == shown_to_driver
}

test "an empty log says what it's for" {
  tab = open_tab("/")
  tab.click("Clear samples")
  tab.click("Log")
  expect tab.is_visible("Each truck that you release is kept here, with its timeline.")
}

test "the download has each released truck's figures and timeline" {
  tab = open_tab("/")
  tab.click("Log")
  tab.click("Download CSV")
  [file] = tab.downloads() else panic("one file is downloaded")
  [headings, redwing, _] = csv.rows(file.text(), ',') else panic("two trucks have gone")
  expect headings[4..9].join("|") == "Working|On us|On driver|Over free time|Fee"
  expect redwing[..9].join("|")
    == "Redwing Transport|RW-9302|3|Mar 1, 2027|2:05:00|0:33:00|0:31:00|0:23:00|28.75"
  expect redwing[9].contains("Waiting on driver (On break), 31m")
}
