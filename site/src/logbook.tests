import csv
import test_tabs { BrowserTab, css, open_blank_tab, open_tab, wait }
import ./helpers { acme, download_rows, nine_o_clock, start_shift, store_truck }
import ./samples
import ./stay { Stay }
import ./truck { Truck }

with test_tabs

// The download holds no sample, so its tests save the same trucks as real ones.
fn open_with_real_trucks() -> BrowserTab {
  tab = open_tab("/")
  for sample in samples.trucks(nine_o_clock) {
    store_truck(tab, Truck { ..sample, is_sample: false })
  }

  tab
}

test "the log lists the released trucks, with the latest arrival first" {
  tab = open_tab("/")
  tab.click("Log")
  expect tab.texts(css("tbody tr")) == [
    "Northline Freight NL-3018 Sample Mar 1, 2027, 5:12 AM 2 11m 24m $0.00",
    "Redwing Transport RW-9302 Sample Mar 1, 2027, 5:10 AM 3 33m 31m $28.75",
  ]
}

test "weeks later, a search finds a truck with its timeline unchanged" {
  tab = open_tab("/")
  tab.click("Release door 2")
  shown_to_driver = tab.texts(css(".slip :is(p, li, dd)"))
  tab.close()
  wait(24h * 21)
  later = open_tab("/")
  later.click("Log")
  later.type("Search by carrier, trailer or date", "kc-208 mar")
  later.click(css(".row-link"))
  expect later.texts(css(".slip :is(p, li, dd)")) == shown_to_driver
}

test "an empty log says what it's for" {
  tab = open_tab("/")
  tab.click("Clear samples")
  tab.click("Log")
  expect tab.is_visible("Each truck that you release is kept here, with its timeline.")
}

test "the download has each released truck's figures and timeline" {
  tab = open_with_real_trucks()
  tab.click("Log")
  tab.click("Download CSV")
  [file] = tab.downloads() else panic("one file is downloaded")
  [headings, redwing, _] = csv.rows(file.text(), ',') else panic("two trucks have gone")
  expect headings[4..9].join("|") == "Working|On us|On driver|Over free time|Fee"
  expect redwing[..9].join("|")
    == "Redwing Transport|RW-9302|3|Mar 1, 2027|2:05:00|0:33:00|0:31:00|0:23:00|28.75"
  expect redwing[9].contains("Waiting on driver (On break), 31m")
}

test "the log and its download keep the trucks of earlier shifts" {
  tab = open_with_real_trucks()
  start_shift(tab)
  wait(1m)
  tab.click("Doors")
  tab.click("Release door 2")
  tab.click("Close")
  tab.click("Log")
  expect tab.texts(css(".row-link small")) == ["KC-208", "NL-3018", "RW-9302"]

  // A truck that was there for both shifts is logged whole.
  expect tab.texts(css("tbody tr"))[0]
    == "Kestrel Cold Chain KC-208 Mar 1, 2027, 7:36 AM 2 27m 9m $20.00"
  expect download_rows(tab).map(row => row[1..9].join("|")) == [
    "RW-9302|3|Mar 1, 2027|2:05:00|0:33:00|0:31:00|0:23:00|28.75",
    "NL-3018|2|Mar 1, 2027|1:32:00|0:11:00|0:24:00|0:00:00|0.00",
    "KC-208|2|Mar 1, 2027|0:49:00|0:27:00|0:09:00|0:16:00|20.00",
  ]
  tab.click(css(".row-link", showing: "RW-9302"))
  expect tab.is_visible("$28.75 waiting fee")
}

test "a name can't break the download's columns, or run as a formula" {
  tab = open_tab("/")
  tab.click("Clear samples")
  store_truck(tab, Truck { ..acme(door: 3), carrier: `=Müller, "Söhne"`, trailer: "0042" })
  tab.click("Release door 3")
  tab.click("Close")
  tab.click("Log")
  [row] = download_rows(tab) else panic("one truck has gone")
  expect row[..3].join("|") == `'=Müller, "Söhne"|'0042|3`
  expect row.size == 11 and row[9].starts_with("'=Müller")
  expect tab.downloads()[0].body.starts_with("\u{feff}")
}

test "the log says when a truck is missing from it" {
  tab = open_with_real_trucks()
  tab.click("Log")
  tab.store_file("trucks/sample-RW-9302", "nonsense".bytes)
  expect download_rows(tab).size == 1 and tab.has_text(css("body"), "couldn't be read")
}

test "a search for March 20 doesn't find March 1" {
  tab = open_tab("/")
  tab.click("Log")
  tab.type("Search by carrier, trailer or date", "Mar 20")
  expect tab.count(css(".row-link")) == 0
}

fn search(tab: BrowserTab, typed: Str) -> List<Text> {
  tab.type("Search by carrier, trailer or date", typed)
  tab.texts(css("td.wide-only"))
}

test "each day of a month finds just its own truck, and part of a trailer finds them all" {
  set_time_limit(120s)
  tab = open_blank_tab()
  (language, comma) = each(("en-US", ","), ("en-GB", ""))
  tab.set_language(language)
  tab.visit("/")
  tab.click("Clear samples")

  // A truck's door is its day, and its trailer has every digit.
  for day in 1..=31 {
    var stay = Stay(:working, nine_o_clock + (day - 1) * 86_400)
    stay.release(stay.arrival() + 60)
    store_truck(tab, Truck { ..acme(door: day), trailer: "T-1234567890", stay })
  }

  tab.click("Log")
  for day in 1..=31 {
    for typed in ["Mar {day}", "{day} mar 2027", "Mar {day}{comma} 2027", "acme 456 mar {day}"] {
      expect search(tab, typed) == ["{day}"]
    }
  }

  for typed in ["45", "acme 45", "t-12 mar", "mar 2027"] {
    expect search(tab, typed).size == 25 and tab.has_text(css("main"), "of 31")
  }
}

test "the log marks just the trucks that have entries, and the download lists and counts those" {
  set_time_limit(120s)
  tab = open_with_real_trucks()
  for button in ["Log", css(".row-link", showing: "NL-3018")] { tab.click(button) }
  for minutes in ["100", "99"] {
    tab.click("Edit")
    tab.type("Free minutes", minutes)
    tab.click("Save")
  }

  tab.click("Close")
  expect tab.texts(css(".row-link"))
    == ["Northline Freight NL-3018 Corrected", "Redwing Transport RW-9302"]
  tab.click("Download CSV")
  [headings, redwing, northline] = csv.rows(tab.downloads()[0].text(), ',') else panic("no rows")
  expect [headings[10], redwing[10], northline[10]].join("|") == "Corrections|0|2"
  expect not redwing[9].contains("Corrections")
  expect northline[9].ends_with("""
    Corrections
    9:00 AM  Terms changed: 120 to 100 free minutes. Fee $0.00 to $3.75.
    9:00 AM  Terms changed: 100 to 99 free minutes. Fee $3.75 to $5.00.
    """)
}
