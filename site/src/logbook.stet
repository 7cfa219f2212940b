// The trucks that have gone, for the argument that comes weeks later.
import browser
import fields
import text_search
import extra/data_table
import ./dock
import ./free_time { Usd }
import ./sample_mark { SampleMark }
import ./sheets
import ./spreadsheet
import ./stay { Second }
import ./truck { Truck }
import ./words

data Entry {
  id: Text,
  carrier: Text,
  trailer: Text,
  door: Int,
  arrived: Second,
  date: Text,
  us: Int,
  driver: Int,
  fee: Usd,
  is_sample: Bool,
  is_corrected: Bool,
}

Entry is fields.Fields

fn entry_for(truck: Truck) -> Entry? {
  released = try truck.stay.released
  tally = truck.tally(released)
  Entry {
    id: truck.id,
    carrier: truck.carrier,
    trailer: truck.trailer,
    door: truck.door,
    arrived: truck.stay.arrival(),
    date: words.date(truck.stay.arrival()),
    us: tally.us,
    driver: tally.driver,
    fee: truck.fee(released),
    is_sample: truck.is_sample,
    is_corrected: not truck.corrections.is_empty(),
  }
}

// The table finds each typed word anywhere in a row, so "Mar 20" would find "Mar 1, 2027". Where a
// search relies on the date, a number that could be a day has to be found whole.
fn is_on_another_day(entry: Entry, typed: [Text]) -> Bool {
  days = typed
    .map(word => word.replace(",", ""))
    .filter(word => word.size <= 2 and word.parse_digits(10) is not none)
  if days.is_empty() { return false }

  names = "{entry.carrier} {entry.trailer}"
  relies_on_date = typed.any(word => not text_search.contains(names, word))
  relies_on_date and not days.all(day => numbers_in("{names} {entry.date}").has(day))
}

fn numbers_in(text: Str) -> List<Text> {
  var digits = ""
  for byte in text.bytes {
    digits.push(if byte.is_digit() { byte } else { ' ' })
  }

  digits.words().list().map(number => "{number}")
}

fn download() {
  Files.download(File([spreadsheet.of_released(dock.trucks)], "dock-log.csv"))
}

pub view Logbook() {
  var query = data_table.Query {}

  live entries = dock.trucks.filter_map(entry_for)
  live typed = @query.search_words()
  live rows = @entries.filter(entry => not is_on_another_day(entry, @typed))
  live columns = [
    data_table.column("carrier", "Carrier", also_shows: ["trailer", "date"]),
    data_table.column("arrived", "Arrived", searchable: false),
    data_table.column("door", "Door", cell_class: "wide-only", searchable: false),
    data_table.column("us", "On us", searchable: false),
    data_table.column("driver", "On driver", searchable: false),
    data_table.column("fee", "Fee", cell_class: "card-top", searchable: false),
  ]
  live table = data_table.table(
    @rows,
    entry => entry.id,
    @columns,
    query: @query,
    default_sort: "-arrived",
    on.query: @query = value,
  )

  <div class="logbook">
    <header>
      <h2>"Released trucks"</h2>
      <button disabled={spreadsheet.listed(dock.trucks).is_empty()} on.click={download()}>
        "Download CSV"
      </button>
    </header>
    <data_table.Search table={@table} label="Search by carrier, trailer or date"/>
    <data_table.Table
      table={@table}
      label="Released trucks"
      empty="Each truck that you release is kept here, with its timeline."
    >
      view cell(entry, field) { <Cell entry={entry} field={field}/> }
    </data_table.Table>
    <data_table.Footer table={@table}/>
  </div>
}

view Cell(entry: Entry, field: Str) {
  match field {
    "carrier" => <button class="plain row-link" on.click={sheets.open(:timeline(entry.id))}>
      <b>{entry.carrier}</b>
      <small>" {entry.trailer}"</small>
      if entry.is_sample { " " <SampleMark/> }
      if entry.is_corrected { " " <span class="badge warning">"Corrected"</span> }
    </button>
    "arrived" => <span>"{entry.date}, " <time>{words.time_of_day(entry.arrived)}</time></span>
    "door" => "{entry.door}"
    "us" => <span class="wait side-us">{words.length(entry.us)}</span>
    "driver" => <span class="wait side-driver">{words.length(entry.driver)}</span>
    else => <span class="fee" class.owed={entry.fee > 0}>{words.money(entry.fee)}</span>
  }
}
