// The trucks that have gone, for the argument that comes weeks later.
import browser
import fields
import text_search
import extra/data_table
import ./dock
import ./free_time { Usd }
import ./sample_mark { SampleMark }
import ./sheets
import ./spreadsheet
import ./stay { Second }
import ./truck { Truck }
import ./words

data Row {
  id: Text,
  carrier: Text,
  trailer: Text,
  door: Int,
  arrived: Second,
  date: Text,
  us: Int,
  driver: Int,
  fee: Usd,
  is_sample: Bool,
  has_entries: Bool,
}

Row is fields.Fields

fn row_for(truck: Truck) -> Row? {
  released = try truck.stay.released
  tally = truck.tally(released)
  Row {
    id: truck.id,
    carrier: truck.carrier,
    trailer: truck.trailer,
    door: truck.door,
    arrived: truck.stay.arrival(),
    date: words.date(truck.stay.arrival()),
    us: tally.us,
    driver: tally.driver,
    fee: truck.fee(released),
    is_sample: truck.is_sample,
    has_entries: not truck.corrections.is_empty(),
  }
}

// The table finds each typed word anywhere in a row, so "Mar 20" would find "Mar 1, 2027". Where a
// search relies on the date, a number that could be a day has to be found whole.
fn is_on_another_day(row: Row, typed: [Text]) -> Bool {
  days = typed
    .map(word => word.replace(",", ""))
    .filter(word => word.size <= 2 and word.parse_digits(10) is not none)
  if days.is_empty() { return false }

  names = "{row.carrier} {row.trailer}"
  relies_on_date = typed.any(word => not text_search.contains(names, word))
  relies_on_date and not days.all(day => numbers_in("{names} {row.date}").has(day))
}

fn numbers_in(text: Str) -> List<Text> {
  var digits = ""
  for byte in text.bytes {
    digits.push(if byte.is_digit() { byte } else { ' ' })
  }

  digits.words().list().map(number => "{number}")
}

fn download() {
  Files.download(File([spreadsheet.of_released(dock.trucks)], "dock-log.csv"))
}

pub view Logbook() {
  var query = data_table.Query {}

  live all_rows = dock.trucks.filter_map(row_for)
  live typed = @query.search_words()
  live rows = @all_rows.filter(row => not is_on_another_day(row, @typed))
  live columns = [
    data_table.column("carrier", "Carrier", also_shows: ["trailer", "date"]),
    data_table.column("arrived", "Arrived", searchable: false),
    data_table.column("door", "Door", cell_class: "wide-only", searchable: false),
    data_table.column("us", "On us", searchable: false),
    data_table.column("driver", "On driver", searchable: false),
    data_table.column("fee", "Fee", cell_class: "card-top", searchable: false),
  ]
  live table = data_table.table(
    @rows,
    row => row.id,
    @columns,
    query: @query,
    default_sort: "-arrived",
    on.query: @query = value,
  )

  <div class="logbook">
    <header>
      <h2>"Released trucks"</h2>
      <button disabled={spreadsheet.listed(dock.trucks).is_empty()} on.click={download()}>
        "Download CSV"
      </button>
    </header>
    <data_table.Search table={@table} label="Search by carrier, trailer or date"/>
    <data_table.Table
      table={@table}
      label="Released trucks"
      empty="Each truck that you release is kept here, with its timeline."
    >
      view cell(row, field) { <Cell row={row} field={field}/> }
    </data_table.Table>
    <data_table.Footer table={@table}/>
  </div>
}

view Cell(row: Row, field: Str) {
  match field {
    "carrier" => <button class="plain row-link" on.click={sheets.open_truck(row.id, :timeline)}>
      <b>{row.carrier}</b>
      <small>" {row.trailer}"</small>
      if row.is_sample { " " <SampleMark/> }
      if row.has_entries { " " <span class="badge warning">"Corrected"</span> }
    </button>
    "arrived" => <span>"{row.date}, " <time>{words.time_of_day(row.arrived)}</time></span>
    "door" => "{row.door}"
    "us" => <span class="wait side-us">{words.length(row.us)}</span>
    "driver" => <span class="wait side-driver">{words.length(row.driver)}</span>
    else => <span class="fee" class.owed={row.fee > 0}>{words.money(row.fee)}</span>
  }
}
