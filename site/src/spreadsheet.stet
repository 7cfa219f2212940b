// The log as a CSV file, which keeps the record somewhere safer than one phone.
import csv
import ./report
import ./truck { Truck }
import ./words

const headings: List<Text> = [
  "Carrier", "Trailer", "Door", "Date", "Working", "On us", "On driver", "Over free time", "Fee",
  "Timeline",
]

pub fn of_released(trucks: [Truck]) -> Text {
  var file = csv.Writer.for_people(',', columns: [:words, :words])
  file.write_row(headings)
  for truck in trucks.sorted_by(it => it.stay.arrival()) {
    released = truck.stay.released else continue
    tally = truck.tally(released)
    file.write_row([
      truck.carrier,
      truck.trailer,
      "{truck.door}",
      words.date(truck.stay.arrival()),
      words.digits(tally.working),
      words.digits(tally.us),
      words.digits(tally.driver),
      words.digits(truck.account(released).over),
      "{truck.fee(released)}",
      report.as_text(truck, released),
    ])
  }

  // Excel misreads letters outside ASCII unless the file begins with this mark.
  "\u{feff}{file.take_text()}"
}
