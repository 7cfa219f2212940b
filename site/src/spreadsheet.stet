// The log as a CSV file, which keeps the record somewhere safer than one phone.
import csv
import ./report
import ./truck { Truck, real_ones }
import ./words

const headings: List<Text> = [
  "Carrier", "Trailer", "Door", "Date", "Working", "On us", "On driver", "Over free time", "Fee",
  "Timeline", "Corrections",
]

// The trucks that get a row.
pub fn listed(trucks: [Truck]) -> List<Truck> {
  // A carrier is never sent a made-up truck, and no real one that has gone is left out.
  claim every truck in result { not truck.is_sample and truck.stay.released is not none }
  claim every truck in trucks {
    truck.is_sample or truck.stay.released is none or result.has(truck)
  }

  real_ones(trucks).filter(truck => not truck.stay.is_at_door())
}

pub fn of_released(trucks: [Truck]) -> Text {
  var file = csv.Writer.for_people(',', columns: [:words, :words])
  file.write_row(headings)
  for truck in listed(trucks).sorted_by(it => it.stay.arrival()) {
    released = truck.stay.released else panic("only a released truck is listed")
    tally = truck.tally(released)
    file.write_row([
      truck.carrier,
      truck.trailer,
      "{truck.door}",
      words.date(truck.stay.arrival()),
      words.digits(tally.working),
      words.digits(tally.us),
      words.digits(tally.driver),
      words.digits(truck.account(released).over),
      "{truck.fee(released)}",
      report.as_text(truck, released),
      "{truck.corrections.size}",
    ])
  }

  // Excel misreads letters outside ASCII unless the file begins with this mark.
  "\u{feff}{file.take_text()}"
}
