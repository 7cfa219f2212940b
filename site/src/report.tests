import messages
import ./free_time { Usd }
import ./helpers { acme, nine_o_clock }

type Seconds = Int where 0 <= it <= 3600
type Allowance = Int where 0 <= it <= 30
type Cents = Int where 0 <= it <= 99_999

test "a driver who does the sum that he's shown gets the fee that he's charged" (
  seconds: Seconds,
  free_minutes: Allowance,
  cents_an_hour: Cents,
) {
  var truck = acme(free_minutes: free_minutes)
  truck.terms.hourly_fee = Usd.units(cents_an_hour)
  with Intl = messages.English {} {
    text = as_text(truck, nine_o_clock + seconds)
    if seconds <= free_minutes * 60 {
      expect text.contains("No waiting fee") and not text.contains("Fee for")
      return
    }

    [.., over, last] = text.lines() else panic("the text ends with its sum")
    ["Over,", "at", rate, ..] = over.words().list() else panic("the sum has no rate before its end")
    ["Fee", "for", count, "whole", _, fee] = last.words().list() else panic("the sum has no fee")
    minutes = count.to_int() else panic("the minutes aren't a number")
    expect 0 <= seconds - (free_minutes + minutes) * 60 < 60
    expect cents(fee) == minutes * cents(rate) / 60
    expect text.contains(if cents(fee) == 0 { "No waiting fee" } else { "\n{fee} waiting fee" })
  }
}

fn cents(money: Str) -> Int {
  money.replace("$", "").replace(".", "").to_int() else panic("that isn't money")
}

test "a driver's totals add up to his time at the door, and no others that do are closer" (
  working: Seconds,
  us: Seconds,
  driver: Seconds,
) {
  var truck = acme(free_minutes: 1)
  truck.stay.tap(:us, nine_o_clock + working)
  truck.stay.tap(:driver, nine_o_clock + working + us)
  stay = working + us + driver
  with Intl = messages.English {} {
    text = as_text(truck, nine_o_clock + stay)
    at_door = minutes_shown(text, "At the door")
    expect at_door == stay / 60 + (if stay % 60 >= 30 { 1 } else { 0 })

    shown = Side.all.map(side => minutes_shown(text, side.label))
    expect shown.sum() == at_door
    errors = distances(shown, [working, us, driver])
    expect errors.all(error => error < 60)

    for first in 0..=61 {
      for second in 0..=61 {
        other = [first, second, at_door - first - second]
        expect errors.sum() <= distances(other, [working, us, driver]).sum()
      }
    }
  }
}

fn distances(minutes: [Int], seconds: [Int]) -> List<Int> {
  List.filled_by(3, index => (minutes[index] * 60 - seconds[index]).abs())
}

// Reads a line such as "Working: 1h 5m".
fn minutes_shown(text: Str, label: Str) -> Int {
  [figure] = text.lines().filter_map(line => line.strip_prefix("{label}: "))
    else panic("there's one line for each total")
  figure.words().list().sum(part => {
    count = part[..part.size - 1].to_int() else panic("that isn't a length")
    expect part.ends_with("h") or part.ends_with("m")
    if part.ends_with("h") { count * 60 } else { count }
  })
}
