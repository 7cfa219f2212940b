import messages
import ./free_time { Usd }
import ./helpers { acme_at, nine_o_clock }

type Seconds = Int where 0 <= it <= 3600
type Allowance = Int where 0 <= it <= 30
type Cents = Int where 0 <= it <= 99_999

test "a driver who does the sum that he's shown gets the fee that he's charged" (
  seconds: Seconds,
  free_minutes: Allowance,
  cents_an_hour: Cents,
) {
  var acme = acme_at(9)
  acme.terms.free_minutes = free_minutes
  acme.terms.hourly_fee = Usd.units(cents_an_hour)
  with Intl = messages.English {} {
    text = as_text(acme, nine_o_clock + seconds)
    if seconds <= free_minutes * 60 {
      expect text.contains("No waiting fee") and not text.contains("Fee for")
      return
    }

    [.., over, last] = text.lines() else panic("the text ends with its sum")
    ["Over,", "at", rate, ..] = over.words().list() else panic("the sum has no rate before its end")
    ["Fee", "for", count, "whole", _, fee] = last.words().list() else panic("the sum has no fee")
    minutes = count.to_int() else panic("the minutes aren't a number")
    expect 0 <= seconds - (free_minutes + minutes) * 60 < 60
    expect cents(fee) == minutes * cents(rate) / 60
    expect text.contains(if cents(fee) == 0 { "No waiting fee" } else { "\n{fee} waiting fee" })
  }
}

fn cents(money: Str) -> Int {
  money.replace("$", "").replace(".", "").to_int() else panic("that isn't money")
}
