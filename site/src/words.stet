// How times and money are written.
import locale
import ./free_time { Usd }
import ./stay { Second }

// As on a chess clock, such as 1:02:05.
pub fn digits(seconds: Int) -> Text {
  "{seconds / 3600}:{(seconds / 60 % 60).zero_pad(2)}:{(seconds % 60).zero_pad(2)}"
}

pub fn time_of_day(at: Second) -> Text { locale.moment_time(Moment.from_seconds(at)) }

pub fn money(amount: Usd) -> Text { locale.money(amount, "USD") }

expect digits(0) == "0:00:00" and digits(3725) == "1:02:05" and digits(93599) == "25:59:59"
