// How times and money are written.
import locale
import ./free_time { Usd }
import ./stay { Second }

// As on a chess clock, such as 1:02:05.
pub fn digits(seconds: Int) -> Text {
  "{seconds / 3600}:{(seconds / 60 % 60).zero_pad(2)}:{(seconds % 60).zero_pad(2)}"
}

// Such as 1h 2m 5s. It rounds nothing, so figures that add up still do once they're written.
pub fn length(seconds: Int) -> Text {
  if seconds == 0 { return "0m" }
  parts = [(seconds / 3600, "h"), (seconds / 60 % 60, "m"), (seconds % 60, "s")]
  parts.filter(((count, _)) => count > 0).map(((count, unit)) => "{count}{unit}").join(" ")
}

pub fn time_of_day(at: Second) -> Text { locale.moment_time(Moment.from_seconds(at)) }

pub fn date(at: Second) -> Text { locale.moment_date(Moment.from_seconds(at)) }

// Names the day and the year too, unless they're those of `nearby`.
pub fn time_near(at: Second, nearby: Second) -> Text { dated(time_of_day(at), at, nearby) }

// The same, with the seconds if there are any.
pub fn exact_time_near(at: Second, nearby: Second) -> Text {
  if at % 60 == 0 { return time_near(at, nearby) }
  dated(locale.moment_time(Moment.from_seconds(at), :medium), at, nearby)
}

fn dated(time: Str, at: Second, nearby: Second) -> Text {
  if date(at) == date(nearby) { return time }
  if year(at) is none or year(at) != year(nearby) { return "{date(at)}, {time}" }
  "{locale.moment_date(Moment.from_seconds(at), :month_and_day)}, {time}"
}

// This is none if the browser doesn't know its time zone.
fn year(at: Second) -> Int? { locale.local_date(Moment.from_seconds(at))?.year }

pub fn money(amount: Usd) -> Text { locale.money(amount, "USD") }

expect digits(0) == "0:00:00" and digits(3725) == "1:02:05" and digits(93599) == "25:59:59"
expect length(0) == "0m" and length(3725) == "1h 2m 5s" and length(7200) == "2h"
