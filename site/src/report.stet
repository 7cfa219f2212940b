// The wording of a truck's timeline.
import ./corrections { Change, Entry }
import ./free_time { Terms }
import ./sides { Side }
import ./stay { Second }
import ./tally
import ./timeline { Event, Stretch }
import ./truck { Truck }
import ./words

pub fn subtitle(truck: Truck) -> Text {
  parts: List<Text> = ["Door {truck.door}", truck.trailer, words.date(truck.stay.arrival())]
  parts.filter(part => not part.is_empty()).join(" · ")
}

pub fn verdict(truck: Truck, now: Second) -> Text {
  fee = truck.fee(now)
  so_far = if truck.stay.is_at_door() { " so far" } else { "" }
  if fee == 0 { "No waiting fee{so_far}" } else { "{words.money(fee)} waiting fee{so_far}" }
}

pub fn time_at_door(truck: Truck, now: Second) -> Text {
  "At the door: {words.length(tally.to_nearest_minute(truck.stay.length(now)))}"
}

// In whole minutes, since a driver's paperwork has no room for seconds.
pub fn total(truck: Truck, side: Side, now: Second) -> Text {
  words.length(truck.tally(now).rounded().of(side))
}

pub data Figure { key label: Text, value: Text }

// The sum that leads from the whole stay to the fee, for the driver to check.
pub fn working_out(truck: Truck, now: Second) -> List<Figure> {
  account = truck.account(now)
  var figures: List<Figure> = [
    figure("Whole stay", truck.stay.length(now)),
    figure("− Before the appointment", account.early),
    figure("− Waiting on the driver after it", account.on_driver),
    figure("Counts against free time", account.used),
    figure("Free time allowed", truck.terms.free_minutes * 60),
  ]
  if account.over > 0 {
    minutes = account.whole_minutes_over().with_noun("whole minute", "whole minutes")
    figures.push(figure("Over, at {words.money(truck.terms.hourly_fee)} an hour", account.over))
    figures.push(Figure { label: "Fee for {minutes}", value: words.money(truck.fee(now)) })
  } else {
    figures.push(figure("Free time left", account.left))
  }

  figures
}

fn figure(label: Str, seconds: Int) -> Figure { Figure { label, value: words.length(seconds) } }

pub fn describe_entry(entry: Entry, arrival: Second) -> Text {
  lost = describe_cut_off(entry.cut_off, arrival).map(text => " {text}.") else ""
  fee = "Fee {words.money(entry.fee_before)} to {words.money(entry.fee_after)}."
  note = if entry.note.is_empty() { "" } else { " Note: {entry.note}" }
  "{describe_change(entry.change, arrival)}{lost} {fee}{note}"
}

fn describe_change(change: Change, arrival: Second) -> Text {
  match change {
    :arrival(was, became) => "Arrival moved from {two_times(was, became, arrival)}."
    :release(was, became) => "Release moved from {two_times(was, became, arrival)}."
    :span(was, given) => {
      holders = Side.all.filter(side => was.of(side) > 0)
      held = holders.map(side => "{side.label} {words.length(was.of(side))}").join(", ")
      "{two_times(given.from, given.until, arrival)} given to {holder(given)}. Was {held}."
    }
    :put_back(release) => "Release at {words.time_near(release, arrival)} taken back."
    :terms(was, became) => "Terms changed: {changed_terms(was, became, arrival).join(", ")}."
  }
}

pub fn describe_cut_off(parts: [Stretch], arrival: Second) -> Text? {
  if parts.is_empty() { return none }
  "Cut off: {parts.map(it => "{two_times(it.from, it.until, arrival)} {holder(it)}").join(", ")}"
}

fn changed_terms(was: Terms, became: Terms, arrival: Second) -> List<Text> {
  var parts = List<Text>()
  if was.appointment != became.appointment {
    parts.push("appointment {two_times(was.appointment, became.appointment, arrival)}")
  }

  if was.free_minutes != became.free_minutes {
    parts.push("{was.free_minutes} to {became.free_minutes} free minutes")
  }

  if was.hourly_fee != became.hourly_fee {
    parts.push("{words.money(was.hourly_fee)} to {words.money(became.hourly_fee)} an hour")
  }

  parts
}

// Two times in one minute are told apart by their seconds.
fn two_times(first: Second, second: Second, arrival: Second) -> Text {
  if first.floor_div(60) == second.floor_div(60) {
    return "{words.exact_time_near(first, arrival)} to {words.exact_time_near(second, arrival)}"
  }

  "{words.time_near(first, arrival)} to {words.time_near(second, arrival)}"
}

// The whole timeline, to paste into a message.
pub fn as_text(truck: Truck, now: Second) -> Text {
  arrival = truck.stay.arrival()
  lines = timeline.lines(truck.stay, truck.terms, now)
    .map(line => "{words.time_near(line.at, arrival)}  {describe(line.event)}")
  totals =
    [time_at_door(truck, now)] + Side.all.map(side => "{side.label}: {total(truck, side, now)}")
  figures = working_out(truck, now).map(it => "{it.label}: {it.value}")
  mark = if truck.is_sample { " (Sample)" } else { "" }
  heading = "{truck.carrier}{mark}\n{subtitle(truck)}\n{verdict(truck, now)}"
  text = [heading, lines.join("\n"), totals.join("\n"), figures.join("\n")].join("\n\n")
  if truck.corrections.is_empty() { return text }

  listed = truck.corrections.map(
    entry => "{words.time_near(entry.made_at, arrival)}  {describe_entry(entry, arrival)}"
  )
  "{text}\n\nCorrections\n{listed.join("\n")}"
}

fn describe(event: Event) -> Text {
  match event {
    :milestone(milestone) => milestone.label
    :stretch(stretch) => "{holder(stretch)}, {words.length(stretch.seconds())}"
  }
}

pub fn holder(stretch: Stretch) -> Text {
  reason = stretch.reason.map(it => " ({it.label})") else ""
  "{stretch.side.label}{reason}"
}
