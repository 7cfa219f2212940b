// The wording of a truck's timeline.
import ./sides { Side }
import ./stay { Second }
import ./timeline { Event }
import ./truck { Truck }
import ./words

pub fn subtitle(truck: Truck) -> Text {
  parts: List<Text> = ["Door {truck.door}", truck.trailer, words.date(truck.stay.arrival())]
  parts.filter(part => not part.is_empty()).join(" · ")
}

pub fn verdict(truck: Truck, now: Second) -> Text {
  fee = truck.fee(now)
  so_far = if truck.stay.is_at_door() { " so far" } else { "" }
  if fee == 0 { "No waiting fee{so_far}" } else { "{words.money(fee)} waiting fee{so_far}" }
}

pub data Figure { key label: Text, value: Text }

// The sum that leads from the whole stay to the fee, for the driver to check.
pub fn working_out(truck: Truck, now: Second) -> List<Figure> {
  account = truck.account(now)
  var figures: List<Figure> = [
    figure("Whole stay", truck.stay.length(now)),
    figure("− Before the appointment", account.early),
    figure("− Waiting on the driver after it", account.on_driver),
    figure("Counts against free time", account.used),
    figure("Free time allowed", truck.terms.free_minutes * 60),
  ]
  if account.over > 0 {
    minutes = account.whole_minutes_over().with_noun("whole minute", "whole minutes")
    figures.push(figure("Over, at {words.money(truck.terms.hourly_fee)} an hour", account.over))
    figures.push(Figure { label: "Fee for {minutes}", value: words.money(truck.fee(now)) })
  } else {
    figures.push(figure("Free time left", account.left))
  }

  figures
}

fn figure(label: Str, seconds: Int) -> Figure { Figure { label, value: words.length(seconds) } }

// The whole timeline, to paste into a message.
pub fn as_text(truck: Truck, now: Second) -> Text {
  lines = timeline.lines(truck.stay, truck.terms, now)
    .map(line => "{words.time_near(line.at, truck.stay.arrival())}  {describe(line.event)}")
  totals = Side.all.map(side => "{side.label}: {words.length(truck.tally(now).of(side))}")
  figures = working_out(truck, now).map(it => "{it.label}: {it.value}")
  mark = if truck.is_sample { " (Sample)" } else { "" }
  heading = "{truck.carrier}{mark}\n{subtitle(truck)}\n{verdict(truck, now)}"
  [heading, lines.join("\n"), totals.join("\n"), figures.join("\n")].join("\n\n")
}

fn describe(event: Event) -> Text {
  match event {
    :milestone(milestone) => milestone.label
    :stretch(stretch) => {
      reason = stretch.reason.map(it => " ({it.label})") else ""
      "{stretch.side.label}{reason}, {words.length(stretch.seconds())}"
    }
  }
}
