test "the lines are in order, with the milestones among the stretches" {
  var stay = Stay(:working, 0)
  stay.tap(:us, 100)
  stay.tap(:driver, 100)
  stay.tap(:working, 300)
  stay.release(400)
  told = lines(stay, Terms { appointment: 40, free_minutes: 1, hourly_fee: 0 }, 999)
    .map(line => match line.event {
      :milestone(milestone) => "{line.at} {milestone.name}"
      :stretch(stretch) => "{line.at} {stretch.side.name}"
    })

  expect told == [
    "0 arrived", "0 working", "40 due", "100 driver", "300 fees_began", "300 working",
    "400 released",
  ]
}

type Pause = Int where 0 <= it <= 90
type Appointment = Int where -50 <= it <= 200
type Allowance = Int where 0 <= it <= 2
type Step = tap(Side) | reason(Reason) | undo | release | resume

test "fees begin with the first counted second that the allowance doesn't cover" (
  steps: List<(Pause, Step)>,
  appointment: Appointment,
  free_minutes: Allowance,
) {
  var stay = Stay(:working, 0), now = 0
  for (pause, step) in steps {
    now += pause
    match step {
      :tap(side) => stay.tap(side, now)
      :reason(reason) => stay.toggle_reason(reason, now)
      :undo => stay.undo()
      :release => stay.release(now)
      :resume => stay.resume()
    }
  }

  // This lists every second that uses free time, one by one.
  var counted = List<Int>()
  for second in max(0, appointment)..stay.end(now) {
    if stay.taps.last_where(tap => tap.at <= second)?.side != some(Side.driver) {
      counted.push(second)
    }
  }

  terms = Terms { appointment, free_minutes, hourly_fee: 0 }
  expect fees_began(stay, terms, now).map(at => Int(at)) == counted.get(free_minutes * 60)
  expect free_time.account(stay, terms, now).used == counted.size
}
