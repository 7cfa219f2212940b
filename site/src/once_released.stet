// A driver has seen a released truck's timeline, so only a listed correction may rewrite it. This
// is for proofs alone.
import ./meaning { holder }
import ./sides { Reason, Side }
import ./stay { Second, Stay }

type Press = tap(Side) | reason(Reason) | undo | release | put_back

fn pressed(take stay: Stay, press: Press, now: Second) -> Stay {
  match press {
    :tap(side) => stay.tap(side, now)
    :reason(reason) => stay.toggle_reason(reason, now)
    :undo => stay.undo()
    :release => stay.release(now)
    :put_back => stay.resume()
  }

  stay
}

spec fn after(stay: Stay, presses: [(Press, Second)]) -> Stay {
  (press, now) = presses.last() else return stay
  pressed(after(stay, presses[..presses.size - 1]), press, now)
}

// Whatever is pressed, and whatever the phone's clock says at each press, every second of the stay
// is still in it, and on the same side.
pub proof fn no_press_rewrites_a_released_stay(
  seen: Stay,
  presses: [(Press, Second)],
  second: Second,
  now: Second,
) {
  require seen.released is some(at) and seen.arrival() <= second < at

  spec latest = after(seen, presses)
  claim holder(latest.taps, second) == holder(seen.taps, second)
  claim latest.arrival() <= second < latest.end(now)
}
