// A driver has seen a released truck's timeline, so only a correction may rewrite it.
import ../correcting { Request, refusal }
import ../meaning { covers, holder }
import ../sides { Reason, Side }
import ../stay { Second, Stay }
import ../truck { Truck }

type Press = tap(Side) | reason(Reason) | undo | release | put_back

fn pressed(take stay: Stay, press: Press, now: Second) -> Stay {
  claim keeps_sealed_seconds(old stay, result)

  match press {
    :tap(side) => stay.tap(side, now)
    :reason(reason) => stay.toggle_reason(reason, now)
    :undo => stay.undo()
    :release => stay.release(now)
    :put_back => stay.resume()
  }

  stay
}

fn after(stay: Stay, presses: [(Press, Second)]) -> Stay {
  claim keeps_sealed_seconds(stay, result)

  var latest = copy stay
  for (press, now) in presses { latest = pressed(latest, press, now) }

  latest
}

spec fn keeps_sealed_seconds(was: Stay, became: Stay) -> Bool {
  every second: Second {
    if is_sealed(was, second) {
      is_sealed(became, second) and holder(became.taps, second) == holder(was.taps, second)
    }
  }
}

// The driver has seen this second, and it's out of the reach of every press: the stay can't end
// before it, and Undo meets a settled tap before any that began by then.
spec fn is_sealed(stay: Stay, second: Second) -> Bool {
  stay.arrival() <= second and match stay.released {
    some(at) => second < at
    none => stay.resumed_from is some(at) and second < at and any index in 0..stay.taps.size {
      stay.taps[index].is_settled
        and every later in index + 1..stay.taps.size { second < stay.taps[later].at }
    }
  }
}

// Whatever is pressed, and whatever the phone's clock says at each press, every second of the stay
// is still in it, and on the same side.
pub proof fn no_press_rewrites_a_released_stay(
  seen: Stay,
  presses: [(Press, Second)],
  second: Second,
  now: Second,
) {
  require seen.released is some(at) and seen.arrival() <= second < at

  spec latest = after(seen, presses)
  claim holder(latest.taps, second) == holder(seen.taps, second)
  claim latest.arrival() <= second < latest.end(now)
}

// A correction is listed, and leaves the second sealed unless it cuts it off. So the presses that
// follow one can't rewrite it either.
pub proof fn a_correction_unseals_no_second(
  truck: Truck,
  request: Request,
  now: Second,
  second: Second,
) {
  require is_sealed(truck.stay, second) and refusal([], truck, request, now) is none

  claim if correcting.corrected(truck, request, "", now) returns corrected {
    if covers(corrected.stay, second) { is_sealed(corrected.stay, second) }
  }
}
