// What a move or a span changes, what it leaves alone, and what its entry says was cut off.
import ../correcting { Request, refusal }
import ../meaning { covers, label, was_there }
import ../stay { Second, names }
import ../truck { Truck }

// A second that's in the stay both before and after keeps its side and reason, unless a span names
// it, and then it has the span's.
pub proof fn a_correction_changes_just_the_seconds_that_it_names(
  truck: Truck,
  request: Request,
  note: Str,
  now: Second,
  second: Second,
) {
  require refusal([], truck, request, now) is none

  spec arrival = if request is :arrival(to) { to } else { truck.stay.arrival() }
  spec release = if request is :release(to) { some(to) } else { truck.stay.released }
  claim if correcting.corrected(truck, request, note, now) returns after {
    after.stay.arrival() == arrival and after.stay.released == release
  }

  claim if correcting.corrected(truck, request, note, now) returns after {
    if covers(truck.stay, second) and covers(after.stay, second) {
      if request is :span(span) and names(span, second) {
        label(after.stay.taps, second) == some((span.side, span.reason))
      } else {
        label(after.stay.taps, second) == label(truck.stay.taps, second)
      }
    }
  }
}

pub proof fn a_move_outward_lengthens_the_first_or_last_stretch(
  truck: Truck,
  request: Request,
  now: Second,
  second: Second,
) {
  require refusal([], truck, request, now) is none

  spec first = truck.stay.arrival()
  spec nearest = if second < first { first } else { max(first, truck.stay.end(now) - 1) }
  claim if correcting.corrected(truck, request, "", now) returns after {
    if covers(after.stay, second) and not covers(truck.stay, second) {
      label(after.stay.taps, second) == label(truck.stay.taps, nearest)
    }
  }
}

// No second is lost without a trace. The entry has each one, with its side and reason, and no
// other.
pub proof fn a_correction_lists_just_what_it_cuts_off(
  truck: Truck,
  request: Request,
  note: Str,
  now: Second,
  second: Second,
) {
  require refusal([], truck, request, now) is none

  claim if correcting.corrected(truck, request, note, now) returns after and after != truck {
    cut_off = after.corrections[truck.corrections.size].cut_off
    is_lost = was_there(truck.stay, second, now) and not was_there(after.stay, second, now)
    cut_off.any(part => part.from <= second < part.until) == is_lost and every part in cut_off {
      if part.from <= second < part.until {
        label(truck.stay.taps, second) == some((part.side, part.reason))
      }
    }
  }
}

// Later presses are undone without a trace, as presses.stet proves, which leads back to this stay.
// Truck.put_back claims the same of Put back.
pub proof fn undo_stops_at_a_correction(truck: Truck, request: Request, note: Str, now: Second) {
  require refusal([], truck, request, now) is none

  claim if correcting.corrected(truck, request, note, now) returns after {
    after == truck or not after.stay.can_undo()
  }
}
