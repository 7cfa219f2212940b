// The rules for correcting a truck's times and sides: what's refused, and what's listed.
import ./corrections { Change, Correction }
import ./stay { Second, Stay }
import ./truck { Truck }

pub type Request = arrival(Second) | release(Second)

pub type Refusal =
  | in_the_future
  | arrival_not_before_release
  | not_released
  | door_was_taken(by: Truck)

pub fn refusal(trucks: [Truck], truck: Truck, request: Request, now: Second) -> Refusal? {
  stay = truck.stay
  match request {
    :arrival(to) => {
      if to > now { return :in_the_future }
      if stay.had_ended_by(to) { return :arrival_not_before_release }
      :door_was_taken(try other_at_door(trucks, truck, to, stay.arrival()))
    }
    :release(to) => {
      released = stay.released else return :not_released
      if to > now { return :in_the_future }
      if to <= stay.arrival() { return :arrival_not_before_release }
      :door_was_taken(try other_at_door(trucks, truck, released, to))
    }
  }
}

// Another real truck that was at this one's door for any second from `from` up to `until`.
fn other_at_door(trucks: [Truck], truck: Truck, from: Second, until: Second) -> Truck? {
  trucks.first_where(
    other => other.door == truck.door
      and other.id != truck.id
      and not other.is_sample
      and max(from, other.stay.arrival()) < min(until, other.stay.released else until)
  )
}

// Carries out a request that isn't refused, and lists it, unless it would change nothing.
pub fn apply(edit truck: Truck, request: Request, note: Str, now: Second) {
  change = change_made(truck.stay, request, now) else return
  fee_before = truck.fee(now)
  match request {
    :arrival(to) => truck.stay.move_arrival(to)
    :release(to) => truck.stay.move_release(to)
  }

  fee_after = truck.fee(now)
  truck.corrections.push(Correction { made_at: now, change, fee_before, fee_after, note })
}

pub fn corrected(take truck: Truck, request: Request, note: Str, now: Second) -> Truck {
  apply(edit truck, request, note, now)
  truck
}

// This is none if the stay is already as the request would have it.
fn change_made(stay: Stay, request: Request, now: Second) -> Change? {
  match request {
    :arrival(to) if to != stay.arrival() => :arrival(stay.arrival(), to)
    :release(to) if to != stay.end(now) => :release(stay.end(now), to)
    else => none
  }
}
