// The form that checks a truck in, or edits the details of one.
import widgets/combobox
import ./clock
import ./dock
import ./free_time { FreeMinutes, HourlyFee, Terms }
import ./side_picker { SidePicker }
import ./sides { Side }
import ./stay { Second }
import ./truck { Details, Door, Truck }
import ./typed_time
import ./words

const usual_free_minutes: FreeMinutes = 120
const usual_hourly_fee: HourlyFee = 75

pub view CheckIn(on.done) {
  var first_side = Side.working

  <Form
    on.save={
      dock.check_in(value, @first_side)
      on.done()
    }
  >
    <p id="first-side">"The clock starts on"</p>
    <SidePicker aria-labelledby="first-side" picked={@first_side} on.pick={@first_side = value}/>
    <button class="primary save">"Start the clock"</button>
  </Form>
}

pub view EditDetails(saved: Truck, on.done) {
  var shown = saved.details()

  <Form
    saved={saved}
    on.save={
      dock.edit_details(saved.id, @shown, value)
      on.done()
    }
  >
    <button class="primary save">"Save"</button>
  </Form>
}

view Form(saved: read Truck? = none, on.save: Details, children: view()) {
  var door: Door? = saved?.door else truck.first_free_door(dock.at_doors)
  var carrier: Text = saved?.carrier else ""
  var trailer: Text = saved?.trailer else ""
  var appointment_shown: Second = saved?.terms.appointment else clock.now
  var appointment: Moment? = Moment.from_seconds(@appointment_shown).round_down(1m)
  var free_minutes: FreeMinutes? = saved?.terms.free_minutes else usual_free_minutes
  var hourly_fee: HourlyFee? = saved?.terms.hourly_fee else usual_hourly_fee

  // If another tab moves the truck, it stays there unless a new door is typed here.
  var door_shown: Door? = saved?.door
  live door_to_save = truck.newest(saved?.door, @door_shown, @door)
  live in_the_way = truck.in_the_way(dock.at_doors, @door_to_save, saved)
  live due = @appointment.map(typed => typed_time.meant(typed, @appointment_shown))
  live arrival = saved?.stay.arrival() else clock.now

  fn details() -> Details? {
    if @carrier.is_blank() or @in_the_way is not none { return none }
    terms = Terms {
      appointment: try @due,
      free_minutes: try @free_minutes,
      hourly_fee: try @hourly_fee,
    }

    Details { door: try @door, carrier: @carrier.trim(), trailer: @trailer.trim(), terms }
  }

  fn reuse(visit: Truck) {
    @carrier = visit.carrier
    @free_minutes = visit.terms.free_minutes
    @hourly_fee = visit.terms.hourly_fee
  }

  <form autocomplete="off" on.submit={on.save(details() else return)}>
    if saved is some(edited) and edited.is_sample {
      <p>"This truck is a sample, so Clear samples will delete it, even after an edit."</p>
    }
    <CarrierField name={edit @carrier} on.pick={reuse(value)}/>
    <div class="pair">
      <label>"Door" <input inputmode="numeric" required value={edit @door}/></label>
      <label>"Trailer or load" <input placeholder="Optional" value={edit @trailer}/></label>
    </div>
    if @in_the_way is some(other) {
      <p class="danger" role="alert">"{other.carrier} is still at door {other.door}."</p>
    }
    <div>
      <label>"Appointment" <input type="datetime-local" required value={edit @appointment}/></label>
      if @due is some(due) { <p class="hint">{punctuality(@arrival, due)}</p> }
    </div>
    <div class="pair">
      <label>"Free minutes" <input inputmode="numeric" required value={edit @free_minutes}/></label>
      <label>"Then $ an hour" <input inputmode="decimal" required value={edit @hourly_fee}/></label>
    </div>
    children()
  </form>
}

// Suggests the carriers that have been here, with the terms of their last visit.
view CarrierField(edit name: Text, on.pick: Truck) {
  <label>
    "Carrier"
    <combobox.Combobox
      required
      autofocus
      pattern=`.*\S.*`
      text={@name}
      options={truck.latest_visits(dock.trucks, @name)}
      on.input={@name = value}
      on.pick={on.pick(value)}
    >
      view row(visit) {
        <span>{visit.carrier}</span>
        <small>" {visit.terms.free_minutes} min free"</small>
      }
    </combobox.Combobox>
  </label>
}

// Saying this aloud catches an appointment that was typed for the wrong day, or as AM for PM.
fn punctuality(arrival: Second, appointment: Second) -> Text {
  gap = (arrival / 60 - appointment / 60) * 60
  if gap < 0 {
    return "{words.length(-gap)} early. Free time starts at the appointment."
  }

  if gap > 0 {
    return "{words.length(gap)} late. Free time starts on arrival."
  }

  "Right on time."
}
