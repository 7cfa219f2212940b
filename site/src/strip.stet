// The glowing strip for an occupied door.
import icons { Icon }
import ./clock
import ./dock
import ./sides { Side }
import ./truck { Truck }
import ./words

pub view Strip(truck: Truck) {
  <article class="strip side-{truck.stay.last_tap().side.name}" aria-label="Door {truck.door}">
    <header>
      <span class="door">"{truck.door}"</span>
      <span class="name">
        <strong>{truck.carrier}</strong>
        <small>
          "Due {words.time_of_day(truck.terms.appointment)}"
          if not truck.trailer.is_empty() { " · {truck.trailer}" }
        </small>
      </span>
    </header>
    <Faces truck={truck}/>
    <button
      class="plain tool"
      aria-label="Undo at door {truck.door}"
      disabled={not truck.stay.can_undo()}
      on.click={dock.undo(truck.id)}
    >
      <Icon name={icons.undo_2}/>
      "Undo"
    </button>
  </article>
}

view Faces(truck: Truck) {
  live tally = truck.tally(clock.now)

  <div class="faces">
    for side in Side.all {
      <button
        class="plain face side-{side.name}"
        aria-pressed={truck.stay.last_tap().side == side}
        on.click={dock.tap(truck.id, side)}
      >
        <span>{side.short_label}</span>
        <b>{words.digits(@tally.of(side))}</b>
      </button>
    }
  </div>
}
