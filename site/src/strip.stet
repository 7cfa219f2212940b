// The glowing strip for an occupied door.
import icons { Icon }
import widgets/toasts
import ./clock
import ./dock
import ./free_time
import ./sample_mark { SampleMark }
import ./sheets
import ./sides { Reason, Side }
import ./stay { Stay }
import ./truck { Truck }
import ./words

const warning_seconds = 15 * 60

// One undo too many would lose a real press for good, so each door's latest can be redone.
action undo(id: Text) {
  restart if running for id

  before = dock.undo(id) else return
  if not await toasts.show_with_button(undo_notice(before), "Redo") { return }
  if not dock.redo(id, before) {
    toasts.show("Door {before.door} has changed since, so that wasn't redone.")
  }
}

fn undo_notice(before: Truck) -> Text {
  claim before Stay.end(_, at) { clock.has_just_read(at) }

  if before.stay.last_tap().replaced.last() is some(restored) {
    reason = restored.reason.map(it => "“{it.label}”") else "no reason"
    return "Door {before.door}: back to {reason}"
  }

  [.., previous, mistake] = before.stay.taps else panic("the arrival can't be undone")
  time = words.length(before.stay.end(clock.read()) - mistake.at)
  heir = if previous.side == mistake.side { previous.reason?.label } else { none }
  "Door {before.door}: {time} back to “{heir else previous.side.short_label}”"
}

fn release(id: Str) {
  undo.stop_for(id)
  dock.release(id)
  sheets.open_truck(id, :timeline)
}

pub view Strip(truck: Truck) {
  <article class="strip side-{truck.stay.last_tap().side.name}" aria-label="Door {truck.door}">
    <header>
      <span class="door">"{truck.door}"</span>
      <button
        class="plain name"
        aria-haspopup="dialog"
        on.click={sheets.open_truck(truck.id, :timeline)}
      >
        <strong><span>{truck.carrier}</span><Icon name={icons.chevron_right}/></strong>
        <small>
          "Due {words.time_near(truck.terms.appointment, clock.now)}"
          if not truck.trailer.is_empty() { " · {truck.trailer}" }
        </small>
      </button>
      if truck.is_sample { <SampleMark/> }
      <FreeTime truck={truck}/>
    </header>
    <Fuse truck={truck}/>
    <Faces truck={truck}/>
    <button
      class="plain tool"
      aria-label="Undo at door {truck.door}"
      disabled={not truck.stay.can_undo()}
      on.click={undo(truck.id)}
    >
      <Icon name={icons.undo_2}/>
      "Undo"
    </button>
    <Reasons truck={truck}/>
    <button class="plain tool" aria-label="Release door {truck.door}" on.click={release(truck.id)}>
      <Icon name={icons.truck}/>
      "Release"
    </button>
  </article>
}

view FreeTime(truck: Truck) {
  live account = truck.account(clock.now)
  live pause = free_time.pause(truck.stay, truck.terms, clock.now)

  if @account.over > 0 {
    <span class="free over">
      <b>{words.money(truck.fee(clock.now))}</b>
      <small>
        "{words.digits(@account.over)} over"
        if @pause is not none { ", paused" }
      </small>
    </span>
  } else {
    <span
      class="free"
      class.low={@account.left <= warning_seconds}
      class.paused={@pause is not none}
    >
      <b>{words.digits(@account.left)}</b>
      <small>
        match @pause {
          none => "free time left"
          some(:until_appointment) => "free, not due yet"
          some(:on_driver) => "free, paused"
        }
      </small>
    </span>
  }
}

// A line that burns down as free time is used, and is striped once there's none.
view Fuse(truck: Truck) {
  live left = truck.account(clock.now).left

  <div class="fuse" class.low={@left <= warning_seconds} class.burnt={@left == 0}>
    if @left > 0 {
      <span style.width="{@left * 100 / (truck.terms.free_minutes * 60)}%"></span>
    }
  </div>
}

view Faces(truck: Truck) {
  live tally = truck.tally(clock.now)

  <div class="faces">
    for side in Side.all {
      <button
        class="plain face side-{side.name}"
        aria-pressed={truck.stay.last_tap().side == side}
        on.click={dock.tap(truck.id, side)}
      >
        <span>{side.short_label}</span>
        <b>{words.digits(@tally.of(side))}</b>
      </button>
    }
  </div>
}

// These always show, so that a strip never changes height under the thumb.
view Reasons(truck: Truck) {
  live running = truck.stay.last_tap()

  <div class="reasons" role="group" aria-label="Reason">
    for reason in Reason.all if reason.side == @running.side {
      <button
        class="plain reason"
        aria-pressed={@running.reason == some(reason)}
        on.click={dock.toggle_reason(truck.id, reason)}
      >
        {reason.label}
      </button>
    }
  </div>
}
