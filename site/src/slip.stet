// A truck's timeline, to show to its driver.
import icons { Icon }
import widgets/dialog
import widgets/toasts
import ./clock
import ./dock
import ./report
import ./sample_mark { SampleMark }
import ./saved_trucks
import ./sheets
import ./sides { Side }
import ./stay { Second }
import ./timeline
import ./truck { Truck, can_put_back }
import ./words

pub view Slip(truck: Truck) {
  <div class="slip">
    <p class="subtitle">
      if truck.is_sample { <SampleMark/> " " }
      {report.subtitle(truck)}
    </p>
    <p class="verdict" class.owed={truck.fee(clock.now) > 0}>{report.verdict(truck, clock.now)}</p>
    <Ribbon truck={truck}/>
    <p class="at-door">{report.time_at_door(truck, clock.now)}</p>
    <dl class="totals">
      for side in Side.all {
        <div class="side-{side.name}">
          <dt>{side.label}</dt>
          <dd>{report.total(truck, side, clock.now)}</dd>
        </div>
      }
    </dl>
    <Lines truck={truck}/>
    <dl class="working-out">
      for figure in report.working_out(truck, clock.now) {
        <div><dt>{figure.label}</dt><dd>{figure.value}</dd></div>
      }
    </dl>
    if not truck.corrections.is_empty() { <Corrections truck={truck}/> }
    <Buttons truck={truck}/>
  </div>
}

view Corrections(truck: Truck) {
  <section class="corrections">
    <h3>"Corrections"</h3>
    <ol>
      for index, entry in truck.corrections key index {
        <li>
          <time>{words.time_near(entry.made_at, truck.stay.arrival())}</time>
          <div>{report.describe_entry(entry, truck.stay.arrival())}</div>
        </li>
      }
    </ol>
  </section>
}

view Buttons(truck: Truck) {
  action copy_text() {
    skip if running

    if await Clipboard.write(report.as_text(truck, clock.now)) {
      toasts.show("The timeline is copied.", kind: :success)
    } else {
      toasts.show("This browser wouldn't copy it.", kind: :error)
    }
  }

  action delete() {
    skip if running

    detail = "Its timeline goes for good, and its minutes leave the score."
    if await dialog.confirm(
      "Delete this truck?",
      detail: detail,
      accept: "Delete it",
      is_destructive: true,
    ) {
      dock.delete(truck)
      sheets.close()
    }
  }

  fn put_back() {
    // Either the truck is put back, or she's told that it wasn't.
    claim saved_trucks.put_back called or toasts.show called
    claim before sheets.close() { saved_trucks.put_back called }

    if dock.put_back(truck.id) {
      sheets.close()
    } else {
      toasts.show("It's too late to put this truck back.")
    }
  }

  <div class="buttons">
    <button on.click={copy_text()}><Icon name={icons.clipboard}/>"Copy"</button>
    <button on.click={sheets.open_truck(truck.id, :details)}>
      <Icon name={icons.pencil}/>
      "Edit"
    </button>
    <button on.click={delete()}><Icon name={icons.trash}/>"Delete"</button>
    <div class="corrector" role="group" aria-label="Correct the stay">
      <button on.click={sheets.open_truck(truck.id, :move(:arrival))}>"Move arrival"</button>
      if not truck.stay.is_at_door() {
        <button on.click={sheets.open_truck(truck.id, :move(:release))}>"Move release"</button>
      }
      <button on.click={sheets.open_truck(truck.id, :span)}>"Give a span"</button>
    </div>
    if can_put_back(dock.trucks, truck, clock.now) {
      <button class="ghost put-back" on.click={put_back()}>
        <Icon name={icons.undo_2}/>
        "Put back at door {truck.door}"
      </button>
    }
  </div>
}

// The stay drawn to scale.
view Ribbon(truck: Truck) {
  <div class="ribbon" aria-hidden="true">
    for stretch in timeline.stretches(truck.stay, clock.now) key stretch.from {
      <span class="side-{stretch.side.name}" style.flex-grow={stretch.seconds()}></span>
    }
    <Pin truck={truck} at={truck.terms.appointment} label="Due"/>
    if timeline.fees_began(truck.stay, truck.terms, clock.now) is some(at) {
      <Pin truck={truck} at={at} label="Fees" is_below={true}/>
    }
  </div>
}

view Pin(truck: Truck, at: Second, label: Str, is_below: Bool = false) {
  offset = at - truck.stay.arrival()
  length = truck.stay.length(clock.now)

  if 0 <= offset < length {
    <i class="pin" class.below={is_below} style.left="{F64(offset) * 100.0 / F64(length)}%">
      {label}
    </i>
  }
}

view Lines(truck: Truck) {
  <ol class="lines">
    for index, line in timeline.lines(truck.stay, truck.terms, clock.now) key index {
      time = words.time_near(line.at, truck.stay.arrival())
      match line.event {
        :milestone(milestone) => <li class="milestone" class.owed={milestone == :fees_began}>
          <time>{time}</time>
          <div>{milestone.label}</div>
        </li>
        :stretch(stretch) => <li class="stretch side-{stretch.side.name}">
          <time>{time}</time>
          <div>
            <strong>{stretch.side.label}</strong>
            if stretch.reason is some(reason) { <small>{reason.label}</small> }
          </div>
          <b>{words.length(stretch.seconds())}</b>
        </li>
      }
    }
  </ol>
}
