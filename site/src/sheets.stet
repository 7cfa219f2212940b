// The sheet that's open over the page, if any.
import icons { Icon }
import widgets/dialog
import ./clock
import ./correction_form { GiveSpan, MoveArrival, MoveRelease }
import ./saved_trucks
import ./slip { Slip }
import ./truck_form { CheckIn, EditDetails }

pub type Sheet =
  | timeline(id: Text)
  | check_in
  | details(id: Text)
  | arrival(id: Text)
  | release(id: Text)
  | span(id: Text)

var current: Sheet? = none

pub fn open(sheet: Sheet) {
  // A form keeps the time that it opens with, which mustn't be from before the phone slept.
  claim clock.read called

  _ = clock.read()
  @current = sheet
}

pub fn close() { @current = none }

pub view CurrentSheet() {
  sheet = @current else return

  match sheet {
    :check_in => <Frame title="Check in a truck"><CheckIn on.done={close()}/></Frame>
    :details(id) => if saved_trucks.find(id) is some(truck) {
      <Frame title="Edit details">
        <EditDetails key={id} saved={truck} on.done={open(:timeline(id))}/>
      </Frame>
    }
    :arrival(id) => if saved_trucks.find(id) is some(truck) {
      <Frame title="Move the arrival">
        <MoveArrival key={id} truck={truck} on.done={open(:timeline(id))}/>
      </Frame>
    }
    :release(id) => if saved_trucks.find(id) is some(truck) {
      <Frame title="Move the release">
        <MoveRelease key={id} truck={truck} on.done={open(:timeline(id))}/>
      </Frame>
    }
    :span(id) => if saved_trucks.find(id) is some(truck) {
      <Frame title="Give a span to a side">
        <GiveSpan key={id} truck={truck} on.done={open(:timeline(id))}/>
      </Frame>
    }
    :timeline(id) => if saved_trucks.find(id) is some(truck) {
      <Frame title={truck.carrier} is_paper={true}><Slip truck={truck}/></Frame>
    }
  }
}

// What's shown to a driver is dark on light, so that it can be read outdoors.
view Frame(title: Str, is_paper: Bool = false, children: view()) {
  <dialog.Sheet
    side={:bottom}
    class={if is_paper { "frame light" } else { "frame" }}
    aria-label={title}
    on.close={close()}
  >
    <header>
      <h2>{title}</h2>
      <button class="ghost icon" aria-label="Close" on.click={close()}>
        <Icon name={icons.x}/>
      </button>
    </header>
    children()
  </dialog.Sheet>
}
