// The sheet that's open over the page, if any.
import icons { Icon }
import widgets/dialog
import ./clock
import ./correction_form { End, GiveSpan, Move }
import ./saved_trucks
import ./slip { Slip }
import ./truck { Truck }
import ./truck_form { CheckIn, EditDetails }

pub type Sheet = check_in | truck(id: Text, which: TruckSheet)
pub type TruckSheet = timeline | details | move(End) | span

var current: Sheet? = none

pub fn open(sheet: Sheet) {
  // A form keeps the time that it opens with, which mustn't be from before the phone slept.
  claim clock.read called

  _ = clock.read()
  @current = sheet
}

pub fn open_truck(id: Str, which: TruckSheet) { open(:truck(id, which)) }

pub fn close() { @current = none }

pub view CurrentSheet() {
  sheet = @current else return

  match sheet {
    :check_in => <Frame title="Check in a truck"><CheckIn on.done={close()}/></Frame>
    :truck(id, which) => if saved_trucks.find(id) is some(truck) {
      <SheetFor truck={truck} sheet={which}/>
    }
  }
}

view SheetFor(truck: Truck, sheet: TruckSheet) {
  fn go_back() { open_truck(truck.id, :timeline) }

  match sheet {
    :timeline => <Frame title={truck.carrier} is_paper={true}><Slip truck={truck}/></Frame>
    :details => <Frame title="Edit details">
      <EditDetails key={truck.id} saved={truck} on.done={go_back()}/>
    </Frame>
    :move(end) => <Frame title="Move the {end.name}">
      <Move key={(truck.id, end)} truck={truck} end={end} on.done={go_back()}/>
    </Frame>
    :span => <Frame title="Give a span to a side">
      <GiveSpan key={truck.id} truck={truck} on.done={go_back()}/>
    </Frame>
  }
}

// What's shown to a driver is dark on light, so that it can be read outdoors.
view Frame(title: Str, is_paper: Bool = false, children: view()) {
  <dialog.Sheet
    side={:bottom}
    class={if is_paper { "frame light" } else { "frame" }}
    aria-label={title}
    on.close={close()}
  >
    <header>
      <h2>{title}</h2>
      <button class="ghost icon" aria-label="Close" on.click={close()}>
        <Icon name={icons.x}/>
      </button>
    </header>
    children()
  </dialog.Sheet>
}
