import icons { Icon }
import site
import widgets/dialog
import widgets/tabs
import widgets/toasts
import ./clock
import ./correcting
import ./dock
import ./doors { Doors }
import ./logbook { Logbook }
import ./saved_trucks
import ./scoreboard { Scoreboard }
import ./sheets
import ./shift_review { ShiftReview }
import ./stay { Stay }
import ./truck { Truck }
import ./warnings { Warnings }

// A dock's signal is poor, so the page opens without one.
const config = site.Config {
  offline: site.Offline { files: ["icon.png"] },
  install: site.Install {
    name: "Dock Delay Scorekeeper",
    icon: "icon.png",
    short_name: "Dock Score",
    theme_color: "#06070a",
  },
}

// Nobody loses a real truck or the shift's score without being asked. A claim here covers every
// handler, action and task, including any that's added later.
claim before saved_trucks.remove(gone) { gone.is_sample or dialog.confirm returned true }
claim before dock.set_shift_start(at) { dialog.confirm returned true and clock.has_just_read(at) }

// A truck is only added at a door that was found free, or to a dock that's known to be empty.
claim before saved_trucks.add(added) {
  dock.was_found_free(added.door, none) or saved_trucks.is_surely_empty returned true
}

// A correction is judged as it's saved, by all the records and the phone's clock as they are then.
claim before saved_trucks.correct_stay(id, request, _, now) {
  any correcting.refusal(others, latest, asked, at) returned none {
    saved_trucks.all returned others
      and saved_trucks.find(id) returned some(latest)
      and asked == request
      and at == now
      and clock.has_just_read(now)
  }
}

// A release is only ever taken back with an entry.
claim never uses Stay.resume except [Truck.put_back]

table Screen | label: Str {
  doors      | "Doors"
  shift      | "Shift"
  log        | "Log"
}

var screen = Screen.doors

fn show(chosen: Screen) {
  if chosen != @screen { Window.scroll_to("top") }
  @screen = chosen
}

fn check_in() {
  show(:doors)
  sheets.open(:check_in)
}

view Page() {
  <div id="top" class="page dark">
    <h1 class="sr-only">"Dock Delay Scorekeeper"</h1>
    <Scoreboard/>
    <main>
      <tabs.Panel id="screens">
        match @screen {
          :doors => <Doors/>
          :shift => <ShiftReview/>
          :log => <Logbook/>
        }
      </tabs.Panel>
    </main>
    <footer>
      <Warnings/>
      <tabs.Tabs
        id="screens"
        aria-label="Screens"
        items={Screen.all}
        selected={@screen}
        on.select={show(value)}
      >
        view label(item) { {item.label} }
      </tabs.Tabs>
      <button class="primary check-in" on.click={check_in()}>
        <Icon name={icons.plus}/>
        "Check in"
      </button>
    </footer>
    <sheets.CurrentSheet/>
    <dialog.ConfirmDialog/>
    <toasts.ToastList/>
  </div>
}
