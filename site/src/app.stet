import icons { Icon }
import widgets/dialog
import widgets/toasts
import ./dock
import ./scoreboard { Scoreboard }
import ./sheets
import ./strip { Strip }

view Page() {
  <div class="page dark">
    <h1 class="sr-only">"Dock Delay Scorekeeper"</h1>
    <Scoreboard/>
    <main>
      <div class="doors">
        for truck in dock.at_doors { <Strip truck={truck}/> }
      </div>
    </main>
    <footer>
      <button class="primary check-in" on.click={sheets.open(:check_in)}>
        <Icon name={icons.plus}/>
        "Check in"
      </button>
    </footer>
    <sheets.CurrentSheet/>
    <dialog.ConfirmDialog/>
    <toasts.ToastList/>
  </div>
}
