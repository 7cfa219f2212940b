import icons { Icon }
import widgets/dialog
import widgets/toasts
import ./doors { Doors }
import ./scoreboard { Scoreboard }
import ./sheets

view Page() {
  <div class="page dark">
    <h1 class="sr-only">"Dock Delay Scorekeeper"</h1>
    <Scoreboard/>
    <main>
      <Doors/>
    </main>
    <footer>
      <button class="primary check-in" on.click={sheets.open(:check_in)}>
        <Icon name={icons.plus}/>
        "Check in"
      </button>
    </footer>
    <sheets.CurrentSheet/>
    <dialog.ConfirmDialog/>
    <toasts.ToastList/>
  </div>
}
