import ./dock
import ./sheets
import ./strip { Strip }

view Page() {
  <div class="page dark">
    <main>
      <div class="doors">
        for truck in dock.at_doors { <Strip truck={truck}/> }
      </div>
    </main>
    <sheets.CurrentSheet/>
  </div>
}
