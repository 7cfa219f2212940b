// The main screen, which has a strip for each occupied door.
import icons { Icon }
import ./dock
import ./saved_trucks
import ./sheets
import ./strip { Strip }

pub view Doors() {
  if saved_trucks.unreadable_count > 0 {
    <p class="note" role="alert">
      "{saved_trucks.unreadable_count.with_noun("saved truck", "saved trucks")} couldn't be read."
    </p>
  }
  if dock.trucks.any(truck => truck.is_sample) {
    <p class="note">
      <span><b>"Whose wait is it?"</b> " Tap a side to give it the passing minutes."</span>
      <button class="small" on.click={dock.clear_samples()}>"Clear samples"</button>
    </p>
  }
  <div class="doors" tabindex="-1">
    for truck in dock.at_doors { <Strip truck={truck}/> }
  </div>
  if dock.at_doors.is_empty() and not saved_trucks.is_loading { <AllClear/> }
}

view AllClear() {
  <div class="all-clear">
    <Icon name={icons.warehouse}/>
    <h2>"Every door is free"</h2>
    <p>"Check a truck in as it backs up, and its clock starts."</p>
    <button class="primary" on.click={sheets.open(:check_in)}>"Check in a truck"</button>
    if dock.trucks.is_empty() {
      <button class="ghost" on.click={dock.add_samples()}>"Try sample trucks"</button>
    }
  </div>
}
