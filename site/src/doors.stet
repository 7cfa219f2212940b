// The main screen, which has a strip for each occupied door.
import icons { Icon }
import ./dock
import ./saved_trucks
import ./sheets
import ./strip { Strip }

pub view Doors() {
  if dock.trucks.any(truck => truck.is_sample) {
    <p class="note">
      <span><b>"Whose wait is it?"</b> " Tap a side to give it the passing minutes."</span>
      <button class="small" on.click={dock.clear_samples()}>"Clear samples"</button>
    </p>
  }
  <div class="doors" tabindex="-1">
    for truck in dock.at_doors { <Strip truck={truck}/> }
  </div>
  if dock.at_doors.is_empty() and not saved_trucks.is_loading { <AllClear/> }
}

view AllClear() {
  <div class="all-clear">
    <Icon name={icons.warehouse}/>
    <h2>
      if saved_trucks.are_all_read() { "Every door is free" } else { "No trucks to show" }
    </h2>
    <p>"Check a truck in as it backs up, and its clock starts."</p>
    <button class="primary" on.click={sheets.open(:check_in)}>"Check in a truck"</button>
    if saved_trucks.is_surely_empty() {
      <button class="ghost" on.click={dock.add_samples()}>"Try sample trucks"</button>
    }
  </div>
}
