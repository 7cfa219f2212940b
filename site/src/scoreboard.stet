// Our minutes against theirs, along the top of the page.
import ./dock
import ./sides { Side }

pub view Scoreboard() {
  <header aria-label="This shift's score">
    <div class="scores">
      <Score side={:us} label="On us"/>
      <p>"minutes" <br/> "this shift"</p>
      <Score side={:driver} label="On them"/>
    </div>
    <div class="tug" aria-hidden="true">
      <span class="side-us" style.flex-grow={dock.score.us}></span>
      <span class="side-driver" style.flex-grow={dock.score.driver}></span>
    </div>
  </header>
}

view Score(side: Side, label: Str) {
  <div class="score side-{side.name}">
    <span>{label}</span>
    <b>"{dock.score.of(side) / 60}"</b>
  </div>
}
