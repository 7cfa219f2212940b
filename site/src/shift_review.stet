// Where the shift's minutes went.
import widgets/dialog
import ./clock
import ./dock
import ./shift
import ./sides { Side }
import ./words

action start_shift() {
  skip if running

  detail = "The score goes back to zero. Trucks keep their clocks and their timelines."
  if await dialog.confirm("Start a new shift?", detail: detail, accept: "Start it") {
    dock.start_shift()
  }
}

pub view ShiftReview() {
  <div class="review">
    <header>
      <hgroup>
        <h2>"This shift"</h2>
        <p>
          match dock.shift_start {
            some(start) => "Since {words.time_near(start, clock.now)}"
            none => "Starts with the first truck"
          }
        </p>
      </hgroup>
      <button on.click={start_shift()}>"Start a new shift"</button>
    </header>
    <Causes side={:us} title="Waiting on us"/>
    <Causes side={:driver} title="Waiting on drivers"/>
    <Causes side={:working} title="Working"/>
  </div>
}

view Causes(side: Side, title: Str) {
  live total = dock.score.of(side)
  live causes = shift.causes(dock.shift_trucks, side, dock.shift_start else 0, clock.now)

  <section class="causes side-{side.name}">
    <h3><span>"{title} "</span> <span>{words.length(@total)}</span></h3>
    if @total == 0 {
      <p>"None so far."</p>
    } else {
      <ul>
        for cause in @causes {
          <li>
            <div>{cause.label}</div>
            <b>{words.length(cause.seconds)}</b>
            <span class="share" style.width="{cause.seconds * 100 / @total}%"></span>
          </li>
        }
      </ul>
    }
  </section>
}
