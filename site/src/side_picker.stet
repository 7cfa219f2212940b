// The three buttons with which a form picks a side.
import ./sides { Side }

pub view SidePicker(picked: Side, on.pick: Side, ...div) {
  <div class="sides" role="group" ...>
    for side in Side.all {
      <button
        type="button"
        class="side-{side.name}"
        aria-pressed={side == picked}
        on.click={on.pick(side)}
      >
        {side.short_label}
      </button>
    }
  </div>
}
