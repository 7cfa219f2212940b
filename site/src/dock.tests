// Plays the whole page against a plain model, which writes down who had each second. The proofs
// cover the rules, and this covers which button calls which, and with what.
import random
import test_tabs { BrowserTab, css, open_tab, wait }
import ./helpers { acme, faces, free_time, lit_reason, nine_o_clock, store_truck, tap_reason }

type Press =
  | tap(Side)
  | reason(position: Int)
  | undo
  | undo_and_redo
  | release
  | release_and_put_back
  | new_shift
  | reload

data Step { tab: Int, bay: Int, press: Press, pause: Int }

// A page is slow to open, so a few long sessions take the place of many generated ones. Each truck
// is released for good near the end.
fn session(seed: u64) -> List<Step> {
  others = [Press.undo, :undo, :undo_and_redo, :release_and_put_back, :new_shift, :reload]
  pauses = [0, 1, 7, 19, 40]
  var rng = random.new(seed), steps = List<Step>()
  for _ in 0..40 {
    press: Press = if rng.below(5) < 3 {
      :tap(Side.all[rng.below(3)])
    } else {
      others[rng.below(6)]
    }

    steps.push(Step { tab: rng.below(2), bay: rng.below(2), press, pause: pauses[rng.below(5)] })
  }

  steps[34] = Step { ..steps[34], bay: 0, press: :release }
  steps[38] = Step { ..steps[38], bay: 1, press: :release }
  for _ in 0..16 {
    at = rng.below(steps.size)
    steps.insert(at, Step { ..steps[at], press: :reason(rng.below(2)) })
  }

  steps
}

// What was lit after a press that changed something.
data Lit { at: Int, side: Side, reason: Text = "" }

// Its times are in seconds since 09:00, when the truck arrived.
data Bay {
  door: Door,
  due: Int,
  holders: List<Side> = [],
  history: List<Lit> = [Lit { at: 0, side: :working }],
  is_occupied: Bool = true,
}

fn Bay.running(self) -> Side { @history[@history.size - 1].side }

fn Bay.reason(self) -> Text { @history[@history.size - 1].reason }

fn Bay.held(self, side: Side, from: Int) -> Int {
  @holders[from.clamp(0, @holders.size)..].count(holder => holder == side)
}

fn digits(seconds: Int) -> Text {
  "0:{(seconds / 60).zero_pad(2)}:{(seconds % 60).zero_pad(2)}"
}

// Each truck has one free minute, and then pays a dollar a minute.
fn Bay.free_time(self) -> Text {
  over = @held(:working, @due) + @held(:us, @due) - 60
  if over > 0 { "${over / 60}.00 {digits(over)} over" } else { "{digits(-over)} free" }
}

fn Bay.press(edit self, tab: BrowserTab, press: Press) {
  match press {
    :tap(side) => {
      helpers.tap(tab, @door, side)
      if side != @running() { @history.push(Lit { at: @holders.size, side }) }
    }
    :reason(position) => {
      label = Reason.all.filter(it => it.side == @running())[position].label
      tap_reason(tab, @door, label)
      reason = if label == @reason() { "" } else { label }
      @history.push(Lit { at: @holders.size, side: @running(), reason })
    }
    :undo | :undo_and_redo if @history.size == 1 => expect tab.is_disabled("Undo at door {@door}")
    :undo => {
      tab.click("Undo at door {@door}")
      mistake = @history.pop() else panic("there's a press to undo")
      for second in mistake.at..@holders.size { @holders[second] = @running() }
    }
    :undo_and_redo => {
      tab.click("Undo at door {@door}")
      tab.click("Redo")
    }
    :release => {
      tab.click("Release door {@door}")
      tab.click("Close")
      @is_occupied = false
    }
    :release_and_put_back => {
      tab.click("Release door {@door}")
      tab.click("Put back at door {@door}")
      @history = [@history[@history.size - 1]]
    }
    :new_shift | :reload => panic("that isn't pressed at a door")
  }
}

fn expect_shown(tab: BrowserTab, bays: [Bay], shift_began: Int) {
  occupied = bays.filter(bay => bay.is_occupied)
  expect tab.texts(css(".door")) == occupied.map(bay => "{bay.door}")
  for bay in occupied {
    expect faces(tab, bay.door) == Side.all.map(side => digits(bay.held(side, 0)))
    expect free_time(tab, bay.door).starts_with(bay.free_time())
    expect lit_reason(tab, bay.door) == bay.reason()
  }

  ours = bays.sum(bay => bay.held(:us, shift_began))
  theirs = bays.sum(bay => bay.held(:driver, shift_began))
  expect helpers.score(tab) == "On us {ours / 60}, On them {theirs / 60}"
}

test "two tabs and two doors agree with a count of each second" with test_tabs {
  set_time_limit(120s)
  steps = session(each(1, 2, 3, 4, 5, 6))
  tabs = [open_tab("/"), open_tab("/")]
  tabs[0].click("Clear samples")
  var bays = [Bay { door: 3, due: -30 }, Bay { door: 5, due: 45 }], now = 0, shift_began = 0
  for bay in bays {
    var arrived = acme(door: bay.door, free_minutes: 1)
    arrived.terms.appointment = nine_o_clock + bay.due
    store_truck(tabs[0], arrived)
  }

  for step in steps {
    tab = tabs[step.tab]
    match step.press {
      :reload => tab.reload()
      :new_shift => {
        helpers.start_shift(tab)
        tab.click("Doors")
        shift_began = now
      }
      else => if bays[step.bay].is_occupied { bays[step.bay].press(tab, step.press) }
    }

    wait(1s * step.pause)
    now += step.pause
    for edit bay in bays {
      if bay.is_occupied { bay.holders.grow_by(step.pause, bay.running()) }
    }

    for shown in tabs { expect_shown(shown, bays, shift_began) }
  }
}
