// The second that the whole page is drawn at, so that its figures agree with each other.
import ./stay { Second }

pub var now: Second = Clock.now().seconds()

// A handler reads the clock afresh, since no tick comes while the phone sleeps.
pub fn read() -> Second {
  @now = Clock.now().seconds()
  @now
}

// In a function's claim, this says that `at` is what the phone's clock told that very call. So it
// can't be `now` as it was left before the phone slept.
pub spec fn has_just_read(at: Second) -> Bool {
  any Clock.now returned moment { at == moment.seconds() }
}

task tick {
  loop {
    moment = Clock.now()
    await sleep(moment.round_down(1s) + 1s - moment)
    _ = read()
  }
}
