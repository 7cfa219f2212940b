// The second that the whole page is drawn at, so that its figures agree with each other.
import ./stay { Second }

pub var now: Second = Clock.now().seconds()

// A handler reads the clock afresh, since no tick comes while the phone sleeps.
pub fn read() -> Second {
  @now = Clock.now().seconds()
  @now
}

task tick {
  loop {
    moment = Clock.now()
    await sleep(moment.round_down(1s) + 1s - moment)
    _ = read()
  }
}
