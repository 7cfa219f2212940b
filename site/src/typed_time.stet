// Which moment a typed time means. A field has no zone, so when the clocks go back there are two.
import locale
import ./stay { Second }

// It's the one nearer to the minute that the field was filled in with, and the earlier in a tie.
// The later isn't taken if it's after `latest`.
pub fn meant(typed: Moment, filled: Second, latest: Second? = none) -> Second {
  shown = filled.floor_div(60) * 60
  (earlier, later) = readings(typed)
  is_nearer = (later - shown).abs() < (earlier - shown).abs()
  if is_nearer and later <= (latest else later) { later } else { earlier }
}

// The first and last moments at which the phone's clock shows what it does at this one.
fn readings(at: Moment) -> (Second, Second) {
  var first = at, last = at
  for nearby in [at - 24h, at + 24h] {
    (own, other) = (locale.utc_offset(at), locale.utc_offset(nearby))
    twin = at + (own else continue) - (other else continue)
    if locale.utc_offset(twin) == other { (first, last) = (min(first, twin), max(last, twin)) }
  }

  (first.seconds(), last.seconds())
}
