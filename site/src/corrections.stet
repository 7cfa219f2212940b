// A timeline's Corrections list, which has an entry for each correction, Put back and Edit of the
// terms. An entry keeps the figures as they stood, so nothing that happens later can alter them.
import json { Json }
import ./free_time { Terms, Usd }
import ./stay { Second }
import ./tally { Tally }
import ./timeline { Stretch }

pub type Change =
  | arrival(was: Second, became: Second)
  | release(was: Second, became: Second)
  | span(was: Tally, became: Stretch)
  | put_back(release: Second)
  | terms(was: Terms, became: Terms)

pub data Entry {
  made_at: Second,
  change: Change,
  fee_before: Usd,
  fee_after: Usd,
  note: Text = "",

  // What a move took out of the stay, oldest first.
  cut_off: List<Stretch> = [],
}

pub Change is Json
pub Entry is Json
