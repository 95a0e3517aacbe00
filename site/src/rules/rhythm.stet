// When each pane of a tune is sung. Being a jingle, it goes round and round.
import ./tune { PaneNumber }

pub const note_ms = [400, 200, 200, 600, 200, 400, 400, 800]

const round_ms = 4000

// The pane that's being sung this long after the singing began, and how much of its note is left.
// It's none during the breath between rounds.
pub fn note_at(elapsed_ms: Int) -> (PaneNumber, F64)? {
  if elapsed_ms < 0 { return none }
  var rest_ms = elapsed_ms % round_ms
  for at, length_ms in note_ms {
    if rest_ms < length_ms { return (at, 1.0 - F64(rest_ms) / F64(length_ms)) }
    rest_ms -= length_ms
  }

  none
}

expect note_at(0) == some((0, 1.0)) and note_at(500) == some((1, 0.5))
expect note_at(3000) == some((7, 0.25)) and note_at(4400) == some((1, 1.0))
expect note_at(3200) is none and note_at(-1) is none
