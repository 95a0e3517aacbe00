// How far the singing has got. The sound, the lit pane and the glow on the picture all follow this.
import ./journey
import ./rules/rhythm
import ./rules/tune { PaneNumber }
import ./trail

var start_ms = 0

// The pane that's being sung, and how loudly.
pub live note = if trail.screen == :nave {
  none
} else {
  rhythm.note_at(journey.now_ms - @start_ms)
}

pub live sung_pane = @note?.0

pub fn start_over() { @start_ms = journey.now_ms }
pub fn skip_to(at: PaneNumber) { @start_ms = journey.now_ms - rhythm.note_ms[..at].sum() }
