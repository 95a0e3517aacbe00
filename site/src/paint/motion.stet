import ../rules/tune { PaneNumber }

// The moment that's being painted. `pane` is being sung, and its `loudness` fades from 1 to 0.
pub data Pulse { now_ms: Int, pane: PaneNumber?, loudness: F64, bell_rung_ms: Int? }

pub const long_ago_ms = -60_000

// How far through something that lasts `length_ms` this is, from 0 to 1.
pub fn progress(elapsed_ms: Int, length_ms: Int) -> F64 {
  (F64(elapsed_ms) / F64(length_ms)).clamp(0.0, 1.0)
}

// Starts briskly and settles.
pub fn ease(share: F64) -> F64 { 1.0 - (1.0 - share).powi(3) }
