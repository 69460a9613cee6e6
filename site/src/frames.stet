// Timing for whatever moves.
const longest_frame_ms = 250.0

// A hidden tab gets no frames, so a long gap counts as a short one.
pub fn seconds_between(earlier: F64, later: F64) -> F64 {
  min(later - earlier, longest_frame_ms) / 1000.0
}

pub fn prefers_stillness() -> Bool { Window.matches_media("(prefers-reduced-motion: reduce)") }
