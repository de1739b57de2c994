// The clock behind every animation.

// Calls `show` on each frame, with a number that rises from 0 to 1. Someone who has asked for less
// motion gets only the end.
pub fn animate(time: Duration, show: fn(F64)) {
  if not Window.matches_media("(prefers-reduced-motion: reduce)") {
    var last_frame = await Window.next_frame(), progress = 0.0
    while progress < 1.0 {
      show(progress)
      now = await Window.next_frame()

      // A hidden tab gets no frames, so a long gap counts as a short one.
      progress += min(now - last_frame, 250.0) / F64(time.ms())
      last_frame = now
    }
  }

  show(1.0)
}

// Starts and ends gently.
pub fn ease(progress: F64) -> F64 {
  t = progress.clamp(0.0, 1.0)
  t * t * (3.0 - 2.0 * t)
}
