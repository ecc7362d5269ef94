// Measures the time between frames.
pub type FrameClock { last_frame: F64? = none }

pub fn FrameClock.new() -> FrameClock { FrameClock {} }

// The seconds since the last frame. A hidden tab gets no frames, so a long gap counts as a short
// one.
pub fn FrameClock.tick(edit self, milliseconds: F64) -> F64 {
  gap = milliseconds - (@last_frame else milliseconds)
  @last_frame = milliseconds
  min(gap / 1000.0, 0.25)
}
