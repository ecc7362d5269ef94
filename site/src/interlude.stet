// The timing of what's shown between two growing seasons. The game has already moved on by then, so
// nothing is lost if it's skipped.
import ./game { Report }

const crest_time = 1.5
const monsoon_time = 3.6

pub data Interlude { report: Report, seconds: F64 = 0.0 }

pub fn Interlude.is_monsoon(self) -> Bool { @seconds < monsoon_time }

pub fn Interlude.is_over(self) -> Bool { not @is_monsoon() }

// How much of the flood's height the river has now, from 0 to 1.
pub fn Interlude.flood_share(self) -> F64 {
  eased(@seconds / (crest_time - 0.2)) * (1.0 - eased((@seconds - crest_time - 0.5) / 1.6))
}

// Roots tear loose when the flood crests. From then on this goes from 0 to 1, while they drift away
// and the others thicken.
pub fn Interlude.aftermath(self) -> F64 {
  eased((@seconds - crest_time) / (monsoon_time - crest_time))
}

fn eased(share: F64) -> F64 {
  x = share.clamp(0.0, 1.0)
  x * x * (3.0 - 2.0 * x)
}
