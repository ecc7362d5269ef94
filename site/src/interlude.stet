// The timing of what's shown between two growing seasons. The game has already moved on by then, so
// nothing is lost if it's skipped.
import ./footpath { Footpath, resting_place, waiting_place }
import ./game { Game, Report }
import ./point { Point }
import ./villagers { Villager }

const crest_time = 1.5
const monsoon_time = 3.6
const walking_speed = 115.0
const time_between_walkers = 1.2

pub data Interlude { report: Report, seconds: F64 = 0.0 }

pub fn Interlude.is_monsoon(self) -> Bool { @seconds < monsoon_time }

pub fn Interlude.is_over(self, game: Game) -> Bool {
  not @is_monsoon() and @report.walkers.all(walker => pose_of(walker, game, self).stage == :across)
}

// How much of the flood's height the river has now, from 0 to 1.
pub fn Interlude.flood_share(self) -> F64 {
  eased(@seconds / (crest_time - 0.2)) * (1.0 - eased((@seconds - crest_time - 0.5) / 1.6))
}

// Roots tear loose when the flood crests. From then on this goes from 0 to 1, while they drift away
// and the others thicken.
pub fn Interlude.aftermath(self) -> F64 {
  eased((@seconds - crest_time) / (monsoon_time - crest_time))
}

fn eased(share: F64) -> F64 {
  x = share.clamp(0.0, 1.0)
  x * x * (3.0 - 2.0 * x)
}

pub type Stage = waiting | walking | across
pub data Pose { stage: Stage, place: Point, distance: F64 = 0.0 }

// Where a villager is shown, during an interlude or outside one.
pub fn pose_of(villager: Villager, game: Game, interlude: read Interlude?) -> Pose {
  // Only this year's walkers are shown walking, and only those who have crossed are shown across.
  claim if result.stage == :walking {
    interlude is some(playing) and playing.report.walkers.has(villager)
  }

  claim if result.stage == :across { Int(villager) < game.crossing_years.size }

  waiting = Pose { stage: :waiting, place: waiting_place(game.bridge.gorge, villager) }
  across = Pose { stage: :across, place: resting_place(game.bridge.gorge, villager) }
  if Int(villager) >= game.crossing_years.size { return waiting }

  playing = interlude else return across
  route = playing.report.route else return across
  turn = playing.report.walkers.find(villager) else return across
  distance = (playing.seconds - monsoon_time - F64(turn) * time_between_walkers) * walking_speed
  if distance < 0.0 { return waiting }
  place = Footpath(game.bridge, route, villager).place_after(distance) else return across
  Pose { stage: :walking, place, distance }
}

// At no moment are two villagers on their way over. So a path that bears each of the year's walkers
// bears all the weight that's ever on it.
pub proof fn go_one_at_a_time(game: Game, playing: Interlude, strength: Size) {
  spec walking = Villager.all.filter(one => pose_of(one, game, playing).stage == :walking)
  claim walking.size <= 1
  claim if every walker in playing.report.walkers { walker.kilograms <= strength } {
    walking.sum(one => one.kilograms) <= strength
  }
}
