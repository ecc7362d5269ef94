// The timing of what's shown between two growing seasons. The game has already moved on by then, so
// nothing is lost if it's skipped.
import ./footpath { Footpath, resting_place, waiting_place }
import ./game { Game, Report }
import ./point { Point }
import ./route { Route }
import ./villagers { Villager }

const crest_time = 1.5
const monsoon_time = 3.6
const walking_speed = 115.0

pub data Interlude { report: Report, seconds: F64 = 0.0 }

pub fn Interlude.is_monsoon(self) -> Bool { @seconds < monsoon_time }

pub fn Interlude.is_over(self, game: Game) -> Bool {
  not @is_monsoon() and @report.walkers.all(walker => pose_of(walker, game, self).stage == :across)
}

// How much of the flood's height the river has now, from 0 to 1.
pub fn Interlude.flood_share(self) -> F64 {
  eased(@seconds / (crest_time - 0.2)) * (1.0 - eased((@seconds - crest_time - 0.5) / 1.6))
}

// Roots tear loose when the flood crests. From then on this goes from 0 to 1, while they drift away
// and the others thicken.
pub fn Interlude.aftermath(self) -> F64 {
  eased((@seconds - crest_time) / (monsoon_time - crest_time))
}

fn eased(share: F64) -> F64 {
  x = share.clamp(0.0, 1.0)
  x * x * (3.0 - 2.0 * x)
}

pub type Stage = waiting | walking | across
pub data Pose { stage: Stage, place: Point, distance: F64 = 0.0 }

// Where a villager is shown, during an interlude or outside one.
pub fn pose_of(villager: Villager, game: Game, interlude: read Interlude?) -> Pose {
  // Only this year's walkers are shown walking, and only those who have crossed are shown across.
  claim if result.stage == :walking {
    interlude is some(playing) and playing.report.walkers.has(villager)
  }

  claim if result.stage == :across { Int(villager) < game.crossing_years.size }

  // Whoever isn't walking is at their own place on a bank.
  claim match result.stage {
    :waiting => identical(result.place, waiting_place(game.bridge.gorge, villager))
    :across => identical(result.place, resting_place(game.bridge.gorge, villager))
    :walking => true
  }

  waiting = Pose { stage: :waiting, place: waiting_place(game.bridge.gorge, villager) }
  across = Pose { stage: :across, place: resting_place(game.bridge.gorge, villager) }
  if Int(villager) >= game.crossing_years.size { return waiting }

  playing = interlude else return across
  route = playing.report.route else return across
  turn = playing.report.walkers.find(villager) else return across
  if playing.is_monsoon() { return waiting }
  (current_turn, pose) = playing.current_walker(game, route) else return across
  if turn == current_turn { pose } else if turn < current_turn { across } else { waiting }
}

// Whose turn it is, and where they've got to, or none once all have arrived. Each sets out when the
// one before has arrived.
fn Interlude.current_walker(self, game: Game, route: Route) -> (Size, Pose)? {
  var distance = (@seconds - monsoon_time) * walking_speed
  for turn, walker in @report.walkers {
    path = Footpath(game.bridge, route, walker)
    length = path.length()
    if distance < length {
      return (turn, Pose { stage: :walking, place: path.place_after(distance), distance })
    }

    distance -= length
  }

  none
}

// At no moment are two villagers on their way over. So a path that bears each of the year's walkers
// bears all the weight that's ever on it.
pub proof fn go_one_at_a_time(game: Game, playing: Interlude, strength: Size) {
  require every one in Villager.all { pose_of(one, game, playing) returns _ }

  spec walking = Villager.all.filter(one => pose_of(one, game, playing).stage == :walking)
  claim walking.size <= 1
  claim if every walker in playing.report.walkers { walker.kilograms <= strength } {
    walking.sum(one => one.kilograms) <= strength
  }
}
