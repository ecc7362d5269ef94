// Which part of its year the game is in. The status line, the buttons and the picture all go by
// this.
import ./game { Game }
import ./interlude { Interlude }

pub type Phase = growing | monsoon(Interlude) | crossing(Interlude) | finale

pub fn phase_of(game: Game, interlude: read Interlude?, has_left_finale: Bool) -> Phase {
  if interlude is some(playing) {
    return if playing.is_monsoon() { :monsoon(playing) } else { :crossing(playing) }
  }

  has_just_finished = game.finishing_year() == game.years_passed and game.tip is none
  if has_just_finished and not has_left_finale { :finale } else { :growing }
}
