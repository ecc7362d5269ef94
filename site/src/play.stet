// The game that's being played, and the moves that change it.
import ./frames { FrameClock }
import ./game { Game }
import ./gorge { Bud, Gorge }
import ./interlude { Interlude }
import ./phase { phase_of }
import ./saving
import ./sound
import ./steering
import ./survey { Survey, survey_of }
import ./tip { Tip, steps_in_a_season }

const steps_a_second = 8.0
const forecast_steps = 20

live saved = saving.saved_game(on.other_game: take_up(value))

pub var game = @saved.game

pub live is_unsaved = @saved.is_unsaved

// Whether this game stands in for a saved one that was refused, and has had no move yet.
var is_stand_in = @saved.is_refused
pub live has_lost_bridge = @is_stand_in and @game.tip is none

pub var interlude: Interlude? = none
pub var bud = Bud.west_foot

// A search is too slow for every step, and a root bears nothing until its season ends. So this is
// worked out between seasons.
pub var survey: Survey? = survey_of(@game)

var has_left_finale = false

pub live phase = phase_of(@game, @interlude, @has_left_finale)
pub live is_celebrating = @phase is :finale
pub live can_grow = @phase is :growing
pub live can_skip = @phase is :monsoon(_) | :crossing(_)
pub live can_cut = @phase is :growing | :finale and @game.tip is none

// An interlude, or the finale, belongs to the year that it ends.
pub live year = @game.years_passed + if @can_grow { 1 } else { 0 }

// How far the tip has got toward its next knot, from 0 to 1.
pub var step_share = 0.0

// This season's tip, or the one that the chosen bud would put out.
pub live leading_tip = @game.tip else Tip.at_bud(@game.bridge, @bud)

pub fn choose_bud(chosen: Bud) {
  if @game.tip is none { @bud = chosen }
}

// The steps that the tip will take next, if the player goes on pointing the same way.
pub fn forecast() -> List<Tip> {
  var tips = List<Tip>(), latest = @leading_tip
  while tips.size < forecast_steps and latest.ending(@game.bridge) is none {
    latest = latest.stepped(@game.bridge, steering.aim_from(latest.place) else break)
    tips.push(latest)
  }

  tips
}

task grow {
  run while steering.is_leading and @can_grow

  var clock = FrameClock()
  loop { grow_for(clock.tick(await Window.next_frame())) }
}

task save_on_letting_go {
  loop {
    await until steering.is_leading
    await until not steering.is_leading
    if @game.tip is not none { @saved.write(@game) }
  }
}

fn grow_for(seconds: F64) {
  var due = @step_share + seconds * steps_a_second
  while steering.aim_from(@leading_tip.place) is some(aim) {
    if due < 1.0 {
      @step_share = due
      return
    }

    due -= 1.0
    @step_share = 0.0
    @game.grow(@bud, aim)
    if @game.bridge.joins.last() is some(join) and @game.bridge.is_graft(join) {
      sound.graft(F64(@leading_tip.steps) / F64(steps_in_a_season))
    }

    if @game.ending() is not none { return end_season() }
  }
}

pub fn end_season() {
  if not @can_grow { return }

  @step_share = 0.0
  change_game(game => {
    report = game.end_season()
    sound.season_ends(not report.walkers.is_empty())
    @interlude = Interlude { report }
  })

  @saved.write(@game)

  // This comes after the write, so that a tab that has to yield gets no time for a finish it drops.
  saving.note_time(@game)
}

pub fn cut(strand: Size) {
  if not @can_cut { return }

  change_game(game => game.cut(strand))
  @saved.write(@game)
}

task play_interlude {
  run while @interlude is not none

  var clock = FrameClock()
  loop {
    seconds = clock.tick(await Window.next_frame())
    if edit @interlude is some(playing) { playing.seconds += seconds }
    if @interlude?.is_over(@game) == true { end_interlude() }
  }
}

pub fn skip() {
  if @can_skip { end_interlude() }
}

fn end_interlude() {
  // The next root needs a press of its own.
  steering.let_go()
  @interlude = none
}

pub fn keep_growing() {
  steering.let_go()
  @has_left_finale = true
}

pub fn start_over(gorge: Gorge) {
  take_up(Game(gorge))
  @saved.write(@game)
}

// Drops whatever was going on, and plays this game instead.
fn take_up(other: Game) {
  end_interlude()
  change_game(game => game = other)
  @has_left_finale = false
  @step_share = 0.0
}

// Every change but a step of growth goes through here, so nothing is left out of date.
fn change_game(change: fn(edit Game)) {
  change(edit @game)
  @survey = survey_of(@game)
  @is_stand_in = false
}
