// A game in which the player grows a living bridge, one root a year.
import ./gorge { meter }
import ./play
import ./stage { Stage }
import ./tip { step_length, steps_in_a_season }

view Page() {
  <main class="dark">
    <header>
      <h1>"Roots Across the Gorge"</h1>
    </header>
    <section class="scene" aria-label="The season">
      <Stage/>
      <SeasonBar/>
    </section>
  </main>
}

view SeasonBar() {
  live steps_left = steps_in_a_season - play.leading_tip.steps

  <div class="season-bar">
    <h2>"Year {play.game.years_passed + 1}"</h2>
    <label class="growth">
      <span>"{(F64(@steps_left) * step_length / meter).to_fixed(1)} m left to grow"</span>
      <progress max={steps_in_a_season} value={@steps_left}></progress>
    </label>
    <button on.click={play.end_season()}>
      if play.game.tip is none { "Let a year pass" } else { "End the season" }
    </button>
  </div>
}
