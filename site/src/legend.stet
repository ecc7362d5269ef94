// The switch that colors the strands by age, and the key to those colors.
import ./art/ages
import ./play

var is_switched_on = false

// The strand that's been picked out from the rest, by its number.
pub var picked: Size? = none

pub live is_showing = @is_switched_on or play.is_celebrating

pub fn toggle() {
  if not play.is_celebrating { @is_switched_on = not @is_switched_on }
}

// A new root shouldn't start out dimmed, and a new bridge has other strands.
task forget_pick {
  restart on play.game.bridge.strands.size

  @picked = none
}

pub view Legend() {
  <label>
    <input
      type="checkbox"
      role="switch"
      checked={@is_showing}
      disabled={play.is_celebrating}
      on.change={@is_switched_on = checked}
    />
    "Color by age"
  </label>
  if play.game.bridge.strands.is_empty() {
    <p>"None has been grown yet."</p>
  } else if @is_showing {
    <div class="key" role="group" aria-label="Each root’s age in years">
      for number, strand in play.game.bridge.strands key number {
        <Chip strand={number} age={strand.age}/>
      }
    </div>
    <p>"Ages are in years. Pick one to trace that root."</p>
  }
}

view Chip(strand: Size, age: Size) {
  <button
    class="plain"
    style.background-color="hsl({ages.hue(age, play.game.bridge.oldest_age())} 90% 68%)"
    aria-label="{age.with_noun("year", "years")} old"
    aria-pressed={@picked == strand}
    on.click={@picked = if @picked == strand { none } else { some(strand) }}
  >
    "{age}"
  </button>
}
