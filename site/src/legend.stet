// The switch that colors the strands by age, and the key to those colors, from which a root can be
// cut.
import icons { Icon }
import widgets/dialog
import ./art/ages
import ./play
import ./steering

var is_switched_on = false

// The strand that's been picked out from the rest, by its number.
pub var picked: Size? = none

pub live is_showing = @is_switched_on or play.is_celebrating

// No root is picked out of the player's sight.
tested claim @is_showing or @picked is none

pub fn toggle() {
  if not play.is_celebrating { @is_switched_on = not @is_switched_on }
}

// A new root shouldn't start out dimmed, a new bridge has other strands, and a cut one is gone.
// A pick is also put away with the key.
task forget_pick {
  restart on play.game.bridge.strands.size, play.game.bridge.cut_strands, @is_showing

  @picked = none
}

action ask_to_cut(strand: Size) {
  skip if running

  steering.let_go()
  is_sure = await dialog.confirm(
    "Cut the {play.game.bridge.strands[strand].age}-year-old root?",
    detail: "It won't grow back.",
    accept: "Cut",
    decline: "Keep",
    is_destructive: true,
  )
  if is_sure { play.cut(strand) }
}

// Once another tab has changed the game, a yes could cut a root that wasn't asked about.
task withdraw_question {
  run while ask_to_cut.running

  asked_about = copy play.game
  await until play.game != asked_about
  ask_to_cut.stop()
}

pub view Legend() {
  live uncut = play.game.bridge.uncut_strands()
  live oldest = play.game.bridge.oldest_uncut_age()

  <label>
    <input
      type="checkbox"
      role="switch"
      checked={@is_showing}
      disabled={play.is_celebrating}
      on.change={@is_switched_on = checked}
    />
    "Color by age"
  </label>
  if play.game.bridge.strands.is_empty() {
    <p>"None has been grown yet."</p>
  } else if @uncut.is_empty() {
    <p>"All have been cut."</p>
  } else if @is_showing {
    <div class="key" role="group" aria-label="Each root’s age in years">
      for strand in @uncut {
        <Chip strand={strand} age={play.game.bridge.strands[strand].age} oldest={@oldest}/>
      }
    </div>
    if @picked is some(strand) {
      <button class="cut" disabled={not play.can_cut} on.click={ask_to_cut(strand)}>
        <Icon name={icons.scissors}/>"Cut this root"
      </button>
    } else {
      <p>"Ages are in years. Pick one to trace that root, or to cut it."</p>
    }
  }
}

view Chip(strand: Size, age: Size, oldest: Size) {
  <button
    class="plain"
    style.background-color="hsl({ages.hue(age, oldest)} 90% 68%)"
    aria-label="{age.with_noun("year", "years")} old"
    aria-pressed={@picked == strand}
    on.click={@picked = if @picked == strand { none } else { some(strand) }}
  >
    "{age}"
  </button>
}
