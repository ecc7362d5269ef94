// A game in which the player grows a living bridge, one root a year.
import browser
import icons { Icon }
import widgets/dialog
import ./finale { Finale }
import ./game { Game }
import ./help { Help }
import ./keys
import ./new_bridge { NewBridge }
import ./panel { Panel }
import ./play
import ./pointer
import ./sound
import ./stage { Stage }
import ./steering
import ./tip { steps_in_a_season }
import ./words

// No handler or task can pass a year in any other way.
claim never uses Game.end_season except [play.end_season]

// Nor can one cut a root without a yes.
claim before play.cut(_) { dialog.confirm returned true }
claim never uses Game.cut except [play.cut]

view Page() {
  <main
    class="dark"
    on.mount={pointer.watch_clicks(element)}
    on.keydown={keys.press(event)}
    on.keyup={steering.lift_key(event)}
  >
    <Header/>
    <section class="scene" aria-label="The season">
      <Stage/>
      if play.is_celebrating { <Finale/> }
      <SeasonBar/>
    </section>
    <Panel/>
    <Help/>
    <NewBridge/>
    <dialog.ConfirmDialog/>
  </main>
}

view Header() {
  <header>
    <h1>"Roots Across the Gorge " <small>{play.game.bridge.gorge.label}</small></h1>
    <div class="row">
      <button
        class="ghost icon"
        aria-label="Sound"
        aria-pressed={sound.is_on}
        on.click={sound.toggle()}
      >
        <Icon name={if sound.is_on { icons.volume_2 } else { icons.volume_x }}/>
      </button>
      <button class="ghost" on.click={help.open()}>
        <Icon name={icons.book_open}/>"How to play"
      </button>
      <button class="ghost" on.click={new_bridge.open()}>
        <Icon name={icons.sprout}/>"New bridge"
      </button>
    </div>
  </header>
}

view SeasonBar() {
  live steps_left = steps_in_a_season - play.leading_tip.steps
  live message = words.status(play.game, play.phase, play.survey, play.has_lost_bridge)

  <div class="season-bar">
    <h2>"Year {play.year}"</h2>
    if play.is_unsaved {
      <strong class="unsaved" role="alert">
        "Not saved: a reload will lose your latest moves."
      </strong>
    }
    <p role="status">{@message}</p>
    // Skip has a place of its own, so that a double click on it can't cost a year.
    if play.can_grow {
      <label class="growth">
        <span>"{words.length_of(@steps_left)} left to grow"</span>
        <progress max={steps_in_a_season} value={@steps_left}></progress>
      </label>
    } else if play.can_skip {
      <button class="skip" on.click={play.skip()}>"Skip"</button>
    }
    <button disabled={not play.can_grow} on.click={play.end_season()}>
      if play.game.tip is none { "Let a year pass" } else { "End the season" }
    </button>
  </div>
}
