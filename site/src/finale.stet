// The card that's shown under the bridge once the whole village has crossed.
import browser
import ./new_bridge
import ./play
import ./words

pub view Finale() {
  <div class="finale">
    <h2>"A living bridge, in {play.game.years_passed} years"</h2>
    <p>{words.summary(play.game.bridge)}</p>
    <div class="row">
      // With `autofocus`, a short window would scroll down to this, and away from the bridge.
      <button on.mount={element.focus(prevent_scroll: true)} on.click={play.keep_growing()}>
        "Keep growing"
      </button>
      <button class="primary" on.click={new_bridge.open()}>"Try another gorge"</button>
    </div>
  </div>
}
