// The card that's shown under the bridge once the whole village has crossed.
import ./play
import ./words

pub view Finale() {
  <div class="finale">
    <h2>"A living bridge, in {play.game.years_passed} years"</h2>
    <p>{words.summary(play.game.bridge)}</p>
    <div class="row">
      <button autofocus on.click={play.keep_growing()}>"Keep growing"</button>
    </div>
  </div>
}
