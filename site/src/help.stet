// The dialog that explains the game.
import widgets/dialog
import widgets/shortcuts
import ./keys
import ./steering
import ./strength { kilograms_a_year }

var is_open = false

pub fn open() {
  steering.let_go()
  @is_open = true
}

pub view Help() {
  if @is_open {
    <dialog.Dialog class="help" aria-label="How to play" on.close={@is_open = false}>
      <h2 tabindex="-1" autofocus>"How to play"</h2>
      <p class="muted">
        "In Meghalaya, Khasi and Jaintia communities lead the roots of rubber figs over rivers, and "
        "tend them for generations. Real bridges take decades. This one is a little quicker."
      </p>
      <div class="columns">
        <Rules/>
        <div>
          <p>"The arrow keys steer too. Hold Shift with them to see the dots without growing."</p>
          <shortcuts.Sheet commands={keys.commands}/>
        </div>
      </div>
      <footer>
        <button class="primary" on.click={@is_open = false}>"Back to the gorge"</button>
      </footer>
    </dialog.Dialog>
  }
}

view Rules() {
  <div class="stack">
    <p>
      <b>"Lead one root a year. "</b>
      "Press a bud, and hold the pointer where the tip should go. The dots turn amber where it "
      "will be too far from support to climb."
    </p>
    <p>
      <b>"Lean on older roots. "</b>
      "The tip fuses with any that it touches, and the thicker they are, the better they hold it."
    </p>
    <p>
      <b>"Stay above the floods. "</b>
      "They take what’s under the mark, and whatever that cuts off from both trees."
    </p>
    <p>
      <b>"Get the village across. "</b>
      "A root bears {kilograms_a_year} kg for each year of its age. Another root adds its years "
      "where it’s fused within a meter and also lies within 0.4 m, so a shoot over a gap is on its "
      "own. Villagers wait for a path that bears them all the way, and cross one at a time. A "
      "path has to start and end in a bank, since they won’t climb a trunk."
    </p>
  </div>
}
