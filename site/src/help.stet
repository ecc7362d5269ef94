// The dialog that explains the game.
import widgets/dialog
import widgets/shortcuts
import ./bracing { bracing_age, unhung_limit, unrailed_limit }
import ./keys
import ./steering
import ./strength { kilograms_a_year }

var is_open = false

pub fn open() {
  steering.let_go()
  @is_open = true
}

pub view Help() {
  if @is_open {
    <dialog.Dialog class="help" aria-label="How to play" on.close={@is_open = false}>
      <h2 tabindex="-1" autofocus>"How to play"</h2>
      <p class="muted">
        "In Meghalaya, Khasi and Jaintia communities lead the roots of rubber figs over rivers, and "
        "tend them for generations. Real bridges take decades. This one is a little quicker."
      </p>
      <div class="columns">
        <Rules/>
        <div>
          <p>"The arrow keys steer too. Hold Shift with them to see the dots without growing."</p>
          <shortcuts.Sheet commands={keys.commands}/>
        </div>
      </div>
      <div class="columns">
        <BracingRules/>
        <div class="stack">
          <BracingPicture/>
          <Cutting/>
        </div>
      </div>
      <footer>
        <button class="primary" on.click={@is_open = false}>"Back to the gorge"</button>
      </footer>
    </dialog.Dialog>
  }
}

view Rules() {
  <div class="stack">
    <p>
      <b>"Lead one root a year. "</b>
      "Press a bud, and hold the pointer where the tip should go. The dots turn amber where it "
      "will be too far from support to climb."
    </p>
    <p>
      <b>"Lean on older roots. "</b>
      "The tip fuses with any that it touches, and the thicker they are, the better they hold it."
    </p>
    <p>
      <b>"Stay above the floods. "</b>
      "They take what’s under the mark, and whatever that cuts off from both trees."
    </p>
    <p>
      <b>"Get the village across. "</b>
      "A root bears {kilograms_a_year} kg for each year of its age. Another root adds its years "
      "where it’s fused within a meter and also lies within 0.4 m, so a shoot over a gap is on its "
      "own. Villagers wait for a path that bears them all the way, and cross one at a time. A "
      "path has to start and end in a bank, since they won’t climb a trunk."
    </p>
  </div>
}

view Cutting() {
  <p>
    <b>"Prune what you don’t want. "</b>
    "Before the year’s root sprouts, or in the finale, pick a root in the key under “Color by age”, "
    "and press “Cut this root”. That takes no time. The whole root goes for good, and so does any "
    "wood that reached a tree only through it."
  </p>
}

view BracingRules() {
  <div class="stack">
    <p>
      <b>"Give it a handrail. "</b>
      "More than 2 m from both cliff tops the path sways, and bears at most {unrailed_limit} kg. A "
      "root 0.75 to 1.5 m above it raises that to {unhung_limit} kg. It has to be joined to the "
      "path by about 4 m of wood at most, so dip it to touch the path every 3 m or so."
    </p>
    <p>
      <b>"Then hang it from the boughs. "</b>
      "With a hanger too, the path bears all that its wood can. A hanger is a root from a bough, "
      "where it’s at least 2 m above the banks. It holds up whatever is joined to it by about 6 m "
      "of wood or less."
    </p>
    <p>
      <b>"Plan ahead. "</b>
      "Both hold only from {bracing_age} years old. A dashed band shows where a rail is missing, and "
      "arrows show what isn’t hung. A solid line or a clock means that it only needs time."
    </p>
  </div>
}

// A meter is 20 units. The west half is braced, and the east half has the marks.
view BracingPicture() {
  <svg
    viewBox="0 0 320 170"
    role="img"
    aria-label="A bridge whose handrail dips to the path, and whose hanger drops to it from a bough"
  >
    <path class="land" d="M0 110 H30 L37 170 H0 Z M320 110 H290 L283 170 H320 Z"/>
    <path class="wood" stroke-width="9" d="M12 106 V0 M12 46 Q24 33 40 35 M308 106 V0"/>
    <path class="wood" stroke-width="6" d="M30 110 Q160 114 290 110"/>
    <path class="hanger" d="M40 35 C95 38 116 50 118 111"/>
    <path class="rail" d="M30 110 C36 82 78 82 85 111 C92 82 138 82 145 112 Q149 94 168 90"/>
    <rect class="band" x="190" y="81" width="60" height="15"/>
    <path class="bracket" d="M190 122 V127 H250 V122"/>
    <path class="arrows" d="M201 130 l4 -8 l4 8 Z M231 130 l4 -8 l4 8 Z"/>
    <text x="128" y="42">"Hanger"</text>
    <text x="68" y="80">"Handrail"</text>
    <text x="220" y="73">"No rail yet"</text>
    <text x="220" y="147">"Not hung yet"</text>
  </svg>
}
