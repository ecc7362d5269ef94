// The dialog in which to choose a gorge and start again.
import widgets/dialog
import ./gorge { Gorge }
import ./play
import ./saving
import ./steering

var is_open = false

pub fn open() {
  steering.let_go()
  @is_open = true
}

table character(gorge: Gorge) -> Str {
  :brook => "Mild floods"
  :falls => "High floods"
  :chasm => "Fierce floods"
}

fn start(gorge: Gorge) {
  @is_open = false
  play.start_over(gorge)
}

pub view NewBridge() {
  if @is_open {
    <dialog.Dialog aria-label="Choose a gorge" on.close={@is_open = false}>
      <h2>"Choose a gorge"</h2>
      if not play.game.bridge.strands.is_empty() {
        <p>"This replaces the bridge that you have now."</p>
      }
      <div class="gorges">
        for gorge in Gorge.all {
          <button on.click={start(gorge)}>
            <b>{gorge.label}</b>
            <small>"{gorge.span_meters} m wide"</small>
            <small>{character(gorge)}</small>
            <Times gorge={gorge}/>
          </button>
        }
      </div>
      <footer><button autofocus on.click={@is_open = false}>"Cancel"</button></footer>
    </dialog.Dialog>
  }
}

view Times(gorge: Gorge) {
  live earlier = saving.best_time_before_bracing(gorge)

  if saving.best_time(gorge) is some(years) {
    <em>"Best: {years} years"</em>
  } else if @earlier is none {
    <em>"Not bridged"</em>
  }
  if @earlier is some(years) {
    <em class="earlier">"Before bracing: " <span>"{years} years"</span></em>
  }
}
