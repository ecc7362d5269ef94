// The figures beside the picture.
import ./bracing { Brace }
import ./interlude { pose_of }
import ./legend { Legend }
import ./play
import ./villagers { Villager }
import ./words

pub view Panel() {
  <aside aria-label="The bridge and the village">
    <Figures/>
    <section>
      <h2>"The village"</h2>
      <ul class="villagers">
        for villager in Villager.all { <VillagerRow villager={villager}/> }
      </ul>
    </section>
    // This takes the focus when the button that had it goes with its root.
    <section class="roots" tabindex="-1" aria-label="The roots">
      <h2>"The roots"</h2>
      <Legend/>
    </section>
  </aside>
}

view Figures() {
  live flood = play.game.bridge.gorge.flood_meters(play.year - 1)

  <dl class="figures">
    <div>
      <dt>"The bridge bears"</dt>
      <dd>
        if play.survey is some(survey) { "{survey.route.strength} kg" } else { "No span" }
      </dd>
    </div>
    <div><dt>"This year’s flood"</dt><dd>"{@flood.to_fixed(1)} m"</dd></div>
    <div><dt>"Railed"</dt><dd>{share(play.survey?.bracing.rails)}</dd></div>
    <div><dt>"Hung"</dt><dd>{share(play.survey?.bracing.hangers)}</dd></div>
  </dl>
}

fn share(braces: read List<Brace>?) -> Text {
  if braces is some(along_path) { "{bracing.percent(along_path)}%" } else { "–" }
}

view VillagerRow(villager: Villager) {
  live stage = pose_of(villager, play.game, play.interlude).stage

  <li class={@stage.name}>
    <span class="dot" style.color={villager.color}></span>
    <div>
      {villager.label}<small>{villager.errand}</small>
      if @stage != :across and words.needs_of(villager) is some(needs) {
        <small class="needs">{needs}</small>
      }
    </div>
    <b>
      match (@stage, play.game.crossing_years.get(Int(villager))) {
        (:across, some(year)) => "✓ Year {year}"
        (:walking, _) => "Crossing"
        else => "{villager.kilograms} kg"
      }
    </b>
  </li>
}
