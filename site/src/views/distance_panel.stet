// How far the band marches into the current chart.
import ../director
import ../rules/field

pub var shows_routes = false

fn yards(mils: Int) -> Text {
  count = field.nearest_yard(mils)
  "{count.with_commas()} {if count == 1 { "yard" } else { "yards" }}"
}

pub view DistancePanel() {
  <section class="panel">
    <header>
      <h2>"The march"</h2>
      <label>
        <input type="checkbox" role="switch" checked={edit @shows_routes}/> "Show routes"
      </label>
    </header>
    <p class="muted distance">
      "The band covers "
      <strong>{yards(director.walk.scene.total())}</strong>
      " in this move. Handing out the places in sheet order would take "
      <strong>{yards(director.walk.scene.unplanned_total())}</strong> "."
    </p>
  </section>
}
