// The signs that name each group. They're elements over the canvas, so that their text can wrap and
// a screen reader can read them.
import ../director
import ../drawing/camera
import ../drawing/signs { Sign }

live shown = signs.for_scene(director.walk.scene, director.asked)

live questions = director.walk.scene.chart.questions()
live most_answers = @questions.map(i => director.asked.questions[i].answers.size).max() else 0

pub view FieldSigns() {
  <ul
    class="signs"
    class.snug={@most_answers > 5}
    class.crowded={@most_answers > 8}
    aria-label="Results"
    key={director.walk.scene.chart}
  >
    for i, sign in @shown key i { <FieldSign sign={sign}/> }
  </ul>
}

view FieldSign(sign: Sign) {
  live pixel = camera.project(sign.post.at)

  <li
    class="sign hangs-{sign.post.side.name}"
    class.cell={sign.post.subject is :group(_)}
    style.left="{100.0 * @pixel.x / camera.width}%"
    style.top="{100.0 * @pixel.y / camera.height}%"
    style.max-width="{96.0 * sign.room() / camera.width}%"
    style.background-color={sign.color?.css()}
  >
    if sign.post.subject is :group(_) {
      <span class="sr-only">"{sign.label} "</span> <b>{sign.count}</b>
    } else {
      <span class="answer"><span class="words">"{sign.label} "</span></span>
      <span class="figures"><b>{sign.count}</b> " · {sign.percent}"</span>
    }
  </li>
}
