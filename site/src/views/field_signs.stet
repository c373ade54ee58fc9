// The signs that name each group. They're elements over the canvas, so that their text can wrap and
// a screen reader can read them.
import browser
import unicode
import ../director
import ../drawing/camera
import ../drawing/signs { Sign }
import ../plume
import ../presenting
import ../rules/lettering

// A key that has up to this many answers, of up to this many characters, never has to be scrolled.
const most_in_sight = 8
const longest_in_sight = 60

live shown = signs.for_scene(director.walk.scene, director.asked)

live questions = director.walk.scene.chart.questions()
live most_answers = @questions.map(i => director.asked.questions[i].answers.size).max() else 0

// The positions of the signs that have no room for their answers.
var too_long: List<Size> = []
live letters = lettering.assign(@shown.map(sign => sign.label), @too_long)

// A caption about this person takes some of the stage's room.
live captioned = if presenting.is_on { plume.wearer } else { none }

// What fits depends on the font, so the browser is asked. It's asked again after each change, since
// the stage may shrink to make room for the key.
task find_long_answers {
  restart on @shown, presenting.is_on, @captioned

  @too_long = []
  loop {
    await next_draw()
    found = List.filled_by(@shown.size, i => Size(i)).filter(i => spills_over(i))
    @too_long.extend(found)
    if found.is_empty() { await Window.wait_for(["resize"]) }
  }
}

fn spills_over(position: Size) -> Bool {
  room = document.query_selector(".sign:nth-child({position + 1}) .answer") else return false

  // A tall letter may poke out a little, but another line adds at least half.
  4 * room.scroll_height > 5 * room.client_height or room.scroll_width > room.client_width + 1
}

pub view FieldSigns() {
  <ul
    class="signs"
    class.snug={@most_answers > 5}
    class.crowded={@most_answers > 8}
    aria-label="Results"
    key={director.walk.scene.chart}
  >
    for i, sign in @shown key i { <FieldSign sign={sign} letter={@letters[i]}/> }
  </ul>
}

view FieldSign(sign: Sign, letter: Text?) {
  live pixel = camera.project(sign.post.at)

  <li
    class="sign hangs-{sign.post.side.name}"
    class.cell={sign.post.subject is :group(_)}
    style.left="{100.0 * @pixel.x / camera.width}%"
    style.top="{100.0 * @pixel.y / camera.height}%"
    style.max-width="{96.0 * sign.room() / camera.width}%"
    style.background-color={sign.color?.css()}
  >
    if sign.post.subject is :group(_) {
      <span class="sr-only">"{sign.label} "</span> <b>{sign.count}</b>
    } else {
      if letter is some(short) {
        <span class="letter">{short}</span>
      } else {
        <span class="answer"><span class="words">{sign.label}</span></span>
      }
      <span class="sr-only">": "</span>
      <span class="figures"><b>{sign.count}</b> " · {sign.percent}"</span>
    }
  </li>
}

data Entry { key letter: Text, sign: Sign }

// Each question has a key of its own, so that the other's can't push its answers out of sight.
pub view SignKeys() {
  live entries = List
    .filled_by(@shown.size, i => i)
    .filter_map(i => some(Entry { letter: try @letters[i], sign: @shown[i] }))

  <SignKey entries={@entries.filter(entry => entry.sign.post.subject is :answer(_))}/>
  <SignKey entries={@entries.filter(entry => entry.sign.post.subject is :crossed_answer(_))}/>
}

view SignKey(entries: [Entry]) {
  live may_scroll = entries.size > most_in_sight
    or entries.any(entry => unicode.grapheme_count(entry.sign.label) > longest_in_sight)

  if not entries.is_empty() {
    <ul
      class="key"
      class.long={@too_long.size > most_in_sight}
      class.scrolls={@may_scroll}
      aria-label="Key to the signs"
    >
      for entry in entries {
        <li>
          <span class="letter" style.background-color={entry.sign.color?.css()}>
            {entry.letter}
          </span>
          <span class="words">{entry.sign.label}</span>
        </li>
      }
    </ul>
  }
}
