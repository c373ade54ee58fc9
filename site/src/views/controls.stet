// The buttons and keys that run the show.
import icons { Icon }
import widgets/shortcuts { Command }
import ../drums
import ../presenting
import ../director

type Order = play | previous | next | drums | present

const commands = [
  Command { id: Order.play, label: "Play or pause", keys: "p" },
  Command { id: Order.previous, label: "Previous chart", keys: "left" },
  Command { id: Order.next, label: "Next chart", keys: "right" },
  Command { id: Order.drums, label: "Drums", keys: "d" },
  Command { id: Order.present, label: "Present", keys: "f" },
  // These are what a presenter's remote control sends.
  Command { id: Order.previous, label: "Previous chart", keys: "pageup" },
  Command { id: Order.next, label: "Next chart", keys: "pagedown" },
]

var listener = shortcuts.Listener()

pub fn press(key: KeyEvent) {
  if key.key == "Escape" { presenting.turn(false) }
  if @listener.press(key, commands) is some(order) { obey(order) }
}

fn obey(order: Order) {
  match order {
    :play => director.play_or_pause()
    :previous => director.go_to(director.running.cue - 1)
    :next => director.go_to(director.running.cue + 1)
    :drums => drums.toggle()
    :present => presenting.turn(not presenting.is_on)
  }
}

pub view Controls() {
  live cue = director.running.cue

  <div class="controls">
    <button
      class="icon"
      aria-label="Previous chart"
      data-tip="Previous chart"
      data-tip-keys="←"
      disabled={@cue == 0}
      on.click={obey(:previous)}
    >
      <Icon name={icons.chevron_left}/>
    </button>
    <button class="primary play" data-tip="Play or pause" data-tip-keys="P" on.click={obey(:play)}>
      if director.is_playing {
        <Icon name={icons.pause}/> "Pause here"
      } else {
        <Icon name={icons.play}/> "Play the show"
      }
    </button>
    <button
      class="icon"
      aria-label="Next chart"
      data-tip="Next chart"
      data-tip-keys="→"
      disabled={@cue == director.running.last_cue()}
      on.click={obey(:next)}
    >
      <Icon name={icons.chevron_right}/>
    </button>
    <span class="cue muted">
      match director.running.current_chart() {
        :opening => "Opening"
        :finale => "Finale"
        else => "Chart {@cue} of {director.running.acts.size}"
      }
    </span>
    <button
      class="ghost"
      aria-pressed={drums.is_on}
      data-tip="Play drums while marching"
      data-tip-keys="D"
      on.click={obey(:drums)}
    >
      <Icon name={icons.drum}/> "Drums"
    </button>
    // A tooltip that was showing would take the Escape that's meant to stop presenting.
    <button
      class="ghost"
      data-tip={if presenting.is_on { none } else { "Full screen" }}
      data-tip-keys="F"
      on.click={obey(:present)}
    >
      if presenting.is_on {
        <Icon name={icons.minimize}/> "Stop presenting"
      } else {
        <Icon name={icons.maximize}/> "Present"
      }
    </button>
  </div>
}
