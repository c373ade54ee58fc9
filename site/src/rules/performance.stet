// A show and the band that's performing it. They're one value so that no control can change either
// and leave the other behind.
import ./chart { Chart }
import ./march { March }
import ./scene { Scene }
import ./show { Show }

pub type Performance { pub readonly running: Show, pub readonly walk: March }
  // The scene on the field is the current chart, of the current survey.
  claim @walk.scene.chart == @running.current_chart()
  claim @walk.scene.is_for(@running.asked)

// The band stands in its opening block.
pub fn Performance.new(take running: Show) -> Performance {
  claim result.running.asked == old running.asked and result.running.acts == old running.acts

  running.go_to(0)
  Performance { walk: March.standing(Scene.at_attention(running.asked)), running }
}

// All that the controls can ask of a show.
pub type Direction =
  | go_to(cue: Int)
  | go_to_act(id: Int)
  | add_act
  | change_chart(Chart)
  | remove_act(id: Int)
  | move_act(id: Int, to: Size)

// Returns true if the band steps off on a new march. `elapsed` is how far it had got in the last.
pub fn Performance.obey(edit self, direction: Direction, elapsed: F64) -> Bool {
  claim @running.asked == old @running.asked
  claim result == (@running.current_chart() != old @running.current_chart())
  claim if direction is :move_act(_, _) { not result }
  claim if result { @walk.goes_on_from(old @walk, elapsed) } else { identical(@walk, old @walk) }

  // A cue or a chart that the show can have is never refused.
  claim if direction is :go_to(cue) and 0 <= cue <= @running.acts.size + 1 { @running.cue == cue }
  claim if direction is :change_chart(changed)
      and changed.suits(@running.asked)
      and 1 <= @running.cue <= @running.acts.size {
    @walk.scene.chart == changed
  }

  match direction {
    :go_to(cue) => @running.go_to(cue)
    :go_to_act(id) => @running.go_to_act(id)
    :add_act => @running.add()
    :change_chart(changed) => @running.change_current(changed)
    :remove_act(id) => @running.remove(id)
    :move_act(id, to) => @running.move(id, to)
  }

  wanted = @running.current_chart()
  if wanted == @walk.scene.chart { return false }
  @walk = @walk.then(@running.asked, wanted, elapsed)
  true
}
