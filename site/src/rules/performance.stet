// A show and the band that's performing it. They're one value so that no control can change either
// and leave the other behind.
import ./chart { Chart }
import ./march { March }
import ./scene { Scene }
import ./show { Show }
import ./survey { Survey }

// `wearer` is the respondent who has the plume.
pub type Performance {
  pub readonly running: Show,
  pub readonly walk: March,
  pub readonly wearer: Size? = none,
}
  // The scene on the field is the current chart, of the current survey.
  claim @walk.scene.chart == @running.current_chart()
  claim @walk.scene.is_for(@running.asked)
  claim if @wearer is some(who) { who < @running.asked.names.size }

// The band stands in its opening block.
pub fn Performance.new(take running: Show) -> Performance {
  claim result.running.asked == old running.asked and result.running.acts == old running.acts

  running.go_to(0)
  Performance { walk: March.standing(Scene.at_attention(running.asked)), running }
}

// Starts over with another show. The plume stays on its wearer if they're in it, or else comes off.
pub fn Performance.followed_by(self, next: Show) -> Performance {
  claim result.running.asked == next.asked and result.running.acts == next.acts
  claim if result.wearer is some(now) {
    @wearer is some(before) and @running.asked.is_same_person(before, next.asked, now)
  }

  claim if next.asked == @running.asked { result.wearer == @wearer }

  var fresh = Performance(next)
  fresh.put_plume_on(
    if @wearer is some(who) { @running.asked.find_again(who, next.asked) } else { none }
  )
  fresh
}

// The same people carry on in other groups. `elapsed` is how far they had got in the last march.
pub fn Performance.regroup(edit self, next: Survey, elapsed: F64) {
  require next.source == @running.asked.source
  claim @running == old @running.regrouped(next) and @running.asked == next
  claim @wearer == old @wearer and @walk.goes_on_from(old @walk, elapsed)

  @running = @running.regrouped(next)
  @walk = @walk.then(next, @running.current_chart(), elapsed)
}

pub fn Performance.put_plume_on(edit self, wearer: Size?) {
  require if wearer is some(who) { who < @running.asked.names.size } else { true }
  claim @wearer == wearer and @running == old @running and identical(@walk, old @walk)

  @wearer = wearer
}

// All that the controls can ask of a show.
pub type Direction =
  | go_to(cue: Int)
  | go_to_act(id: Int)
  | add_act
  | change_chart(Chart)
  | remove_act(id: Int)
  | move_act(id: Int, to: Size)

// Returns true if the band steps off on a new march. `elapsed` is how far it had got in the last.
pub fn Performance.obey(edit self, direction: Direction, elapsed: F64) -> Bool {
  // The plume stays on the same person through the whole show.
  claim @running.asked == old @running.asked and @wearer == old @wearer

  // The band marches just when the chart changes, and from where it stands.
  claim result == (@running.current_chart() != old @running.current_chart())
  claim if direction is :move_act(_, _) { not result }
  claim if result { @walk.goes_on_from(old @walk, elapsed) } else { identical(@walk, old @walk) }

  // A chart only leaves the show when it's the one that's removed or changed.
  claim every act in old @running.acts {
    @running.acts.has(act)
      or direction == :remove_act(act.id)
      or (direction is :change_chart(_) and old @running.current_act() == act)
  }

  // A cue or a chart that the show can have is never refused.
  claim if direction is :go_to(cue) and 0 <= cue <= @running.acts.size + 1 { @running.cue == cue }
  claim if direction is :change_chart(changed)
      and changed.suits(@running.asked)
      and 1 <= @running.cue <= @running.acts.size {
    @walk.scene.chart == changed
  }

  match direction {
    :go_to(cue) => @running.go_to(cue)
    :go_to_act(id) => @running.go_to_act(id)
    :add_act => @running.add()
    :change_chart(changed) => @running.change_current(changed)
    :remove_act(id) => @running.remove(id)
    :move_act(id, to) => @running.move(id, to)
  }

  wanted = @running.current_chart()
  if wanted == @walk.scene.chart { return false }
  @walk = @walk.then(@running.asked, wanted, elapsed)
  true
}
