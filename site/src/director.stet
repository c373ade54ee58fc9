// The state of the page: the survey, and what the band is doing.
import ./rules/chart { Chart }
import ./rules/march { March }
import ./rules/scene { Scene }
import ./rules/show { Show }
import ./rules/survey

const example: Str = embed "example.csv"

pub var running = example_show()
pub live asked = @running.asked
pub var walk = March.standing(Scene.at_attention(@running.asked))

// The seconds since the band stepped off.
pub var elapsed = 0.0

pub live is_marching = @elapsed < @walk.seconds

fn example_show() -> Show {
  sample = survey.read(example) catch _ { panic("the example can be read") }
  Show(sample, show.suggest(sample))
}

task open_the_show { go_to(1) }

pub fn go_to(cue: Int) {
  @running.go_to(cue)
  step_off()
}

pub fn go_to_act(id: Int) {
  @running.go_to_act(id)
  step_off()
}

pub fn add_act() {
  @running.add()
  step_off()
}

pub fn change_chart(wanted: Chart) {
  @running.change_current(wanted)
  step_off()
}

pub fn remove_act(id: Int) {
  @running.remove(id)
  step_off()
}

pub fn move_act(id: Int, to: Size) { @running.move(id, to) }

// The routes are planned from wherever everyone is, even in the middle of another march.
fn step_off() {
  wanted = @running.current_chart()
  if wanted == @walk.scene.chart { return }
  @walk = March(Scene(@asked, wanted, @walk.points(@elapsed)), @walk.spacing(@elapsed))
  @elapsed = 0.0
}

task keep_time {
  run while @is_marching

  var last_frame = await Window.next_frame()
  loop {
    now = await Window.next_frame()

    // A hidden tab gets no frames, so a long gap counts as a short one.
    @elapsed += min(now - last_frame, 250.0) / 1000.0
    last_frame = now
  }
}
