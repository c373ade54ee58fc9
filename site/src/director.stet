// The state of the page: the survey, and what the band is doing.
import ./rules/chart { Chart }
import ./rules/march { March }
import ./rules/scene { Scene }
import ./rules/survey

const example: Str = embed "example.csv"

pub var asked = survey.read(example) catch _ { panic("the example can be read") }
pub var walk = March.standing(Scene.at_attention(@asked))

// The seconds since the band stepped off.
pub var elapsed = 0.0

pub live is_marching = @elapsed < @walk.seconds

// The routes are planned from wherever everyone is, even in the middle of another march.
pub fn form(wanted: Chart) {
  @walk = March(Scene(@asked, wanted, @walk.points(@elapsed)), @walk.spacing(@elapsed))
  @elapsed = 0.0
}

task keep_time {
  run while @is_marching

  var last_frame = await Window.next_frame()
  loop {
    now = await Window.next_frame()

    // A hidden tab gets no frames, so a long gap counts as a short one.
    @elapsed += min(now - last_frame, 250.0) / 1000.0
    last_frame = now
  }
}
