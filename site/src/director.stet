// The state of the page: the survey, and what the band is doing.
import storage
import ./rules/chart { Chart }
import ./rules/march { March }
import ./rules/saved { Saved }
import ./rules/scene { Scene }
import ./rules/show { Show }
import ./rules/survey

// The audience gets this long to read a chart.
const seconds_to_hold = 4.0

live slot = storage.slot("show", Saved {}, on.outside_change: restore())

// It's empty while the example is showing.
pub var pasted = ""
pub live is_example = @pasted.is_empty()

pub var running = saved.example_show()
pub live asked = @running.asked
pub var walk = March.standing(Scene.at_attention(@running.asked))

// The seconds since the band stepped off.
pub var elapsed = 0.0

pub var is_playing = false
pub var prefers_stillness = Window.matches_media("(prefers-reduced-motion: reduce)")

pub live is_marching = @elapsed < @walk.seconds
live has_held = @elapsed >= @walk.seconds + seconds_to_hold

task open_the_show {
  restore()

  // Nobody has asked for this first march.
  if @prefers_stillness { @elapsed = @walk.seconds }
}

pub fn load(text: Str) {
  next = @running.with_survey(survey.read(text))
  @pasted = text
  take_the_field(next)
  save()
}

pub fn forget_survey() {
  @slot.set(Saved {})
  restore()
}

fn restore() {
  found = @slot.value.restore()
  @pasted = if found is none { "" } else { @slot.value.pasted }
  take_the_field(found else saved.example_show())
}

fn save() {
  @slot.set(Saved { pasted: @pasted, charts: @running.charts() })
}

fn take_the_field(take next: Show) {
  @walk = March.standing(Scene.at_attention(next.asked))
  @running = next
  go_to(min(1, @running.acts.size))
}

pub fn go_to(cue: Int) {
  @running.go_to(cue)
  take_over()
}

pub fn go_to_act(id: Int) {
  @running.go_to_act(id)
  take_over()
}

pub fn add_act() {
  @running.add()
  take_over()
  save()
}

pub fn change_chart(wanted: Chart) {
  @running.change_current(wanted)
  take_over()
  save()
}

pub fn remove_act(id: Int) {
  @running.remove(id)
  take_over()
  save()
}

pub fn move_act(id: Int, to: Size) {
  @running.move(id, to)
  save()
}

pub fn play_or_pause() {
  @is_playing = not @is_playing
  if not @is_playing { return }
  if @running.cue == @running.last_cue() {
    @running.go_to(0)
    step_off()
  } else if not @is_marching {
    advance()
  }
}

task play {
  run while @is_playing and @has_held

  advance()
}

fn advance() {
  @running.go_to(@running.cue + 1)
  @is_playing = @running.cue < @running.last_cue()
  step_off()
}

// Once someone chooses a chart by hand, the show waits there.
fn take_over() {
  @is_playing = false
  step_off()
}

fn step_off() {
  wanted = @running.current_chart()
  if wanted == @walk.scene.chart {
    @elapsed = min(@elapsed, @walk.seconds)
    return
  }

  @walk = @walk.then(@asked, wanted, @elapsed)
  @elapsed = 0.0
}

task keep_time {
  run while not @has_held

  var last_frame = await Window.next_frame()
  loop {
    now = await Window.next_frame()

    // A hidden tab gets no frames, so a long gap counts as a short one.
    @elapsed += min(now - last_frame, 250.0) / 1000.0
    last_frame = now
  }
}
