// The state of the page: the survey, and what the band is doing.
import storage
import ./rules/chart { Chart }
import ./rules/performance { Direction, Performance }
import ./rules/regrouping { Regrouping }
import ./rules/saved { Saved }
import ./rules/show { Show }
import ./rules/survey

// The audience gets this long to read a chart.
const seconds_to_hold = 4.0

const slot_key = "show"
live slot = storage.slot(slot_key, Saved.nothing(), on.outside_change: restore())

// The example shows if there's no pasted text, or if what was saved can no longer be read.
pub var pasted = ""
pub var is_example = true

var current = Performance(saved.example_show())
pub live running = @current.running
pub live asked = @running.asked
pub live walk = @current.walk
pub live wearer = @current.wearer

// The seconds since the band stepped off.
pub var elapsed = 0.0

pub var is_playing = false
pub var prefers_stillness = Window.matches_media("(prefers-reduced-motion: reduce)")

pub live is_marching = @elapsed < @walk.seconds
live has_held = @elapsed >= @walk.seconds + seconds_to_hold

task open_the_show {
  restore()

  // Nobody has asked for this first march.
  if @prefers_stillness { @elapsed = @walk.seconds }
}

pub fn load(text: Str, regroupings: [Regrouping]) {
  next = survey.read(text, regroupings)
  if text == @pasted and not @is_example {
    @current.regroup(next, @elapsed)
    @elapsed = 0.0
    @is_playing = false
  } else {
    take_the_field(text, @running.with_survey(next))
  }

  save()
}

pub fn forget_survey() {
  @slot.set(Saved.nothing())

  // That may have been refused, and a slot keeps what it couldn't read under keys of its own.
  for key in Storage.keys(:local) {
    if key.cut('.').0 == slot_key { _ = Storage.set(:local, key, none) }
  }

  restore()
}

fn restore() {
  found = @slot.value.restore()
  take_the_field(found.pasted, found.running)
}

fn save() {
  // A survey that can't be read waits, with its charts, to be mended or forgotten.
  if @is_example and not @pasted.is_empty() { return }
  @slot.set(Saved(@pasted, @running))
}

fn take_the_field(text: Str, next: Show?) {
  is_next_example = text.is_empty() or next is none

  // The example's people are made up, so none of them is in a real survey, whatever their names.
  if is_next_example != @is_example { put_plume_on(none) }
  @pasted = text
  @is_example = is_next_example
  @current = @current.followed_by(next else saved.example_show())
  go_to(min(1, @running.acts.size))
}

pub fn put_plume_on(marcher: Size?) { @current.put_plume_on(marcher) }

pub fn go_to(cue: Int) { take_over(:go_to(cue)) }
pub fn go_to_act(id: Int) { take_over(:go_to_act(id)) }

pub fn add_act() {
  take_over(:add_act)
  save()
}

pub fn change_chart(wanted: Chart) {
  take_over(:change_chart(wanted))
  save()
}

pub fn remove_act(id: Int) {
  take_over(:remove_act(id))
  save()
}

// This leaves the same chart on the field, so the show plays on.
pub fn move_act(id: Int, to: Size) {
  _ = @current.obey(:move_act(id, to), @elapsed)
  save()
}

pub fn play_or_pause() {
  @is_playing = not @is_playing
  if not @is_playing { return }
  if @running.cue == @running.last_cue() {
    direct(:go_to(0))
  } else if not @is_marching {
    advance()
  }
}

task play {
  run while @is_playing and @has_held

  advance()
}

fn advance() {
  direct(:go_to(@running.cue + 1))
  @is_playing = @running.cue < @running.last_cue()
}

// Once someone chooses a chart by hand, the show waits there.
fn take_over(direction: Direction) {
  @is_playing = false
  direct(direction)
}

fn direct(direction: Direction) {
  has_stepped_off = @current.obey(direction, @elapsed)
  @elapsed = if has_stepped_off { 0.0 } else { min(@elapsed, @walk.seconds) }
}

task keep_time {
  run while not @has_held

  var last_frame = await Window.next_frame()
  loop {
    now = await Window.next_frame()

    // A hidden tab gets no frames, so a long gap counts as a short one.
    @elapsed += min(now - last_frame, 250.0) / 1000.0
    last_frame = now
  }
}
