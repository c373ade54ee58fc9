// A scene as it plays out in time. As in a real drill, everyone steps off together, walks a
// straight line and halts together, so those with further to go take longer steps.
import ../formations/layout { Place }
import ./field { Point }
import ./scene { Scene }

pub const seconds_per_beat = 0.45
const mils_per_beat = 300 * field.mils_per_inch

// `first_spacing` is how close the marchers stood before, which sets how large they were drawn.
pub type March { pub readonly scene: Scene, first_spacing: F64, pub readonly seconds: F64 }

pub fn March.new(take played: Scene, first_spacing: F64) -> March {
  var longest = 0
  for marcher, start in played.starts {
    longest = max(longest, field.distance(start, played.ends[marcher]))
  }

  beats = if longest == 0 { 0 } else { longest.ceil_div(mils_per_beat).clamp(4, 8) }
  March { scene: played, first_spacing, seconds: F64(beats) * seconds_per_beat }
}

pub fn March.standing(take still: Scene) -> March {
  March { first_spacing: still.layout.spacing, scene: still, seconds: 0.0 }
}

// This goes from 0 to 1.
pub fn March.progress(self, elapsed: F64) -> F64 {
  if elapsed >= @seconds { 1.0 } else { elapsed / @seconds }
}

pub fn March.place_of(self, marcher: Size, elapsed: F64) -> Place {
  (start, end) = (Place.of(@scene.starts[marcher]), Place.of(@scene.ends[marcher]))
  done = @progress(elapsed)
  Place { x: between(start.x, end.x, done), y: between(start.y, end.y, done) }
}

pub fn March.spacing(self, elapsed: F64) -> F64 {
  between(@first_spacing, @scene.layout.spacing, @progress(elapsed))
}

// Where everyone is, for a march that begins now, even if this one isn't over.
pub fn March.points(self, elapsed: F64) -> List<Point> {
  List.filled_by(@scene.ends.size, marcher => @place_of(marcher, elapsed).nearest_point())
}

fn between(from: F64, to: F64, done: F64) -> F64 { from + (to - from) * done }
