// A scene as it plays out in time. As in a real drill, everyone steps off together, walks a
// straight line and halts together, so those with further to go take longer steps.
import ../formations/layout { Place }
import ./chart { Chart }
import ./field { Point }
import ./scene { Scene }
import ./survey { Survey }

pub const seconds_per_beat = 0.45
const mils_per_beat = 300 * field.mils_per_inch

// A longer trail than this would be a scribble.
const most_stops = 24

// `first_spacing` is how close the marchers stood before, which sets how large they were drawn.
// `stops` has where the band set out from on each march since the opening, including this one.
pub type March {
  pub readonly scene: Scene,
  pub readonly seconds: F64,
  first_spacing: F64,
  stops: List<List<Point>> = [],
}
  // Every march comes to a halt.
  claim 0.0 <= @seconds <= 4.0
  claim every stop in @stops { stop.size == @scene.ends.size }

pub fn March.standing(take still: Scene) -> March {
  claim identical(result.scene, old still) and result.seconds == 0.0

  March { first_spacing: still.layout.spacing, scene: still, seconds: 0.0 }
}

// The next march is planned from wherever everyone is, even if this one isn't over.
pub fn March.then(self, asked: Survey, wanted: Chart, elapsed: F64) -> March {
  claim result.scene.chart == wanted and result.scene.is_for(asked)
  claim result.goes_on_from(self, elapsed)
  claim if elapsed >= @seconds { result.scene.starts == @scene.ends }

  starts = @points(elapsed)
  var stops: List<List<Point>> = if @scene.chart is :opening { [] } else { copy @stops }
  stops.push(starts)
  if stops.size > most_stops { _ = stops.remove(0) }

  next = Scene(asked, wanted, starts)
  March {
    seconds: F64(beats_for(next)) * seconds_per_beat,
    scene: next,
    first_spacing: @spacing(elapsed),
    stops,
  }
}

// Each marcher starts from the inch that they had reached, so nobody changes places with another.
pub spec fn March.goes_on_from(self, earlier: March, elapsed: F64) -> Bool {
  @scene.starts.size == earlier.scene.ends.size and every marcher, start in @scene.starts {
    start == earlier.place_of(marcher, elapsed).nearest_point()
  }
}

fn beats_for(played: Scene) -> Int {
  var longest = 0
  for marcher, start in played.starts {
    longest = max(longest, field.distance(start, played.ends[marcher]))
  }

  if longest == 0 { 0 } else { longest.ceil_div(mils_per_beat).clamp(4, 8) }
}

pub fn March.stops_of(self, marcher: Size) -> List<Place> {
  @stops.map(points => Place.of(points[marcher]))
}

// This goes from 0 to 1.
pub fn March.progress(self, elapsed: F64) -> F64 {
  if elapsed >= @seconds { 1.0 } else { elapsed / @seconds }
}

pub fn March.place_of(self, marcher: Size, elapsed: F64) -> Place {
  // A marcher steps off from their start, halts exactly on their planned spot, and stays there.
  claim if elapsed == 0.0 and @seconds > 0.0 { result.is_on(@scene.starts[marcher]) }
  claim if elapsed >= @seconds { result.is_on(@scene.ends[marcher]) }

  (start, end) = (Place.of(@scene.starts[marcher]), Place.of(@scene.ends[marcher]))
  if elapsed >= @seconds { return end }
  done = @progress(elapsed)
  Place { x: between(start.x, end.x, done), y: between(start.y, end.y, done) }
}

pub fn March.spacing(self, elapsed: F64) -> F64 {
  between(@first_spacing, @scene.layout.spacing, @progress(elapsed))
}

fn March.points(self, elapsed: F64) -> List<Point> {
  List.filled_by(@scene.ends.size, marcher => @place_of(marcher, elapsed).nearest_point())
}

fn between(from: F64, to: F64, done: F64) -> F64 { from + (to - from) * done }
