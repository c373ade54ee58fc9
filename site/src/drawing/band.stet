// The band at one moment of a march, and the paint under its feet.
import browser
import math { pi }
import ./spotlight
import ../formations/layout { Place }
import ../rules/march { March }
import ../rules/scene { Scene }
import ./camera
import ./colors
import ./marcher { Figure }
import ./shapes { Pen }

// A click this near a marcher, in the picture's units, counts however small they are.
const least_reach = 30.0

pub fn paint(pen: Pen, walk: March, elapsed: F64, plumed: Size?, shows_routes: Bool) {
  uniforms = colors.for_groups(walk.scene.grouping.labels)
  for group, plot in walk.scene.layout.plots {
    paint_plot(pen, plot, uniforms[group].css(), walk.progress(elapsed))
  }

  if shows_routes { paint_routes(pen, walk.scene, uniforms) }
  if plumed is some(who) {
    spotlight.paint_trail(pen, walk, who, elapsed)
    spotlight.paint_pool(pen, figure_of(walk, who, elapsed))
  }

  // A large band's instruments would be specks, and it's quicker to draw without them.
  is_detailed = walk.scene.ends.size <= 250

  // Those at the back are drawn first, so that nearer marchers cover them.
  for figure in figures(walk, elapsed).sorted_by(figure => figure.y) {
    marcher.paint(
      pen,
      figure,
      uniforms[walk.scene.grouping.group_of[figure.marcher]].css(),
      is_detailed,
    )
  }

  // These go over the band, since the far side's marchers would hide where they start.
  for post in walk.scene.layout.posts {
    if post.subject is :answer(group) and not post.line.is_empty() {
      paint_line(pen, post.line, uniforms[group].css(), walk.progress(elapsed))
    }
  }
}

// The marcher whose collar is nearest to a point of the picture, if any is near it.
pub fn marcher_at(walk: March, elapsed: F64, x: F64, y: F64) -> Size? {
  nearest = try figures(walk, elapsed).min_by(figure => gap(figure, x, y))
  if gap(nearest, x, y) <= max(0.7 * nearest.height, least_reach) { nearest.marcher } else { none }
}

fn gap(figure: Figure, x: F64, y: F64) -> F64 {
  (x - figure.x).hypot(y - (figure.y - 0.66 * figure.height))
}

fn figures(walk: March, elapsed: F64) -> List<Figure> {
  // There's one figure for each marcher, with its feet where that marcher is.
  claim result.size == walk.scene.ends.size
  claim every who, figure in result {
    feet = camera.project(walk.place_of(who, elapsed))
    figure.marcher == who and identical((figure.x, figure.y), (feet.x, feet.y))
  }

  List.filled_by(walk.scene.ends.size, who => figure_of(walk, who, elapsed))
}

// Marchers are drawn as large as their formation has room for.
pub fn figure_of(walk: March, who: Size, elapsed: F64) -> Figure {
  spot = camera.project(walk.place_of(who, elapsed))
  height = 1.12 * walk.spacing(elapsed) * spot.scale
  stride = if elapsed < walk.seconds { (pi * elapsed / march.seconds_per_beat).sin() } else { 0.0 }
  Figure { marcher: who, x: spot.x, y: spot.y, height, stride }
}

fn paint_plot(pen: Pen, plot: layout.Plot, color: Str, progress: F64) {
  if plot.outline.is_empty() { return }
  strength = min(3.0 * progress, 1.0)
  pen.global_alpha = 0.55 * strength
  shapes.fill_ground(pen, "#101a2b", plot.outline)
  pen.global_alpha = 0.34 * strength
  shapes.fill_ground(pen, color, plot.outline)
  pen.global_alpha = 0.9 * strength
  shapes.line_on_ground(pen, color, 2.0, plot.outline + plot.outline[..1])
  pen.global_alpha = 1
}

fn paint_line(pen: Pen, line: [Place], color: Str, progress: F64) {
  pen.global_alpha = min(3.0 * progress, 1.0)
  shapes.line_on_ground(pen, "#101a2b", 4.0, line)
  shapes.line_on_ground(pen, color, 2.2, line)
  pen.global_alpha = 1
}

fn paint_routes(pen: Pen, played: Scene, uniforms: [colors.Color]) {
  for who, start in played.starts {
    color = uniforms[played.grouping.group_of[who]].css()
    shapes.line_on_ground(pen, "{color}b0", 1.6, [Place.of(start), Place.of(played.ends[who])])
    pixel = camera.project(Place.of(start))
    shapes.oval(pen, color, pixel.x, pixel.y, 5.0, 3.5)
  }
}
