// What picks out the marcher who wears the plume.
import browser
import ../formations/layout { Place }
import ../rules/march { March }
import ./camera
import ./marcher { Figure }
import ./shapes { Pen, oval }

// The plume stays large enough to find, however small its wearer is.
fn plume_scale(figure: Figure) -> F64 { max(figure.height / 100.0, 0.65) }

pub fn plume_height(figure: Figure) -> F64 { 56.0 * plume_scale(figure) }

// The trail so far fades with age, and the rest of the route is dashed.
pub fn paint_trail(pen: Pen, walk: March, who: Size, elapsed: F64) {
  now = walk.place_of(who, elapsed)
  trail = walk.stops_of(who) + [now]
  for leg in 1..trail.size {
    color = "rgb(255 255 255 / {0.25 + 0.7 * 0.6.powi(trail.size - 1 - leg)})"
    shapes.line_on_ground(pen, color, 4.0, trail[leg - 1..=leg])
    stop = camera.project(trail[leg - 1])
    oval(pen, color, stop.x, stop.y, 10.0, 7.0)
  }

  pen.set_line_dash([2.0, 12.0])
  shapes.line_on_ground(pen, "white", 4.0, [Place.of(walk.scene.ends[who]), now])
  pen.set_line_dash(List<F64>())
}

pub fn paint_pool(pen: Pen, figure: Figure) {
  radius = max(0.5 * figure.height, 18.0)
  oval(pen, "#fff8dc40", figure.x, figure.y, 1.5 * radius, 0.9 * radius)
  oval(pen, "#fff8dcb0", figure.x, figure.y, radius, 0.55 * radius)
}

pub fn paint_plume(pen: Pen, figure: Figure) {
  pen.save()
  pen.translate(figure.x, figure.y - 0.98 * figure.height)
  pen.scale(plume_scale(figure), plume_scale(figure))
  pen.rotate(0.2 * figure.stride - 0.42)
  oval(pen, "#ff3df0", 0.0, -22.0, 8.0, 22.0)
  pen.rotate(0.84)
  oval(pen, "#ff3df0", 0.0, -22.0, 8.0, 22.0)
  pen.rotate(-0.42)
  oval(pen, "white", 0.0, -28.0, 9.0, 28.0)
  pen.restore()
}
