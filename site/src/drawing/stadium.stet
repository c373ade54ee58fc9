// The scenery, which never moves: the sky, the far stands, the floodlights and the grass.
import browser
import random
import ../formations/layout { Place }
import ../rules/field
import ./camera
import ./shapes { Pen, box, oval }

const stands_top = 104.0
const wall_top = 196.0
const grass_top = 214.0
const five_yards = 180.0
const far_sideline = F64(field.depth)
const chalk = "rgb(255 255 255 / 0.16)"
const coats: List<Text> = ["#7c4a62", "#3f5c94", "#8b7750", "#3f7277", "#5d5490", "#77809b"]

pub fn paint(pen: Pen) {
  paint_sky(pen)
  paint_stands(pen)
  paint_grass(pen)
  paint_lines(pen)
  paint_yard_numbers(pen)
  for x in [90.0, camera.width - 90.0] { paint_floodlight(pen, x) }
}

fn paint_sky(pen: Pen) {
  dusk = pen.create_linear_gradient(0, 0, 0, stands_top)
  dusk.add_color_stop(0, "#0b1233")
  dusk.add_color_stop(1, "#3a2f66")
  pen.fill_style = dusk
  pen.fill_rect(0, 0, camera.width, stands_top + 1.0)

  var rng = random.new(1)
  for _ in 0..70 {
    oval(pen, "#ffffff80", rng.float() * camera.width, rng.float() * 80.0, 1.0, 1.0)
  }
}

fn paint_stands(pen: Pen) {
  box(pen, "#151b38", 0.0, stands_top, camera.width, grass_top - stands_top)
  var rng = random.new(2)
  for row in 0..6 {
    y = stands_top + 14.0 + 15.0 * F64(row)
    for seat in 0..124 {
      is_aisle = seat % 18 == 8
      if is_aisle or rng.chance(0.14) { continue }
      x = 13.0 * F64(seat) + 4.0 * rng.float()
      oval(pen, coats[rng.below(coats.size)], x, y, 5.0, 6.0)
      oval(pen, "#94826f", x, y - 8.0, 3.0, 3.0)
    }

    box(pen, "#222a50", 0.0, y + 2.0, camera.width, 4.0)
  }

  box(pen, "#6e1f33", 0.0, wall_top, camera.width, grass_top - wall_top + 1.0)
  box(pen, "#c9a14a", 0.0, wall_top, camera.width, 2.0)
}

fn paint_grass(pen: Pen) {
  box(pen, "#17492f", 0.0, grass_top, camera.width, camera.height - grass_top)
  shapes.fill_ground(pen, "#1d3f52", strip(-2, 24))
  for i in 0..20 {
    shapes.fill_ground(pen, if i % 2 == 0 { "#20623b" } else { "#236a40" }, strip(i, 1))
  }
}

// Part of the field from sideline to sideline, measured in fives of yards from the left goal line.
fn strip(from: Int, fives: Int) -> List<Place> {
  width = F64(fives) * five_yards
  layout.rectangle(Place { x: F64(from) * five_yards + width / 2.0, y: 0.0 }, width, far_sideline)
}

fn paint_lines(pen: Pen) {
  edge = strip(-2, 24)
  shapes.line_on_ground(pen, "rgb(255 255 255 / 0.45)", 3.0, edge + edge[..1])
  for yard in 0..=100 {
    x = F64(yard) * 36.0
    marks: List<(F64, F64)> = if yard % 5 == 0 {
      [(0.0, far_sideline)]
    } else {
      [(628.0, 652.0), (1268.0, 1292.0)]
    }

    for (near, far) in marks {
      shapes.line_on_ground(pen, chalk, 1.5, [Place { x, y: near }, Place { x, y: far }])
    }
  }
}

fn paint_yard_numbers(pen: Pen) {
  pen.fill_style = chalk
  pen.text_align = :center
  pen.text_baseline = :middle
  for tens in 1..=9 {
    for y in [300.0, far_sideline - 300.0] {
      pixel = camera.project(Place { x: F64(tens) * 2.0 * five_yards, y })
      pen.font = "bold {70.0 * pixel.scale}px Georgia, serif"
      pen.fill_text("{min(tens, 10 - tens)} 0", pixel.x, pixel.y)
    }
  }
}

fn paint_floodlight(pen: Pen, x: F64) {
  box(pen, "#39426b", x - 3.0, 50.0, 6.0, wall_top - 50.0)
  box(pen, "#39426b", x - 36.0, 22.0, 72.0, 38.0)
  for lamp in 0..8 {
    oval(pen, "#fff8dc", x - 25.5 + 17.0 * F64(lamp % 4), 33.0 + 16.0 * F64(lamp / 4), 6.0, 6.0)
  }

  glow = pen.create_radial_gradient(x, 40, 0, x, 40, 520)
  glow.add_color_stop(0, "rgb(255 244 205 / 0.55)")
  glow.add_color_stop(0.18, "rgb(255 244 205 / 0.13)")
  glow.add_color_stop(1, "rgb(255 244 205 / 0)")
  pen.fill_style = glow
  pen.fill_rect(0, 0, camera.width, camera.height)
}
