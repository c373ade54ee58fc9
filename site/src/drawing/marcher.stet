// One member of the band. It's drawn 100 units tall, with its feet at the origin, and then scaled.
import browser
import ./shapes { Pen, box, oval }

const brass = "#ffd873"
const dark_brass = "#a87716"
const navy = "#141c42"
const white = "#fbf8ef"

// Everyone is made of the same wood, like toy soldiers, since these stand for real people.
const wood = "#e3b578"

// `x` and `y` are where the feet are in the picture. `stride` runs from -1, with the left knee up,
// to 1, with the right.
pub data Figure { marcher: Size, x: F64, y: F64, height: F64, stride: F64 }

pub fn paint(pen: Pen, figure: Figure, jacket: Str, is_detailed: Bool) {
  pen.save()
  pen.translate(figure.x, figure.y)
  pen.scale(figure.height / 100.0, figure.height / 100.0)
  oval(pen, "#00140a59", 0.0, 0.0, 21.0, 7.0)
  paint_leg(pen, -11.0, max(-figure.stride, 0.0))
  paint_leg(pen, 2.0, max(figure.stride, 0.0))

  pen.translate(0, -3.0 * figure.stride.abs())
  pen.rotate(0.04 * figure.stride)
  paint_body(pen, jacket)
  if is_detailed {
    paint_trim(pen)
    paint_instrument(pen, figure)
  }

  pen.restore()
}

fn paint_leg(pen: Pen, x: F64, lift: F64) {
  box(pen, white, x, -36.0, 9.0, 32.0 - 14.0 * lift)
  box(pen, navy, x - 1.0, -6.0 - 14.0 * lift, 11.0, 6.0)
}

fn paint_body(pen: Pen, jacket: Str) {
  pen.begin_path()
  pen.round_rect(-16, -64, 32, 36, 8)
  pen.round_rect(-10, -100, 20, 22, 3)
  pen.stroke_style = navy
  pen.line_width = 4
  pen.stroke()
  pen.fill_style = jacket
  pen.fill()

  oval(pen, wood, 0.0, -72.0, 9.5, 10.0)
  box(pen, navy, -12.0, -82.0, 24.0, 5.0)
}

fn paint_trim(pen: Pen) {
  box(pen, navy, -5.0, -74.0, 2.5, 3.0)
  box(pen, navy, 2.5, -74.0, 2.5, 3.0)
  box(pen, white, -2.5, -94.0, 5.0, 6.0)
  box(pen, white, -16.0, -38.0, 32.0, 4.0)
}

fn paint_instrument(pen: Pen, figure: Figure) {
  match figure.marcher % 7 {
    0 => paint_sousaphone(pen)
    2 | 5 => paint_drum(pen)
    4 => paint_cymbals(pen, 21.0 - 13.0 * figure.stride.abs())
    else => paint_trumpet(pen)
  }
}

fn paint_sousaphone(pen: Pen) {
  box(pen, brass, 14.0, -84.0, 6.0, 44.0)
  oval(pen, brass, 19.0, -89.0, 13.0, 13.0)
  oval(pen, dark_brass, 19.0, -89.0, 6.0, 6.0)
}

fn paint_drum(pen: Pen) {
  oval(pen, brass, 0.0, -23.0, 14.0, 4.0)
  box(pen, navy, -14.0, -36.0, 28.0, 12.0)
  oval(pen, white, 0.0, -36.0, 14.0, 5.0)
}

fn paint_cymbals(pen: Pen, apart: F64) {
  for x in [-apart, apart] {
    oval(pen, dark_brass, x, -52.0, 5.5, 12.0)
    oval(pen, brass, x, -52.0, 3.5, 10.0)
  }
}

fn paint_trumpet(pen: Pen) {
  box(pen, brass, 0.0, -68.0, 20.0, 4.0)
  oval(pen, brass, 22.0, -66.0, 5.0, 8.0)
  oval(pen, dark_brass, 23.0, -66.0, 2.0, 4.5)
  oval(pen, white, 11.0, -62.0, 4.0, 4.0)
}
