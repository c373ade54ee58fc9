// Small drawing steps that the other files share.
import browser
import math { tau }
import ../formations/layout { Place }
import ./camera

pub type Pen = CanvasRenderingContext2D

// Wipes a canvas, and returns a pen that draws on it in the camera's units.
pub fn fresh_pen(canvas: HTMLCanvasElement) -> Pen? {
  pen = try canvas.get_context("2d")
  pen.set_transform(
    F64(canvas.width) / camera.width,
    0,
    0,
    F64(canvas.height) / camera.height,
    0,
    0,
  )
  pen.clear_rect(0, 0, camera.width, camera.height)
  pen.line_cap = :round
  pen.line_join = :round
  pen
}

pub fn box(pen: Pen, color: Str, x: F64, y: F64, width: F64, height: F64) {
  pen.fill_style = color
  pen.fill_rect(x, y, width, height)
}

pub fn oval(pen: Pen, color: Str, x: F64, y: F64, x_radius: F64, y_radius: F64) {
  pen.fill_style = color
  pen.begin_path()
  pen.ellipse(x, y, x_radius, y_radius, 0, 0, tau)
  pen.fill()
}

pub fn fill_ground(pen: Pen, color: Str, corners: [Place]) {
  follow(pen, corners)
  pen.fill_style = color
  pen.fill()
}

pub fn line_on_ground(pen: Pen, color: Str, thickness: F64, places: [Place]) {
  follow(pen, places)
  pen.stroke_style = color
  pen.line_width = thickness
  pen.stroke()
}

fn follow(pen: Pen, places: [Place]) {
  pen.begin_path()
  for place in places {
    pixel = camera.project(place)
    pen.line_to(pixel.x, pixel.y)
  }
}
