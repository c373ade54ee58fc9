// The confetti that falls on the finale.
import random
import ./camera
import ./colors { Color }
import ./shapes { Pen }

// The last piece has left the picture after this long.
pub const seconds = 4.0

// Each piece's path comes from a fixed seed, so nothing has to be kept between frames.
pub fn paint(pen: Pen, elapsed: F64) {
  if not (0.0 < elapsed < seconds) { return }
  var rng = random.new(3)
  for piece in 0..320 {
    falling = 1.8 + rng.float()
    delay = (seconds - falling) * rng.float()
    flutter = 7.0 * (elapsed + rng.float())
    x = rng.float() * camera.width + 14.0 * (flutter / 2.0).sin()
    y = camera.height * (elapsed - delay) / falling
    shapes.box(
      pen,
      Color.nth(piece % 8).css(),
      x,
      y,
      3.0 + 9.0 * flutter.sin().abs(),
      3.0 + 9.0 * flutter.cos().abs(),
    )
  }
}
