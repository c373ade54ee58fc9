import ../drawing/camera
import ./checks { Counts }

fn expect_honest(counts: [Size]) {
  laid = lay_out(counts)
  checks.expect_tidy(laid)
  checks.expect_true_areas(laid, counts)
  expect laid.posts.map(post => post.subject)
    == List.filled_by(counts.size, i => layout.Subject.answer(i))
  expect_clear_lines(laid)
}

// Each line runs from the edge of its own slice to its sign, in sight, and crosses no paint and no
// other line.
fn expect_clear_lines(laid: Layout) {
  for i, post in laid.posts {
    expect checks.is_inside(toward(post.line[0], middle, 0.01), laid.plots[i].outline)
    expect post.line.last() == post.at
    for leg in 1..post.line.size {
      (from, to) = (post.line[leg - 1], post.line[leg])
      expect camera.project(to).y < camera.height
      expect not laid.plots.any(plot => checks.is_inside(toward(from, to, 0.5), plot.outline))
      for other in laid.posts[..i] {
        for part in 1..other.line.size {
          (start, end) = (other.line[part - 1], other.line[part])
          expect not (is_between(from, to, start, end) and is_between(start, end, from, to))
        }
      }
    }
  }
}

fn toward(from: Place, to: Place, share: F64) -> Place {
  Place { x: from.x + share * (to.x - from.x), y: from.y + share * (to.y - from.y) }
}

// Whether the straight line through `from` and `to` has the other two places on opposite sides.
fn is_between(from: Place, to: Place, one: Place, other: Place) -> Bool {
  sides =
    [one, other].map(it => (to.x - from.x) * (it.y - from.y) - (to.y - from.y) * (it.x - from.x))
  sides[0] * sides[1] < 0.0
}

test "slices are tidy, true to their counts, and have a sign each" (counts: Counts) {
  expect_honest(checks.sizes(counts))
}

test "so are the largest and most lopsided" {
  for counts in checks.extremes() { expect_honest(counts) }
}

test "so are fifteen of the thinnest, wherever they are in a small band or a large one" {
  for rest in [20, 585] {
    for tenths in 0..=10 {
      before = rest * tenths / 10
      counts = [Size(before)] + List.filled(15, Size(1)) + [Size(rest - before)]
      expect_honest(counts.filter(count => count > 0))
    }
  }
}

test "a sign stands beside the middle of its slice" {
  laid = lay_out([10, 10])
  expect laid.posts.map(post => post.side) == [:right, :left]
  expect laid.posts.all(post => post.at.y.round() == middle.y)
  expect laid.plots[0].spots.all(spot => spot.x > 1800) and laid.posts[0].at.x > 1800.0
}

// A ring's spots depend only on the size of the band, however it's sliced.
test "no size of band has a spot moved" {
  for count in 1..=600 { checks.expect_unmoved(lay_out([count])) }
}
