import ./checks { Counts }

fn expect_honest(counts: [Size]) {
  laid = lay_out(counts)
  checks.expect_tidy(laid)
  checks.expect_true_areas(laid, counts)
  expect laid.posts.map(post => post.subject)
    == List.filled_by(counts.size, i => layout.Subject.answer(i))
}

test "slices are tidy, true to their counts, and have a sign each" (counts: Counts) {
  expect_honest(checks.sizes(counts))
}

test "so are the largest and most lopsided" {
  for counts in checks.extremes() { expect_honest(counts) }
}

test "a sign stands beside the middle of its slice" {
  laid = lay_out([10, 10])
  expect laid.posts.map(post => post.side) == [:right, :left]
  expect laid.posts.all(post => post.at.y.round() == middle.y)
  expect laid.plots[0].spots.all(spot => spot.x > 1800) and laid.posts[0].at.x > 1800.0
}

// A ring's spots depend only on the size of the band, however it's sliced.
test "no size of band has a spot moved" {
  for count in 1..=600 { checks.expect_unmoved(lay_out([count])) }
}
