import ./checks { Counts }

fn expect_honest(counts: [Size]) {
  laid = lay_out(counts)
  checks.expect_tidy(laid)
  checks.expect_true_areas(laid, counts)
}

test "bars are tidy, and true to their counts" (counts: Counts) {
  expect_honest(checks.sizes(counts))
}

test "so are the largest and most lopsided" {
  for counts in checks.extremes() { expect_honest(counts) }
}

test "a small class stands in single file behind its signs" {
  laid = lay_out([2, 1])
  expect laid.plots.flat_map(plot => plot.spots.map(it => "{it.x},{it.y}"))
    == ["1420,270", "1420,430", "2180,270"]
  expect laid.posts.map(post => post.at.x) == [1420.0, 2180.0]
}
