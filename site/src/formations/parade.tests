import ./checks

test "a band of any size fits in the block" {
  for count in 1..=100 { checks.expect_tidy(block(count)) }
  for count in 120..=600 by 40 { checks.expect_tidy(block(count)) }
}

test "a band of any size fits in the arcs" {
  for count in 1..=100 { checks.expect_tidy(arcs(count)) }
  for count in 120..=600 by 40 { checks.expect_tidy(arcs(count)) }
}

test "no size of band has a spot moved" {
  for count in 1..=600 {
    checks.expect_unmoved(block(count))
    checks.expect_unmoved(arcs(count))
  }
}
