import ./checks

test "a band of any size fits in the block" {
  for count in 1..=100 { checks.expect_tidy(block(count)) }
  for count in 120..=600 by 40 { checks.expect_tidy(block(count)) }
}

test "a band of any size fits in the arcs" {
  for count in 1..=100 { checks.expect_tidy(arcs(count)) }
  for count in 120..=600 by 40 { checks.expect_tidy(arcs(count)) }
}
