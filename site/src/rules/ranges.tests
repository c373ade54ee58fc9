import ./range_names { is_true_of }

test "a range's name gives its ends, with no spare zeros" {
  expect Range.whole(-10_000_000, 100_000_000).name() == "-10 to 100"
  expect Range.up_to(-500_000, 0).name() == "-0.5 to under 0"
}

test "a fraction's range holds it, as its name is read, and there are few ranges" (
  extra: List<i16>,
) {
  hundredths = List.filled_by(13, i => i) + extra.map(number => Int(number))
  names = gather(hundredths.map(number => (F64(number) / 100.0).to_fixed(2)))
  for i, name in names { expect is_true_of(name, F64(hundredths[i]) / 100.0) }

  closed = names.filter(name => name.contains(" to "))
  expect 2 <= Set.of(closed).size <= 8 and closed.all(name => name.contains(" to under "))
  expect Set.of(names).size <= Set.of(closed).size + 2
}
