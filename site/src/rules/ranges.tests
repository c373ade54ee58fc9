fn units_in(cell: Str) -> Int? { number_in(cell)?.units }

test units_in {
  "7"          => 7_000_000
  "-0.25"      => -250_000
  "1,62"       => 1_620_000
  "1,5"        => 1_500_000
  "999999999"  => 999_999_999_000_000
  "1000000000" => none
  "1,000"      => none
  "3-4"        => none
  ""           => none
}

test "a range's name gives its ends, with no spare zeros" {
  expect Range.whole(-10_000_000, 100_000_000).name() == "-10 to 100"
  expect Range.up_to(-500_000, 0).name() == "-0.5 to under 0"
}

test "a fraction's range holds it, as its name is read, and there are few ranges" (
  extra: List<i16>,
) {
  hundredths = List.filled_by(13, i => i) + extra.map(number => Int(number))
  names = gather(hundredths.map(number => (F64(number) / 100.0).to_fixed(2)))
  for i, name in names {
    [low, under] =
      name.split_text(" to under ").list().filter_map(it => it.to_float()) else panic("not a range")
    expect low <= F64(hundredths[i]) / 100.0 < under
  }

  expect 2 <= Set.of(names).size <= 8
}
