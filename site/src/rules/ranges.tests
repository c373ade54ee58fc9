import ./range_names { is_true_of }

fn units_in(cell: Str) -> Int? { number_in(cell)?.units }

test units_in {
  "7"          => 7_000_000
  "-0.25"      => -250_000
  "1,62"       => 1_620_000
  "1,5"        => 1_500_000
  "999999999"  => 999_999_999_000_000
  "1000000000" => none
  "1,000"      => 1_000_000_000
  "1.000"      => 1_000_000
  "3-4"        => none
  ""           => none
}

test "a range's name gives its ends, with no spare zeros" {
  expect Range.whole(-10_000_000, 100_000_000).name() == "-10 to 100"
  expect Range.up_to(-500_000, 0).name() == "-0.5 to under 0"
}

test "a fraction's range holds it, as its name is read, and there are few ranges" (
  extra: List<i16>,
) {
  hundredths = List.filled_by(13, i => i) + extra.map(number => Int(number))
  names = gather(hundredths.map(number => (F64(number) / 100.0).to_fixed(2)))
  for i, name in names { expect is_true_of(name, F64(hundredths[i]) / 100.0) }

  closed = names.filter(name => name.contains(" to "))
  expect 2 <= Set.of(closed).size <= 8 and closed.all(name => name.contains(" to under "))
  expect Set.of(names).size <= Set.of(closed).size + 2
}

type Whole = Int where 0 <= it < 1_000_000_000

test "marking a number's thousands doesn't change it" (whole: Whole, places: u32?) {
  fraction = if places is some(digits) { ".{digits}" } else { "" }
  for sign in ["", "-", "+"] {
    marked = number_in("{sign}{whole.with_commas()}{fraction}")
    expect marked is not none and marked == number_in("{sign}{whole}{fraction}")
  }
}

test "any other comma is a decimal comma, or else makes a word" {
  before = each("", "0", "1", "01", "12", "012", "123", "1234", "-0", "--1", "$1")
  after = each("", "6", "62", "625", "6255", "62x", "625.", "625,5", "62,555", "625.5,555")
  found = number_in("{before},{after}")
  if after is "6" | "62" | "6255" {
    expect found == number_in("{before}.{after}")
  } else if after == "625" and before is "1" | "12" | "123" {
    expect found == number_in("{before}{after}")
  } else {
    expect found is none
  }
}
