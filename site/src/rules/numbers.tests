fn units_in(cell: Str) -> Int? { number_in(cell)?.units }

test units_in {
  "7"          => 7_000_000
  "-0.25"      => -250_000
  "1,62"       => 1_620_000
  "1,5"        => 1_500_000
  "999999999"  => 999_999_999_000_000
  "1000000000" => none
  "1,000"      => 1_000_000_000
  "1.000"      => 1_000_000
  "3-4"        => none
  ""           => none
}

type Whole = Int where 0 <= it < 1_000_000_000

test "marking a number's thousands doesn't change it" (whole: Whole, places: u32?) {
  fraction = if places is some(digits) { ".{digits}" } else { "" }
  for sign in ["", "-", "+"] {
    marked = number_in("{sign}{whole.with_commas()}{fraction}")
    expect marked is not none and marked == number_in("{sign}{whole}{fraction}")
  }
}

test "any other comma is a decimal comma, or else makes a word" {
  before = each("", "0", "1", "01", "12", "012", "123", "1234", "-0", "--1", "$1")
  after = each("", "6", "62", "625", "6255", "62x", "625.", "625,5", "62,555", "625.5,555")
  found = number_in("{before},{after}")
  if after is "6" | "62" | "6255" {
    expect found == number_in("{before}.{after}")
  } else if after == "625" and before is "1" | "12" | "123" {
    expect found == number_in("{before}{after}")
  } else {
    expect found is none
  }
}

type Fraction = Int where -3000 <= it <= 3000

// Such as -0.000000025 for -25.
fn in_billionths(billionths: Int) -> Number {
  sign = if billionths < 0 { "-" } else { "" }
  number_in("{sign}0.{billionths.abs().zero_pad(9)}") else panic("it's a number")
}

test "numbers compare as their values do, past the sixth place and on each side of zero" (
  one: Fraction,
  other: Fraction,
) {
  expect (in_billionths(one) < in_billionths(other)) == (one < other)
  expect (in_billionths(one) == in_billionths(other)) == (one == other)
}
