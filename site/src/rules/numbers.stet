// Reads the numbers that people write, exactly.

// It's exact, so that 1.6 can't slip into the range below it.
type Millionths = Decimal(6)
pub const units_in_one = 1_000_000

// `units` counts millionths, rounded down. `further_digits` is the fraction of a unit that the
// number has on top of them, without any zeros at its end. So Numbers compare as their values do.
pub data Number { units: Int, further_digits: Text = "" }
Number is Ordered

// A longer number is a code, and not a measurement.
const most_units = 1_000_000_000 * units_in_one

// There are no exponents, since 7E1 is likelier to be a class than seventy.
pub fn number_in(cell: Str) -> Number? {
  if cell.has('e') or cell.has('E') { return none }
  (short, further_digits) = cut_at_sixth_place(with_commas_read(cell))
  units = (try Millionths.read(short)).units
  if not (-most_units < units < most_units) { return none }
  if cell.starts_with("-") and not further_digits.is_empty() {
    // Rounding down takes it further from zero, as -0.25 is -1 and 0.75.
    return Number { units: units - 1, further_digits: taken_from_one(further_digits) }
  }

  Number { units, further_digits }
}

// The 75 of 0.75, for the 25 of 0.25. The last digit mustn't be a zero.
fn taken_from_one(fraction: Str) -> Text {
  var rest = ""
  for place, digit in fraction.bytes {
    whole = if place == fraction.size - 1 { 10 } else { 9 }
    rest.add("{whole - (Int(digit) - '0')}")
  }

  rest
}

// A comma marks thousands, as in 1,625, or is a decimal comma, as in 1,62. In 0,625 it's neither,
// and is left to make a word of the cell.
fn with_commas_read(cell: Str) -> Text {
  if has_thousands(cell) { return cell.replace(",", "") }
  has_decimal_comma =
    cell.cut(',').1 is some(fraction) and fraction.size != 0 and fraction.size != 3
  if has_decimal_comma { cell.replace(",", ".") } else { cell }
}

fn has_thousands(cell: Str) -> Bool {
  (whole, fraction) = (cell.strip_prefix("-") else cell.trim_prefix("+")).cut('.')
  if fraction is some(places) and not is_digits(places) { return false }
  (first, some(groups)) = whole.cut(',') else return false
  is_digits(first)
    and first.size <= 3
    and not first.starts_with("0")
    and groups.split(',').list().all(group => is_digits(group) and group.size == 3)
}

fn is_digits(text: Str) -> Bool {
  not text.is_empty() and text.bytes.all(byte => byte.is_digit())
}

fn cut_at_sixth_place(text: Str) -> (Text, Text) {
  (whole, some(places)) = text.cut('.') else return (text, "")
  if places.size <= 6 or not is_digits(places) { return (text, "") }
  ("{whole}.{places[..6]}", without_last_zeros(places[6..]))
}

fn without_last_zeros(take digits: Text) -> Text {
  while digits.ends_with("0") { digits.truncate(digits.size - 1) }
  digits
}

// How a number of units is written.
pub fn plain(units: Int) -> Text {
  tested claim Millionths.read(result)?.units == units

  text = without_last_zeros("{Millionths.units(units)}")
  text.strip_suffix(".") else text
}
