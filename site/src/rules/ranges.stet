// Gathers numbers such as heights into ranges, when there are too many to give each a group.

const most_separate_numbers = 12
const most_ranges = 8

// It's exact, so that 1.6 can't slip into the range below it.
pub type Number = Decimal(6)
const units_in_one = 1_000_000

// A longer number is a code, and not a measurement.
const most_units = 1_000_000_000 * units_in_one

// A comma before one or two last digits is a decimal comma, as in 1,62. There are no exponents,
// since 7E1 is likelier to be a class than seventy.
pub fn number_in(cell: Str) -> Number? {
  if cell.has('e') or cell.has('E') { return none }
  has_decimal_comma = cell.cut(',').1 is some(fraction) and 1 <= fraction.size <= 2
  number = try if has_decimal_comma {
    Number.read(cell.replace(",", "."))
  } else {
    Number.read(cell)
  }

  if -most_units < number.units < most_units { number } else { none }
}

// Puts the name of its range in place of each number, if the column needs ranges.
pub fn gather(cells: [Text]) -> List<Text> {
  numbers = cells.filter_map(cell => number_in(cell)?.units).sorted()
  if Set.of(numbers).size <= most_separate_numbers { return cells }

  step = round_step(numbers[0], numbers[numbers.size - 1])
  are_whole = numbers.all(units => units % units_in_one == 0)
  cells.map(cell => {
    number = number_in(cell) else return cell
    range_name(number.units.floor_div(step) * step, step, are_whole)
  })
}

// The smallest of 1, 2, 5, 10, 20 and so on that covers the numbers in few enough ranges.
fn round_step(lowest: Int, highest: Int) -> Int {
  var power = 1
  loop {
    for step in [power, 2 * power, 5 * power] {
      if highest.floor_div(step) - lowest.floor_div(step) < most_ranges { return step }
    }

    power *= 10
  }
}

fn range_name(low: Int, step: Int, are_whole: Bool) -> Text {
  if are_whole { return "{plain(low)} to {plain(low + step - units_in_one)}" }
  "{plain(low)} to under {plain(low + step)}"
}

fn plain(units: Int) -> Text {
  var text = "{Number.units(units)}"
  while text.ends_with("0") { text.truncate(text.size - 1) }
  text.strip_suffix(".") else text
}
