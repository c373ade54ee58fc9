// Finds the numbers that are so far from the rest that they mustn't set the width of the ranges.
import ./numbers { Number }

// The lowest and the highest of the numbers that aren't far off, in a Number's units.
pub fn ends_without(written: [Number]) -> (Int, Int) {
  sorted = written.sorted()
  quarter = sorted.size.ceil_div(4)
  middle = Gap { from: sorted[quarter - 1], to: sorted[sorted.size - quarter] }
  near = sorted.filter(number => not is_far_off(number, middle))
  (near[0].units, near[near.size - 1].units)
}

data Gap { from: read Number, to: read Number }

fn is_far_off(number: Number, middle: Gap) -> Bool {
  middle.from != middle.to
    and (Gap { from: number, to: middle.from }.is_over_three_times(middle)
      or Gap { from: middle.to, to: number }.is_over_three_times(middle))
}

// A number may have any amount of further digits, so this compares them a place at a time.
fn Gap.is_over_three_times(self, other: Gap) -> Bool {
  var excess = @units() - 3 * other.units()
  for place in 0..max(@places(), other.places()) {
    // All of the later places together can't make up this much.
    if excess.abs() >= 4 { break }
    excess = 10 * excess + @at(place) - 3 * other.at(place)
  }

  excess > 0
}

fn Gap.units(self) -> Int { @to.units - @from.units }
fn Gap.places(self) -> Int { max(@from.further_digits.size, @to.further_digits.size) }
fn Gap.at(self, place: Int) -> Int { further_digit(@to, place) - further_digit(@from, place) }

fn further_digit(number: Number, place: Int) -> Int {
  if place < number.further_digits.size { number.further_digits[place] - '0' } else { 0 }
}
