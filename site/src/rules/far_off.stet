// Finds the numbers that are so far from the rest that they mustn't set the width of the ranges.
import ./ranges { Number }

// The lowest and the highest of the numbers that aren't far off, in a Number's units.
pub fn ends_without(numbers: [Number]) -> (Int, Int) {
  sorted = numbers.map(number => exactly(number)).sorted()
  quarter = sorted.size.ceil_div(4)
  middle = Gap { from: sorted[quarter - 1], to: sorted[sorted.size - quarter] }
  near = sorted.filter(number => not is_far_off(number, middle))
  (near[0][0], near[near.size - 1][0])
}

// A number's units, and then the digits of the fraction of a unit that it has on top of them. These
// lists sort as their numbers do.
pub type Exact = List<Int>

pub fn exactly(number: Number) -> Exact {
  var places: Exact = [number.units]
  for byte in number.further_digits.bytes {
    places.push(if number.units >= 0 { byte - '0' } else { '9' - byte })
  }

  // A negative number's units were rounded down, as -0.25 is -1 and 0.75.
  if number.units < 0 and places.size > 1 { places[places.size - 1] += 1 }
  places
}

data Gap { from: [Int], to: [Int] }

fn is_far_off(number: [Int], middle: Gap) -> Bool {
  middle.from != middle.to
    and (Gap { from: number, to: middle.from }.is_over_three_times(middle)
      or Gap { from: middle.to, to: number }.is_over_three_times(middle))
}

fn Gap.is_over_three_times(self, other: Gap) -> Bool {
  var excess = 0
  for place in 0..max(@places(), other.places()) {
    excess = 10 * excess + @at(place) - 3 * other.at(place)

    // All of the later places together can't make up this much.
    if excess.abs() >= 4 { break }
  }

  excess > 0
}

fn Gap.places(self) -> Int { max(@from.size, @to.size) }
fn Gap.at(self, place: Int) -> Int { (@to.get(place) else 0) - (@from.get(place) else 0) }
