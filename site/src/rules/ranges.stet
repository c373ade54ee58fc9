// Gathers numbers such as heights into ranges, when there are too many to give each a group or the
// student has chosen where to cut them.
import ./far_off
import ./numbers { number_in, plain, units_in_one }

const most_separate_numbers = 12
const most_ranges = 8

// A range of whole numbers is named by its first and last, as in "10 to 19", or by its only one.
// Any other is named by its two ends, as in "1.5 to under 1.6". Far-off numbers share one with an
// open end. All the numbers are in a Number's units.
pub type Range =
  | whole(first: Int, last: Int)
  | up_to(low: Int, under: Int)
  | below(under: Int)
  | at_least(low: Int)

pub fn Range.name(self) -> Text {
  match self {
    :whole(first, last) if first == last => plain(first)
    :whole(first, last) => "{plain(first)} to {plain(last)}"
    :up_to(low, under) => "{plain(low)} to under {plain(under)}"
    :below(under) => "Under {plain(under)}"
    :at_least(low) => "{plain(low)} or more"
  }
}

// What someone who reads the range's name takes it to hold.
pub spec fn Range.holds(self, units: Int) -> Bool {
  match self {
    :whole(first, last) => first <= units <= last
    :up_to(low, under) => low <= units < under
    :below(under) => units < under
    :at_least(low) => low <= units
  }
}

pub spec fn Range.holds_cell(self, cell: Str) -> Bool {
  number_in(cell) is some(number) and @holds(number.units)
}

fn numbers_in(cells: [Text]) -> List<Int> { cells.filter_map(cell => number_in(cell)?.units) }

// `cuts` are the student's own, in a Number's units. If there are none, the ranges are automatic.
pub fn are_needed(cells: [Text], cuts: [Int]) -> Bool {
  different = Set.of(numbers_in(cells)).size
  different > (if cuts.is_empty() { most_separate_numbers } else { 0 })
}

// Puts the name of its range in place of each number, if the column needs ranges.
pub fn gather(cells: [Text], cuts: [Int] = []) -> List<Text> {
  claim result.size == cells.size
  claim every i in 0..cells.size {
    if are_needed(cells, cuts) and number_in(cells[i]) is not none {
      // A number's range holds it, and has everyone else whose number it holds.
      any range: Range {
        range.holds_cell(cells[i]) and every j in 0..cells.size {
          if range.holds_cell(cells[j]) { result[j] == range.name() }
        }
      }
    } else {
      result[i] == cells[i]
    }
  }

  found = for_cells(cells, cuts)
  List.filled_by(cells.size, i => if found[i] is some(range) { range.name() } else { cells[i] })
}

// The range of each number, if the column needs ranges.
pub fn for_cells(cells: [Text], cuts: [Int]) -> List<Range?> {
  claim result.size == cells.size
  claim every i in 0..cells.size {
    (result[i] is not none) == (are_needed(cells, cuts) and number_in(cells[i]) is not none)
  }

  // Of all the column's ranges, a number is held by its own and by no other.
  claim every i in 0..cells.size {
    if result[i] is some(range) {
      every j in 0..cells.size { range.holds_cell(cells[j]) == (result[j] == range) }
    }
  }

  // With the student's own cuts, two numbers share a range just when no cut parts them.
  claim every i in 0..cells.size {
    every j in 0..cells.size {
      if not cuts.is_empty()
          and number_in(cells[i]) is some(one)
          and number_in(cells[j]) is some(other) {
        (result[i] == result[j]) == are_uncut(one.units, other.units, cuts)
      }
    }
  }

  if not are_needed(cells, cuts) { return List.filled(cells.size, none) }
  are_whole = numbers_in(cells).all(units => units % units_in_one == 0)
    and not cells.any(cell => has_further_digits(cell))
  if not cuts.is_empty() {
    all_are_whole = are_whole and cuts.all(cut => cut % units_in_one == 0)
    return cells.map(cell => number_in(cell).map(it => between(cuts, it.units, all_are_whole)))
  }

  (lowest, highest) = far_off.ends_without(cells.filter_map(cell => number_in(cell)))
  step = round_step(lowest, highest, are_whole)
  ruler = Ruler { step, are_whole, first: lowest.floor_div(step), last: highest.floor_div(step) }
  cells.map(cell => number_in(cell).map(number => ruler.range_around(number.units)))
}

// The range from the last cut that a number has reached to the first that it hasn't.
fn between(cuts: [Int], units: Int, are_whole: Bool) -> Range {
  require not cuts.is_empty()
  proved require if are_whole {
    units % units_in_one == 0 and every cut in cuts { cut % units_in_one == 0 }
  }

  claim every other: Int {
    if not are_whole or other % units_in_one == 0 {
      result.holds(other) == are_uncut(units, other, cuts)
    }
  }

  match (cuts.filter(cut => cut <= units).max(), cuts.filter(cut => cut > units).min()) {
    (some(low), some(under)) if are_whole => :whole(low, under - units_in_one)
    (some(low), some(under)) => :up_to(low, under)
    (some(low), none) => :at_least(low)
    (none, some(under)) => :below(under)
    (none, none) => panic("there's a cut")
  }
}

spec fn are_uncut(one: Int, other: Int, cuts: [Int]) -> Bool {
  every cut in cuts { (one < cut) == (other < cut) }
}

fn has_further_digits(cell: Str) -> Bool {
  number_in(cell) is some(number) and not number.further_digits.is_empty()
}

// The smallest of 1, 2, 5, 10, 20 and so on that covers the numbers in few enough ranges.
fn round_step(lowest: Int, highest: Int, are_whole: Bool) -> Int {
  claim result > 0 and if are_whole { result % units_in_one == 0 }

  var power = if are_whole { units_in_one } else { 1 }
  loop {
    for step in [power, 2 * power, 5 * power] {
      if highest.floor_div(step) - lowest.floor_div(step) < most_ranges { return step }
    }

    power *= 10
  }
}

// A column's ranges start at each multiple of `step`, from the `first` to the `last`.
type Ruler { step: Int, are_whole: Bool, first: Int, last: Int } where first <= last
  claim @step > 0 and if @are_whole { @step % units_in_one == 0 }

// All that's off one end of the ruler shares a position.
fn Ruler.position(self, units: Int) -> Int { units.floor_div(@step).clamp(@first - 1, @last + 1) }

fn Ruler.range_around(self, units: Int) -> Range {
  proved require if @are_whole { units % units_in_one == 0 }
  claim result.holds(units)
  claim every other: Int {
    if result.holds(other) { @position(other) == @position(units) }
  }

  position = @position(units)
  if position < @first { return :below(@first * @step) }
  low = position * @step
  if position > @last { return :at_least(low) }
  if @are_whole { :whole(low, low + @step - units_in_one) } else { :up_to(low, low + @step) }
}
