// The order in which a chart shows a question's answers.
import ./answer { Answer }
import ./numbers { Number, number_in }
import ./ranges { Range }

const scales: List<List<Text>> = [
  ["yes", "maybe", "no", "not sure", "don't know"],
  [
    "strongly disagree",
    "disagree",
    "neutral",
    "neither agree nor disagree",
    "agree",
    "strongly agree",
  ],
  ["never", "rarely", "sometimes", "often", "usually", "always"],
  ["monday", "tuesday", "wednesday", "thursday", "friday", "saturday", "sunday"],
  ["spring", "summer", "autumn", "fall", "winter"],
  [
    "january", "february", "march", "april", "may", "june",
    "july", "august", "september", "october", "november", "december",
  ],
]

const number_bytes = ascii_set("-.,0123456789")

// Returns each different answer once. If most are on a familiar scale they go in its order, and
// those that start with a number or a time go by that. The rest go from most to least popular, and
// then come Other and blank. `in_range` has the range, if any, that each of `given` stands for.
pub fn arrange(given: [Answer], in_range: [Range?]) -> List<Answer> {
  var counts = Map<Text, Int>()
  for each in given {
    if each is :given(label) { counts.get_or_insert(label, 0) += 1 }
  }

  var labels = counts.keys()
  scale: read List<Text>? = scales.first_where(
    words => 2 * labels.count(label => words.has(answer.wording(label))) > labels.size
  )
  labels.sort_by(label => {
    place: Int? = if scale is some(words) {
      words.find(answer.wording(label))
    } else {
      leading_number(label)
    }

    time = leading_time(label) else (-1, -1)
    (answer.is_other(label), place is none, place else 0, time, -counts[label])
  })

  var arranged = labels.map(label => Answer.given(label))
  place_open_ends(edit arranged, ranges_of(given, in_range))
  if given.has(:blank) { arranged.push(:blank) }
  arranged
}

// Puts the groups that were placed by hand in their order. The new ones follow in theirs, though
// before a last Other, and new ranges or numbers go among the placed ones if those still rise.
pub fn around_placed(
  arranged: [Answer],
  order: [Text],
  given: [Answer],
  in_range: [Range?],
) -> List<Answer> {
  if order.is_empty() { return arranged }
  places = Map.of(List.filled_by(order.size, i => i), i => (answer.meaning(order[i]), i))
  var placed = List<(Size, Answer)>(), fresh = List<Answer>()
  for each in arranged {
    :given(label) = each else continue
    if places.get(answer.meaning(label)) is some(place) {
      placed.push((place, each))
    } else {
      fresh.push(each)
    }
  }

  var groups = placed.sorted_by(it => it.0).map(it => it.1)
  amounts = amounts_of(arranged, ranges_of(given, in_range))
  placed_amounts = groups.filter_map(each => amounts.get(each))
  do_rise = not placed_amounts.is_empty() and placed_amounts == placed_amounts.sorted()
  is_other_last = groups.last() is some(last) and answer.is_other(last.label())
  for each in fresh {
    if do_rise and amounts.get(each) is some(amount) {
      higher = groups.find_where(it => amounts.get(it) is some(other) and other > amount)
      highest = groups.find_last_where(it => amounts.has(it)) else panic("one was placed")
      groups.insert(higher else (highest + 1), each)
    } else {
      groups.insert(if is_other_last { groups.size - 1 } else { groups.size }, each)
    }
  }

  if arranged.has(:blank) { groups.push(:blank) }
  groups
}

// Where a range or a number stands on the number line. A range such as "Under 5" has no lowest
// number, so it goes by its top, and stands before a group that starts there.
data Amount { number: Number, starts_there: Bool = true }
Amount is Ordered

fn amounts_of(groups: [Answer], range_of: Map<Answer, Range>) -> Map<Answer, Amount> {
  var amounts = Map<Answer, Amount>()
  for each in groups {
    amounts[each] = match range_of.get(each) {
      some(:below(under)) => Amount { number: Number { units: under }, starts_there: false }
      some(:whole(low, _) | :up_to(low, _) | :at_least(low)) => Amount {
        number: Number { units: low },
      }
      none => Amount { number: number_in(each.label()) else continue }
    }
  }

  amounts
}

fn ranges_of(given: [Answer], in_range: [Range?]) -> Map<Answer, Range> {
  var range_of = Map<Answer, Range>()
  for i, found in in_range {
    if found is some(range) { range_of[given[i]] = range }
  }

  range_of
}

// The open ends stand right beside the other ranges, even if somebody wrote "168cm".
fn place_open_ends(edit arranged: List<Answer>, range_of: Map<Answer, Range>) {
  arranged.retain(each => range_of.get(each) is not some(:below(_) | :at_least(_)))
  for end, range in range_of {
    // A student's own cuts may leave no other range to stand by.
    match range {
      :below(under) => {
        first = arranged.find_where(each => range_of.has(each))
        arranged.insert(first else count_below(arranged, under), end)
      }
      :at_least(low) => {
        after_last = arranged.find_last_where(each => range_of.has(each)).map(last => last + 1)
        arranged.insert(after_last else count_below(arranged, low), end)
      }
      else => {}
    }
  }
}

// How many of the first answers start with a smaller number than this.
fn count_below(arranged: [Answer], units: Int) -> Size {
  arranged.find_where(each => not (leading_number(each.label()) is some(number) and number < units))
    else arranged.size
}

// The hour and the minute of "7:15 am".
fn leading_time(label: Str) -> (Int, Int)? {
  (hour, some(rest)) = label.cut(':') else return none
  (try hour.parse_digits(10), try (try rest.slice(0, 2)).parse_digits(10))
}

// The 3 of "3-4 hours", in a Number's units.
fn leading_number(label: Str) -> Int? {
  for size in reverse 1..=min(label.bytes.skip(0, number_bytes), 20) {
    if number_in(label.first_bytes(size)) is some(number) { return number.units }
  }

  none
}
