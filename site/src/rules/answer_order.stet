// The automatic order of a question's groups. placed_order.stet has what a student does to it.
import ./answer { Answer }
import ./numbers { Number, number_in }
import ./ranges { Range }

const scales: List<List<Text>> = [
  ["yes", "maybe", "no", "not sure", "don't know"],
  [
    "strongly disagree",
    "disagree",
    "neutral",
    "neither agree nor disagree",
    "agree",
    "strongly agree",
  ],
  ["never", "rarely", "sometimes", "often", "usually", "always"],
  ["monday", "tuesday", "wednesday", "thursday", "friday", "saturday", "sunday"],
  ["spring", "summer", "autumn", "fall", "winter"],
  [
    "january", "february", "march", "april", "may", "june",
    "july", "august", "september", "october", "november", "december",
  ],
]

const number_bytes = ascii_set("-.,0123456789")

// A group other than the blanks, and the range that it stands for, if it's one.
pub data Group { label: Text, range: Range? }

// If most groups are on a familiar scale they go in its order, and those that start with a number
// or a time go by that. The rest go from most to least popular, and then comes Other. `in_range`
// has the range, if any, that each of `given` stands for.
pub fn arrange(given: [Answer], in_range: [Range?]) -> List<Group> {
  var counts = Map<Text, Int>(), range_of = Map<Text, Range>()
  for who, each in given {
    :given(label) = each else continue
    counts.get_or_insert(label, 0) += 1
    if in_range[who] is some(range) { range_of[label] = range }
  }

  var labels = counts.keys()
  scale: read List<Text>? = scales.first_where(
    words => 2 * labels.count(label => words.has(answer.wording(label))) > labels.size
  )
  labels.sort_by(label => {
    place: Int? = if scale is some(words) {
      words.find(answer.wording(label))
    } else {
      leading_number(label)
    }

    time = leading_time(label) else (-1, -1)
    (answer.is_other(label), place is none, place else 0, time, -counts[label])
  })

  place_open_ends(edit labels, range_of)
  labels.map(label => Group { label, range: range_of.get(label) })
}

// The open ends stand right beside the other ranges, even if somebody wrote "168cm".
fn place_open_ends(edit arranged: List<Text>, range_of: Map<Text, Range>) {
  arranged.retain(each => range_of.get(each) is not some(:below(_) | :at_least(_)))
  for end, range in range_of {
    // A student's own cuts may leave no other range to stand by.
    match range {
      :below(under) => {
        first = arranged.find_where(each => range_of.has(each))
        arranged.insert(first else count_below(arranged, under), end)
      }
      :at_least(low) => {
        after_last = arranged.find_last_where(each => range_of.has(each)).map(last => last + 1)
        arranged.insert(after_last else count_below(arranged, low), end)
      }
      else => {}
    }
  }
}

// How many of the first answers start with a smaller number than this.
fn count_below(arranged: [Text], units: Int) -> Size {
  arranged.find_where(each => not (leading_number(each) is some(number) and number < units))
    else arranged.size
}

// The hour and the minute of "7:15 am".
fn leading_time(label: Str) -> (Int, Int)? {
  (hour, some(rest)) = label.cut(':') else return none
  (try hour.parse_digits(10), try (try rest.slice(0, 2)).parse_digits(10))
}

// The 3 of "3-4 hours", in a Number's units.
fn leading_number(label: Str) -> Int? {
  for size in reverse 1..=min(label.bytes.skip(0, number_bytes), 20) {
    if number_in(label.first_bytes(size)) is some(number) { return number.units }
  }

  none
}
