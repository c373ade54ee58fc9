// The order in which a chart shows a question's answers.
import ./answer { Answer }
import ./ranges

const scales: List<List<Text>> = [
  ["yes", "maybe", "no", "not sure", "don't know"],
  [
    "strongly disagree",
    "disagree",
    "neutral",
    "neither agree nor disagree",
    "agree",
    "strongly agree",
  ],
  ["never", "rarely", "sometimes", "often", "usually", "always"],
  ["monday", "tuesday", "wednesday", "thursday", "friday", "saturday", "sunday"],
  ["spring", "summer", "autumn", "fall", "winter"],
  [
    "january", "february", "march", "april", "may", "june",
    "july", "august", "september", "october", "november", "december",
  ],
]

const number_bytes = ascii_set("-.,0123456789")

// Returns each different answer once. If most are on a familiar scale they go in its order, and
// those that start with a number go by that. The rest go from most to least popular, and then
// blank.
pub fn arrange(given: [Answer]) -> List<Answer> {
  var counts = Map<Text, Int>()
  for each in given {
    if each is :given(label) { counts.get_or_insert(label, 0) += 1 }
  }

  var labels = counts.keys()
  scale: read List<Text>? = scales.first_where(
    words => 2 * labels.count(label => words.has(answer.wording(label))) > labels.size
  )
  labels.sort_by(label => {
    place: Int? = if scale is some(words) {
      words.find(answer.wording(label))
    } else {
      leading_number(label)
    }

    (place is none, place else 0, -counts[label])
  })

  var arranged = labels.map(label => Answer.given(label))
  if given.has(:blank) { arranged.push(:blank) }
  arranged
}

// The 3 of "3-4 hours", in a Number's units.
fn leading_number(label: Str) -> Int? {
  for size in reverse 1..=min(label.bytes.skip(0, number_bytes), 20) {
    if ranges.number_in(label.first_bytes(size)) is some(number) { return number.units }
  }

  none
}
