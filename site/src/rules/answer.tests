import ./range_names { is_true_of, value_of }

fn labels(cells: [Text]) -> List<Text> { read_all(cells).map(answer => answer.label()) }

test "case and spacing don't split an answer, and its commonest spelling is kept" {
  expect labels(["dog", "Dog", "Ice  cream", "Dog", "ice cream"])
    == ["Dog", "Dog", "Ice  cream", "Dog", "Ice  cream"]
  expect labels(["7", "7.0", "7,5", "7.50"]) == ["7", "7", "7,5", "7,5"]
}

test "a no-break space or a wide one is spacing too" {
  expect labels(["Ice cream", "Ice\u{a0}cream", "ice\u{3000}cream"]) == List.filled(3, "Ice cream")
}

test "accents, punctuation and the order of words all make different answers" {
  cells: List<Text> = [
    "Dog", "Dogs", "Cat", "A", "A+", "A-", "si", "sí", "hot dog", "dog hot", "🐶", "🐱",
  ]
  expect labels(cells) == cells
}

test "a class such as 7E1 isn't taken for a number" {
  classes: List<Text> = ["7E1", "70", "1e2", "10E1"]
  expect labels(classes) == classes
}

test "someone who writes the blanks' label hasn't left a blank" {
  expect read_all(["(blank)", ""]) == [:given("(blank)"), :blank]
}

test "twelve different numbers keep their own groups, and thirteen go into ranges" {
  numbers = List.filled_by(13, i => "{i + 1}")
  expect labels(numbers[..12]) == numbers[..12]
  expect labels(numbers)[..4] == ["0 to 1", "2 to 3", "2 to 3", "4 to 5"]
}

test "a number on a boundary starts the next range, and words and blanks stay out" {
  heights = List.filled_by(13, i => "1.{50 + 2 * i}") + ["1.6", "1.599", "tall", ""]
  expect labels(heights)[13..] == ["1.6 to under 1.65", "1.55 to under 1.6", "tall", "(blank)"]
}

test "a number that a spreadsheet worked out goes in its range with the rest" {
  hours = List.filled_by(13, i => "{i}.5") + ["2.333333333", "2,333333333"]
  expect labels(hours)[13..] == ["2 to under 4", "2 to under 4"]
}

test "each number is inside the range that's named for it" (extra: List<i16>) {
  numbers = List.filled_by(13, i => i) + extra.map(number => Int(number))
  for i, label in labels(numbers.map(number => "{number}")) {
    expect is_true_of(label, F64(numbers[i]))
      and not label.contains(" to under ")
      and not label.has('.')
  }
}

type Digit = Int where 0 <= it <= 9
type Digits = List<Digit> where 1 <= it.size <= 12
data Fraction { is_negative: Bool, whole: Digit, places: Digits }

fn Fraction.text(self) -> Text {
  "{if @is_negative { "-" } else { "" }}{@whole}.{@places.map(digit => "{digit}").join("")}"
}

test "a number is inside its range, however many decimal places it has" (number: Fraction) {
  label = labels([number.text()] + List.filled_by(13, i => "{i}"))[0]
  expect is_true_of(label, value_of(number.text()))
}

test "a further digit makes a different answer, unless it's a zero" (
  number: Fraction,
  last: Digit,
) {
  found = labels([number.text(), "{number.text()}{last}"])
  expect (found[0] == found[1]) == (last == 0)
}

test "any cells can be read" (cells: List<Text>) {
  expect read_all(cells + ["9223372036854.775807", "-9223372036854", "1e400", "NaN"]).size
    == cells.size + 4
}
