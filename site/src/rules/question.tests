fn tally(cells: [Text]) -> Text {
  question = Question("Any", cells)
  counts = question.counts()
  List.filled_by(counts.size, i => "{question.answers[i].label()}={counts[i]}").join(" ")
}

test "the most popular answer is first, a tie keeps its order, and blanks are last" {
  expect tally(["", "", "", "Fish", "Cat", "Dog", "dog"]) == "Dog=2 Fish=1 Cat=1 (blank)=3"
}

test "a familiar scale keeps its own order, with stray answers after it" {
  expect tally(["Huh", "Always", "Always", "never", "Often"]) == "never=1 Often=1 Always=2 Huh=1"
  expect tally(["May", "Tom", "Tom", "Ann"]) == "Tom=2 May=1 Ann=1"
}

test "numbers go by their value and not their spelling" {
  expect tally(["10+", "lots", "3-4", "3-4", "-2", "9"]) == "-2=1 3-4=2 9=1 10+=1 lots=1"
}

test "each respondent keeps their own answer" (cells: List<Text>) {
  question = Question("Any", cells)
  expect List.filled_by(cells.size, i => question.answer_of(i)) == answer.read_all(cells)
  expect question.counts().all(count => count > 0)
}

test "1,000 is a thousand" {
  expect tally(["12,500", "1,000", "500", "1000", "1,000", "7,5"]) == "7,5=1 500=1 1,000=3 12,500=1"
  steps = List.filled_by(20, i => "{3 + i / 2},{(i % 2 * 500).zero_pad(3)}")
  expect tally(steps)
    == "2000 to 3999=2 4000 to 5999=4 6000 to 7999=4 8000 to 9999=4 10000 to 11999=4 12000 to 13999=2"
  expect tally(["1,000-2,000", "1,000-2,000", "500-999"]) == "500-999=1 1,000-2,000=2"
}

fn heights_and(others: [Text]) -> Text { tally(List.filled_by(28, i => "{140 + i}") + others) }

const fives = "140 to 144=5 145 to 149=5 150 to 154=5 155 to 159=5 160 to 164=5 165 to 169=3"

test "a far-off height doesn't widen the ranges" {
  expect heights_and(["9999"]) == "{fives} 170 or more=1"
  expect heights_and(["204"]) == "{fives} 170 or more=1"
  expect heights_and(["203"]) == "140 to 149=10 150 to 159=10 160 to 169=8 200 to 209=1"
}

test "a far-off fraction still makes the ranges fractional" {
  full = List.filled_by(5, i => "{140 + 5 * i} to under {145 + 5 * i}=5").join(" ")
  expect heights_and(["9999", "1.52"]) == "Under 140=1 {full} 165 to under 170=3 170 or more=1"
}
