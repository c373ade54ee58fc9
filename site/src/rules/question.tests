import ./tallies { groups }

test "the most popular answer is first, a tie keeps its order, and blanks are last" {
  expect groups(["", "", "", "Fish", "Cat", "Dog", "dog"]) == "Dog=2, Fish=1, Cat=1, (blank)=3"
}

test "Other comes last before the blanks, however popular it is" {
  expect groups(["Other", "Other", "Other", "Bus", "Bus", "Car"]) == "Bus=2, Car=1, Other=3"
  expect groups(["", "OTHER", "OTHER", "Others", "Yes", "No", "Maybe"])
    == "Yes=1, Maybe=1, No=1, Others=1, OTHER=2, (blank)=1"
}

test "a familiar scale keeps its own order, with stray answers after it" {
  expect groups(["Huh", "Always", "Always", "never", "Often"])
    == "never=1, Often=1, Always=2, Huh=1"
  expect groups(["May", "Tom", "Tom", "Ann"]) == "Tom=2, May=1, Ann=1"
}

test "numbers go by their value and not their spelling" {
  expect groups(["10+", "lots", "3-4", "3-4", "-2", "9"]) == "-2=1, 3-4=2, 9=1, 10+=1, lots=1"
}

test "each respondent keeps their own answer" (cells: List<Text>) {
  question = Question("Any", cells)
  expect List.filled_by(cells.size, i => question.answer_of(i)) == answer.read_all(cells)
  expect question.counts().all(count => count > 0)
}

test "1,000 is a thousand" {
  expect groups(["12,500", "1,000", "500", "1000", "1,000", "7,5"])
    == "7,5=1, 500=1, 1,000=3, 12,500=1"
  steps = List.filled_by(20, i => "{3 + i / 2},{(i % 2 * 500).zero_pad(3)}")
  expect groups(steps)
    == "2000 to 3999=2, 4000 to 5999=4, 6000 to 7999=4, 8000 to 9999=4, 10000 to 11999=4, 12000 to 13999=2"
  expect groups(["1,000-2,000", "1,000-2,000", "500-999"]) == "500-999=1, 1,000-2,000=2"
}

fn heights_and(others: [Text]) -> Text { groups(List.filled_by(28, i => "{140 + i}") + others) }

const fives = "140 to 144=5, 145 to 149=5, 150 to 154=5, 155 to 159=5, 160 to 164=5, 165 to 169=3"

test "a far-off height doesn't widen the ranges" {
  expect heights_and(["9999"]) == "{fives}, 170 or more=1"
  expect heights_and(["204"]) == "{fives}, 170 or more=1"
  expect heights_and(["203"]) == "140 to 149=10, 150 to 159=10, 160 to 169=8, 200 to 209=1"
}

test "a far-off fraction still makes the ranges fractional" {
  full = List.filled_by(5, i => "{140 + 5 * i} to under {145 + 5 * i}=5").join(", ")
  expect heights_and(["9999", "1.52"]) == "Under 140=1, {full}, 165 to under 170=3, 170 or more=1"
}

test "a range of one whole number is named by that number" {
  far = List.filled_by(11, i => "{100 + i}")
  expect groups(List.filled(20, "3") + List.filled(20, "4") + far) == "3=20, 4=20, 5 or more=11"
}

// The groups for whole numbers, worked out the slow way from README.md.
fn modeled_groups(numbers: [Int]) -> Text {
  k = (numbers.size + 3) / 4
  (first, second) = (numbers.sorted()[k - 1], numbers.sorted().reversed()[k - 1])
  reach = 3 * (second - first)
  near = numbers.filter(it => first == second or first - reach <= it <= second + reach).sorted()
  (lowest, highest) = (near[0], near[near.size - 1])
  width = List
      .filled_by(30, i => [1, 2, 5][i % 3] * 10.pow(i / 3))
      .first_where(it => highest.floor_div(it) - lowest.floor_div(it) + 1 <= 8)
    else panic("too wide")
  (bottom, top) = (lowest - lowest.floor_mod(width), highest - highest.floor_mod(width) + width)

  var sizes = Map<Text, Int>()
  for number in numbers.sorted() {
    start = number - number.floor_mod(width)
    var name = if width == 1 { "{start}" } else { "{start} to {start + width - 1}" }
    if number < bottom { name = "Under {bottom}" }
    if number >= top { name = "{top} or more" }
    sizes.get_or_insert(name, 0) += 1
  }

  sizes.map((name, count) => "{name}={count}").join(", ")
}

test "numbers are grouped and ordered as the model says" (
  near: List<i8>,
  far: List<i16>,
  sevens: u8,
) {
  numbers = far.map(it => Int(it))
    + near.map(it => Int(it))
    + List.filled_by(13, i => i)
    + List.filled(sevens % 40, 7)
  expect groups(numbers.map(number => "{number}")) == modeled_groups(numbers)
}

test "so are those at each distance from a class of each size" {
  for size in 13..=20 {
    for stray in -50..=70 {
      numbers = [stray] + List.filled_by(size, i => i)
      expect groups(numbers.map(number => "{number}")) == modeled_groups(numbers)
    }
  }
}

test "every decimal place counts toward being far off" {
  expect heights_and(["203.0000001"]).ends_with("170 or more=1")
  expect heights_and(["103.9999999"]).starts_with("Under 140=1")

  // The two numbers are 3 and 10.9999999, so the last that isn't far off is 34.9999996.
  for sign in ["", "-"] {
    cells = List.filled_by(13, i => if i == 10 { "{sign}10.9999999" } else { "{sign}{i}" })
    open_end = if sign == "" { "or more" } else { "Under" }
    expect not groups(cells + ["{sign}34.9999996"]).contains(open_end)
    expect groups(cells + ["{sign}34.99999961"]).contains(open_end)
  }
}

test "no other answer comes between the ranges and the groups at their ends" {
  expect heights_and(["tall", "tall", "168cm", "170cm", "170cm", "9999", "3", "130cm", ""])
    == "130cm=1, Under 140=1, {fives}, 170 or more=1, 168cm=1, 170cm=2, tall=2, (blank)=1"
}

test "someone who writes a group's name joins it, and elsewhere those are only words" {
  expect heights_and(["under 140", "under 140", "3"]) == "under 140=3, {fives}"
  expect groups(["Under 5", "5 or more", "3", "4 or so"])
    == "3=1, 4 or so=1, 5 or more=1, Under 5=1"
}

test "times go by the clock" {
  expect groups(["7:30", "7:30", "7:30", "10:05", "7:15", "7:15", "7:00", "6:45"])
    == "6:45=1, 7:00=1, 7:15=2, 7:30=3, 10:05=1"
}

table Hour | written: Str | value: Int {
  midnight | "0"          | 0
  seven    | "7"          | 7
  oh_seven | "07"         | 7
  twelve   | "12"         | 12
  late     | "23"         | 23
}

type Minute = Int where 0 <= it <= 59

table Ending | text: Str {
  bare       | ""
  morning    | " a.m."
  evening    | "pm"
  until      | "-8:00"
}

test "times go by hour and minute, whatever follows them or stands beside them" (
  times: List<(Hour, Minute, Ending)>,
  has_scale: Bool,
) {
  var cells: List<Text> = if has_scale {
    ["Never", "Rarely", "Sometimes", "Often", "Always"]
  } else {
    ["7", "7.5", "late", ""]
  }

  var minutes = Map<Text, Int>()
  for (hour, minute, ending) in times {
    cell = "{hour.written}:{minute.zero_pad(2)}{ending.text}"
    cells.push(cell)
    minutes[cell] = 60 * hour.value + minute
  }

  shown = Question("When", cells).answers.map(it => it.label()).filter(it => minutes.has(it))
  expect shown.map(label => minutes[label]) == minutes.values().sorted()
}
