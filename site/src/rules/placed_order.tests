import ./regroup { Change, apply }
import ./tallies { after, groups, tally }

const letters: List<Text> = ["a", "b", "b", "B2", "c", "d", ""]

// This is d, b, c, a, where b has two different answers.
const shuffled: List<Change> = [:count_as(["B2"], "b"), :move(3, 0), :move(2, 3)]

fn order_after(changes: [Change]) -> Text { after(letters, shuffled + changes).labels().join(" ") }

test "groups go in any order, and the blanks stay last" {
  expect groups(letters, shuffled) == "d=1, b=3, c=1, a=1, (blank)=1"
  expect groups(["Other", "Bus", ""], [:move(1, 0)]) == "Other=1, Bus=1, (blank)=1"
  expect order_after([:reset]) == "b a B2 c d"
}

test "a group that's renamed whole keeps its place, and has it again after Undo" {
  expect order_after([:count_as(["b", "B2"], "z")]) == "d z c a"
  expect order_after([:count_as(["d"], "D")]) == "D b c a"
  expect order_after([:count_as(["d"], "Other")]) == "Other b c a"
  expect order_after([:count_as(["d"], "z"), :undo("d")]) == "d b c a"
  expect order_after([:count_as(["a"], "z"), :count_as(["d"], "a")]) == "a b c z"
}

test "a group that's joined to another takes that one's place, or else the first one's" {
  expect order_after([:count_as(["d"], "a")]) == "b c a"
  expect order_after([:count_as(["c", "d"], "z")]) == "z b a"
  expect order_after([:count_as(["c", "d"], "Other")]) == "b a Other"
}

test "new groups follow the placed ones, in the automatic order" {
  expect order_after([:count_as(["b"], "z")]) == "d b c a z"
  expect order_after([:count_as(["d"], "a"), :count_as(["B2"], "d")]) == "b c a d"
  late: List<Text> = ["Other", "Other", "Other", "e", "f", "f", "D", "D"]
  expect tally(Question("Any", letters + late, after(letters, shuffled).regrouped))
    == "D=3, b=3, c=1, a=1, f=2, e=1, Other=3, (blank)=1"
}

// The question once more people have answered, and there have been more changes.
fn later(asked: Question, late: [Text], changes: [Change] = []) -> Question {
  var next = Question("Any", asked.cells + late, asked.regrouped)
  for change in changes { next = Question("Any", next.cells, apply(change, next)) }
  next
}

const heights: List<Text> = [
  "140", "142", "146", "148", "151", "153", "156", "158", "161", "163", "166", "168", "171", "174",
  "No idea",
]

test "new ranges stand in order among the placed ones" {
  dragged = after(heights, [:move(7, 0)])
  fives = List.filled_by(7, i => "{140 + 5 * i} to {144 + 5 * i}=2").join(", ")
  expect tally(later(dragged, ["138"])) == "No idea=1, 135 to 139=1, {fives}"
  expect tally(later(dragged, ["138"], [:cut_at("145 150 160")]))
    == "No idea=1, Under 145=3, 145 to 149=2, 150 to 159=4, 160 or more=6"
}

fn with_late_numbers(moved_first: Size) -> Text {
  later(after(["1", "2", "4", "No idea"], [:move(moved_first, 0)]), ["5", "3", "0"])
    .labels()
    .join(", ")
}

test with_late_numbers {
  3 => "No idea, 0, 1, 2, 3, 4, 5"
  2 => "4, 1, 2, No idea, 0, 3, 5"
}

test "new groups stand before Other if it's the last that's placed" {
  trips: List<Text> = ["Bus", "Bus", "Car", "Other"]
  expect tally(later(after(trips, [:move(0, 1)]), ["Bike"])) == "Car=1, Bus=2, Bike=1, Other=1"
  expect tally(later(after(trips, [:move(2, 1)]), ["Bike"])) == "Bus=2, Other=1, Car=1, Bike=1"
}

test "a renamed group has no place to keep until one has been moved" {
  expect groups(["1", "2", "3"], [:count_as(["1"], "9")]) == "2=1, 3=1, 9=1"
}

// They're in the order that they'd have if one person wrote each.
table Mark | text: Str     | value: Int? {
  minus    | "-1.00000002" | -2
  nearly   | "-1.00000001" | -1
  zero     | "0"           | 0
  two      | "2"           | 2
  ten      | "10"          | 10
  lots     | "11 or so"    | none
  other    | "Other"       | none
}

fn texts(marks: [Mark]) -> List<Text> { marks.map(it => "{it.text}") }

// `placed` is in the order that it was dragged into, and `fresh` in the automatic one.
fn modeled_order(placed: [Mark], fresh: [Mark]) -> List<Mark> {
  values = placed.filter_map(it => it.value)
  do_rise = not values.is_empty() and values == values.sorted()
  var order: List<Mark> = placed
  for mark in fresh {
    at = if do_rise and mark.value is some(value) {
      order.find_where(it => (it.value else value) > value)
        else (order.find_last_where(it => it.value is not none) else 0) + 1
    } else if placed.last() == :other {
      order.size - 1
    } else {
      order.size
    }

    order.insert(at, mark)
  }

  order
}

test "late groups stand among the placed ones as the model says" (
  dragged: List<Mark>,
  gone: List<Mark>,
  late: List<Mark>,
) {
  order = Set.of(dragged).keys()
  if order.is_empty() { return }
  placed = order.filter(it => not gone.has(it))
  fresh = Mark.all.filter(it => late.has(it) and not order.has(it))
  asked = Question("Any", texts(fresh + placed) + [""], Regrouping { order: texts(order) })
  expect asked.labels() == texts(modeled_order(placed, fresh)) and asked.answers.last() == :blank
}

fn rises(asked: Question) -> Bool {
  groups_by_number = List
    .filled_by(asked.cells.size, who => (asked.cells[who].to_int(), asked.picks[who]))
    .filter_map(((number, group)) => some((try number, group)))
    .sorted()
    .map(it => it.1)
  groups_by_number == groups_by_number.sorted()
}

test "dragging a word never puts numbers or ranges out of order, whoever answers later" (
  early: List<u8>,
  late: List<i16>,
  to: u8,
  cut: u8?,
) {
  fresh = after(["100", "No idea"] + early.map(it => "{it}"), [])
  last = fresh.labels().size - 1
  dragged = later(fresh, [], [:move(last, to % (last + 1))])
  grown = later(dragged, late.map(it => "{it}"), [:cut_at(cut.map(it => "{it}") else "")])
  expect rises(grown)
}

test "a group that's renamed whole keeps its place, even one that came after the dragging" (
  dragged: List<Mark>,
  late: List<Mark>,
  pick: u8,
  has_number: Bool,
) {
  order = texts(Set.of(dragged).keys())
  if order.is_empty() { return }
  asked = Question("Any", order + texts(late), Regrouping { order })
  var expected = asked.labels()
  group = pick % expected.size

  // A late word that's counted as a number is a new number, which the next test has.
  is_late_word = not order.has(expected[group]) and expected[group].to_float() is none
  name = if has_number and not is_late_word { "7" } else { "Seven" }
  renamed = later(asked, [], [:count_as([expected[group]], name)])
  expected[group] = name
  expect renamed.labels() == expected
}

test "a late word that's counted as a number stands where a new number would" {
  expect later(after(heights, [:move(7, 0)]), ["138 cm"], [:drop_unit("cm")]).labels()[..3]
    == ["No idea", "135 to 139", "140 to 144"]
  expect later(after(["1", "4", "No idea"], [:move(2, 0)]), ["two"], [:count_as(["two"], "2")])
      .labels()
    == ["No idea", "1", "2", "4"]
}

test "a renaming that moves nothing leaves the new groups in their automatic order" {
  renamed = later(after(["Bus", "Car"], [:move(0, 1)]), ["Bike"], [:count_as(["Car"], "Cab")])
  expect later(renamed, ["Walk", "Walk"]).labels() == ["Cab", "Bus", "Walk", "Bike"]
}
