import ./tallies { tally }

fn after(cells: [Text], changes: [Change]) -> Question {
  var asked = Question("Any", cells)
  for change in changes { asked = Question("Any", cells, apply(change, asked)) }
  asked
}

fn groups(cells: [Text], changes: [Change]) -> Text { tally(after(cells, changes)) }

const pets: List<Text> = ["Dog", "dog", "Dog", "Cat", "Fish", ""]

test "Count as covers everyone who wrote alike and never chains, and can be undone or reset" {
  changes: List<Change> = [:count_as(["Dog"], "Cat"), :count_as(["Cat"], "Fish")]
  expect groups(pets, changes) == "Cat=3, Fish=2, (blank)=1"
  expect groups(pets, changes + [:undo("Dog")]) == "Dog=3, Fish=2, (blank)=1"
  expect groups(pets, changes + [:reset]) == "Dog=3, Cat=1, Fish=1, (blank)=1"
}

test "a later Count as replaces an earlier one, and can change just the spelling" {
  expect groups(pets, [:count_as(["Dog"], "Cat"), :count_as(["dog"], " DOG ")])
    == "DOG=3, Cat=1, Fish=1, (blank)=1"
  expect groups(["7", "7.0", "8"], [:count_as(["7,00"], "8.0")]) == "8.0=3"
}

test "nobody can be counted as a blank, and no blank as anything else" {
  for name in ["", "   ", "\u{a0}\u{200b}"] {
    expect after(pets, [:count_as(["Fish"], name)]) fails Refusal.no_name
  }

  for name in ["(blank)", "(Blank)", " (BLANK)\u{200b} "] {
    expect after(pets, [:count_as(["Fish"], name)]) fails Refusal.named_blank
  }

  expect after(pets, [:count_as([], "Fish")]) fails Refusal.nothing_chosen
  expect groups(["", "(blank)"], [:count_as(["", "(blank)"], "Fish")]) == "Fish=1, (blank)=1"
}

fn numbers(from: Int, count: Size) -> List<Text> { List.filled_by(count, i => "{from + i}") }

test "own ranges cut the numbers, however few, and empty ones aren't drawn" {
  few: List<Text> = ["0", "0", "1", "2", "3", "5"]
  expect groups(few, [:cut_at("1 3")]) == "Under 1=2, 1 to 2=2, 3 or more=2"
  expect groups(few, [:cut_at(" -5  2 3\u{a0}4 5 1,000 ")]) == "-5 to 1=3, 2=1, 3=1, 5 to 999=1"
  expect groups(few + ["2.0000001"], [:cut_at("1 3")]) == "Under 1=2, 1 to under 3=3, 3 or more=2"
  expect groups(["Dog"], [:cut_at("1 3")]) == "Dog=1"
}

test "no cuts means automatic again" {
  for cells in [numbers(0, 3), numbers(140, 20)] {
    expect groups(cells, [:cut_at("1 150"), :cut_at(" ")]) == groups(cells, [])
  }
}

test "open ends with no range between them stand together, by their numbers" {
  cells: List<Text> = ["tall", "tall", "", "9", "1", "7cm", "2cm", "Other"]
  rest = "tall=2, Other=1, (blank)=1"
  expect groups(cells, [:cut_at("5")]) == "2cm=1, Under 5=1, 5 or more=1, 7cm=1, {rest}"
  expect groups(cells, [:cut_at("10")]) == "2cm=1, 7cm=1, Under 10=2, {rest}"
  expect groups(cells, [:cut_at("0")]) == "0 or more=2, 2cm=1, 7cm=1, {rest}"
}

test "cuts that aren't up to fifteen rising numbers are refused" {
  for typed in ["150 145", "150 150", "150 150.0", "1 3 2"] {
    expect after(pets, [:cut_at(typed)]) fails Refusal.not_rising
  }

  expect after(pets, [:cut_at("ten")]) fails Refusal.not_a_number("ten")
  expect after(pets, [:cut_at("150, 160")]) fails Refusal.not_a_number("150,")
  expect after(pets, [:cut_at("0.1234567")]) fails Refusal.too_exact("0.1234567")
  expect after(pets, [:cut_at(numbers(1, 16).join(" "))]) fails Refusal.too_many_cuts
  expect after(numbers(0, 20), [:cut_at(numbers(1, 15).join(" "))]).answers.size == 16
}

type Halves = Int where -8 <= it <= 8

fn in_halves(halves: Int) -> Text { (F64(halves) / 2.0).to_fixed(1).trim_suffix(".0") }

// The name of a number's range, worked out from the rule for Own ranges in README.md.
fn modeled_range(halves: Int, cuts: [Int], are_whole: Bool) -> Text {
  reached = cuts.count(cut => cut <= halves)
  if reached == 0 { return "Under {in_halves(cuts[0])}" }
  low = in_halves(cuts[reached - 1])
  if reached == cuts.size { return "{low} or more" }
  if not are_whole { return "{low} to under {in_halves(cuts[reached])}" }
  last = in_halves(cuts[reached] - 2)
  if last == low { low } else { "{low} to {last}" }
}

test "own ranges are named, filled and ordered as the model says" (
  written: List<Halves>,
  first_cut: Halves,
  more_cuts: (Halves, Halves, Halves)?,
  is_doubled: Bool,
) {
  scale = if is_doubled { 2 } else { 1 }
  drawn: List<Int> = if more_cuts is some((a, b, c)) { [first_cut, a, b, c] } else { [first_cut] }
  cuts = List.filled_by(17, i => i - 8).filter(it => drawn.has(it)).map(it => scale * it)
  values = written.map(it => scale * it)
  are_whole = (cuts + values).all(it => it % 2 == 0)

  var counts = Map<Text, Int>()
  for value in values.sorted() {
    counts.get_or_insert(modeled_range(value, cuts, are_whole), 0) += 1
  }

  expect groups(values.map(in_halves), [:cut_at(cuts.map(in_halves).join(" "))])
    == counts.map((name, count) => "{name}={count}").join(", ")
}

const letters: List<Text> = ["a", "b", "b", "B2", "c", "d", ""]

// This is d, b, c, a, where b has two different answers.
const shuffled: List<Change> = [:count_as(["B2"], "b"), :move(3, 0), :move(2, 3)]

fn order_after(changes: [Change]) -> Text { after(letters, shuffled + changes).labels().join(" ") }

test "groups go in any order, and the blanks stay last" {
  expect groups(letters, shuffled) == "d=1, b=3, c=1, a=1, (blank)=1"
  expect groups(["Other", "Bus", ""], [:move(1, 0)]) == "Other=1, Bus=1, (blank)=1"
  expect order_after([:reset]) == "b a B2 c d"
}

test "a group that's renamed whole keeps its place, and has it again after Undo" {
  expect order_after([:count_as(["b", "B2"], "z")]) == "d z c a"
  expect order_after([:count_as(["d"], "D")]) == "D b c a"
  expect order_after([:count_as(["d"], "Other")]) == "Other b c a"
  expect order_after([:count_as(["d"], "z"), :undo("d")]) == "d b c a"
  expect order_after([:count_as(["a"], "z"), :count_as(["d"], "a")]) == "a b c z"
}

test "a group that's joined to another takes that one's place, or else the first one's" {
  expect order_after([:count_as(["d"], "a")]) == "b c a"
  expect order_after([:count_as(["c", "d"], "z")]) == "z b a"
  expect order_after([:count_as(["c", "d"], "Other")]) == "b a Other"
}

test "new groups follow the placed ones, in the automatic order" {
  expect order_after([:count_as(["b"], "z")]) == "d b c a z"
  expect order_after([:count_as(["d"], "a"), :count_as(["B2"], "d")]) == "b c a d"
  late: List<Text> = ["Other", "Other", "Other", "e", "f", "f", "D", "D"]
  expect tally(Question("Any", letters + late, after(letters, shuffled).regrouped))
    == "D=3, b=3, c=1, a=1, f=2, e=1, Other=3, (blank)=1"
}

// The question once more people have answered, and there have been more changes.
fn later(asked: Question, late: [Text], changes: [Change] = []) -> Question {
  var next = Question("Any", asked.cells + late, asked.regrouped)
  for change in changes { next = Question("Any", next.cells, apply(change, next)) }
  next
}

const heights: List<Text> = [
  "140", "142", "146", "148", "151", "153", "156", "158", "161", "163", "166", "168", "171", "174",
  "No idea",
]

test "new ranges stand in order among the placed ones" {
  dragged = after(heights, [:move(7, 0)])
  fives = List.filled_by(7, i => "{140 + 5 * i} to {144 + 5 * i}=2").join(", ")
  expect tally(later(dragged, ["138"])) == "No idea=1, 135 to 139=1, {fives}"
  expect tally(later(dragged, ["138"], [:cut_at("145 150 160")]))
    == "No idea=1, Under 145=3, 145 to 149=2, 150 to 159=4, 160 or more=6"
}

fn with_late_numbers(moved_first: Size) -> Text {
  later(after(["1", "2", "4", "No idea"], [:move(moved_first, 0)]), ["5", "3", "0"])
    .labels()
    .join(", ")
}

test with_late_numbers {
  3 => "No idea, 0, 1, 2, 3, 4, 5"
  2 => "4, 1, 2, No idea, 0, 3, 5"
}

test "new groups stand before Other if it's the last that's placed" {
  trips: List<Text> = ["Bus", "Bus", "Car", "Other"]
  expect tally(later(after(trips, [:move(0, 1)]), ["Bike"])) == "Car=1, Bus=2, Bike=1, Other=1"
  expect tally(later(after(trips, [:move(2, 1)]), ["Bike"])) == "Bus=2, Other=1, Car=1, Bike=1"
}

test "a renamed group has no place to keep until one has been moved" {
  expect groups(["1", "2", "3"], [:count_as(["1"], "9")]) == "2=1, 3=1, 9=1"
}

test "heights lose their unit, and can then be cut anywhere" {
  cells = numbers(140, 20).map(it => "{it} cm") + ["149CM", "1.52", "tall"]
  tidied: List<Change> = [:drop_unit("cm"), :count_as(["1.52"], "152")]
  expect groups(cells, tidied) == "140 to 144=5, 145 to 149=6, 150 to 154=6, 155 to 159=5, tall=1"
  expect groups(cells, tidied + [:cut_at("145 150 151 200")])
    == "Under 145=5, 145 to 149=6, 150=1, 151 to 199=10, tall=1"
  expect groups(cells, tidied + [:cut_at("144.5 150")])
    == "Under 144.5=5, 144.5 to under 150=6, 150 or more=11, tall=1"
}

fn counted_without(unit: Str, cell: Str) -> Text? {
  some(after([cell], [:drop_unit(unit)]).counted[0]) catch :unit_not_found(_) { none }
}

test counted_without {
  "$", "$5"            => "5"
  "$", "$ 1,000.50"    => "1,000.50"
  "$", "5\u{a0}$"      => "5"
  "$", "$5$"           => none
  " SQ M ", "12sqm"    => "12"
  "sqm", "12 Sq m"     => "12"
  "°c", "-3 °C"        => "-3"
  "Rs.", "rs.5"        => "5"
  "m2", "12 m2"        => "12"
  "m", "150 cm"        => none
  "cm", "5 6 cm"       => none
  "cm", "cm"           => none
  "cm", "about 150 cm" => none
  "0", "150"           => none
}

test "a unit is dropped from what an answer counts as now, and not from later answers" {
  cells: List<Text> = ["tall", "5 cm", "6 cm"]
  tidied = after(cells, [:count_as(["tall"], "9cm"), :count_as(["5 cm"], "tiny"), :drop_unit("cm")])
  expect tidied.counted == ["9", "tiny", "6"]
  expect Question("Any", ["6 CM", "7 cm"], tidied.regrouped).counted == ["6", "7 cm"]
  expect after(cells, [:drop_unit(" ")]) fails Refusal.no_unit
}

test "the largest groups stay, besides Other and the blanks, and a tie goes to the earlier" {
  cells: List<Text> = ["", "", "", "other", "other", "other", "1", "2", "3", "3"]
  expect groups(cells, [:keep_largest("2")]) == "1=1, 3=2, other=4, (blank)=3"
  expect groups(cells, [:move(1, 0), :keep_largest("2")]) == "2=1, 3=2, other=4, (blank)=3"
  expect after(cells, [:keep_largest(" 15 ")]) == after(cells, [])
}

test "keeping the largest is refused with ranges, or without a number from 1 to 15" {
  for typed in ["", "0", "16", "-1", "2.5", "two", "99999999999999999999"] {
    expect after(pets, [:keep_largest(typed)]) fails Refusal.not_a_count
  }

  expect after(numbers(1, 13), [:keep_largest("2")]) fails Refusal.has_ranges
  expect after(["1"], [:cut_at("5"), :keep_largest("2")]) fails Refusal.has_ranges
}

const clubs: List<Text> = ["Sports, Reading", "Esports;;Music", "Sports day", ""]

fn choices_after(changes: [Change]) -> Text { after(clubs, changes).regrouped.choices.join("|") }

test "choices are kept as they were typed, until they're removed or reset" {
  asking: List<Change> = [:ask_about(" sPORTS "), :ask_about("Music"), :ask_about("Reading")]
  expect choices_after(asking) == "sPORTS|Music|Reading"
    and groups(clubs, asking) == groups(clubs, [])
  expect choices_after(
    asking + [:move(0, 1), :keep_largest("1"), :undo("Sports day"), :cut_at("5")]
  ) == "sPORTS|Music|Reading"
  expect choices_after(asking + [:remove_choice("Music")]) == "sPORTS|Reading"
  expect choices_after(asking + [:reset]) == ""
}

test "a choice is refused if it's empty, unticked, already asked about or the seventeenth" {
  for typed in ["", "  ", "\u{a0}\u{200b}", "\u{fe0f}"] {
    expect after(clubs, [:ask_about(typed)]) fails Refusal.no_choice
  }

  for typed in ["Sport", "day", "(blank)", "Chess"] {
    expect after(clubs, [
      :count_as(["Sports day"], "Chess"),
      :ask_about(typed),
    ]) fails Refusal.not_ticked(_)
  }

  expect after(clubs, [:ask_about("Sports"), :ask_about(" SPORTS ")]) fails Refusal.already_asked(
    "Sports"
  )
  asking = numbers(1, 17).map(it => Change.ask_about(it))
  expect after(numbers(1, 20), asking[..16]).regrouped.choices.size == 16
  expect after(numbers(1, 20), asking) fails Refusal.too_many_choices
}

table Word | text: Str | meant: Str {
  dog      | "Dog"     | "dog"
  loud_dog | "DOG"     | "dog"
  cat      | "Cat"     | "cat"
  five     | "5"       | "5"
  five_cm  | "5 CM"    | "5 cm"
  six_cm   | "6 cm"    | "6 cm"
  other    | "Other"   | "other"
  nothing  | ""        | ""
}

type Few = Size where it <= 3

type Step =
  | count_as(Word, Word, name: Word)
  | drop_cm
  | keep(Few)
  | move(Few, Few)
  | undo(Word)
  | reset

// The model is what each person counts as, in lower case. `shown` is the order of the groups.
fn Step.modeled(self, people: [Word], now: [Text], shown: [Text]) -> List<Text> {
  size_of = Map.of(shown, label => (label, now.count(it => it == label)))
  List.filled_by(people.size, who => {
    (wrote, counted) = (people[who].meant, now[who])
    if wrote == "" { return "" }
    match self {
      :count_as(one, two, name) if wrote == one.meant or wrote == two.meant => name.meant
      :drop_cm => counted.trim_suffix(" cm")
      :keep(kept) => {
        ahead = shown.count(
          it => it != "other"
            and (size_of[it] > size_of[counted]
              or (size_of[it] == size_of[counted]
                and (shown.find(it) else 0) < (shown.find(counted) else 0)))
        )
        if ahead < kept { counted } else { "other" }
      }
      :undo(word) if wrote == word.meant => wrote
      :reset => wrote
      else => counted
    }
  })
}

test "after any changes, everyone is in the group for what the model counts them as" (
  people: List<Word>,
  steps: List<Step>,
) {
  cells = people.map(it => "{it.text}")
  var asked = Question("Any", cells), model = people.map(it => "{it.meant}")
  for step in steps {
    shown = asked.labels().map(label => label.lower_ascii())
    change: Change = match step {
      :count_as(one, two, name) => :count_as([one.text, two.text], name.text)
      :drop_cm => :drop_unit("cm")
      :keep(kept) => :keep_largest("{kept}")
      :move(from, to) => if max(from, to) < shown.size { :move(from, to) } else { continue }
      :undo(word) => :undo(word.text)
      :reset => :reset
    }

    next = apply(change, asked) catch _ {
      expect step is :count_as(_, _, :nothing) | :keep(0)
        or (step is :drop_cm and not model.any(it => it.ends_with(" cm")))
      continue
    }

    asked = Question("Any", cells, next)
    model = step.modeled(people, model, shown)
    for who, counted in model {
      expect asked.answer_of(who).label().lower_ascii()
        == if counted == "" { "(blank)" } else { counted }
    }

    expect asked.answers.size == Set.of(model).size and asked.cells == cells
    expect (asked.answers.last() == :blank) == model.has("")
    if step is :reset { expect asked == Question("Any", cells) }
  }
}

// They're in the order that they'd have if one person wrote each.
table Mark | text: Str     | value: Int? {
  minus    | "-1.00000002" | -2
  nearly   | "-1.00000001" | -1
  zero     | "0"           | 0
  two      | "2"           | 2
  ten      | "10"          | 10
  lots     | "11 or so"    | none
  other    | "Other"       | none
}

fn texts(marks: [Mark]) -> List<Text> { marks.map(it => "{it.text}") }

// `placed` is in the order that it was dragged into, and `fresh` in the automatic one.
fn modeled_order(placed: [Mark], fresh: [Mark]) -> List<Mark> {
  values = placed.filter_map(it => it.value)
  do_rise = not values.is_empty() and values == values.sorted()
  var order: List<Mark> = placed
  for mark in fresh {
    at = if do_rise and mark.value is some(value) {
      order.find_where(it => (it.value else value) > value)
        else (order.find_last_where(it => it.value is not none) else 0) + 1
    } else if placed.last() == :other {
      order.size - 1
    } else {
      order.size
    }

    order.insert(at, mark)
  }

  order
}

test "late groups stand among the placed ones as the model says" (
  dragged: List<Mark>,
  gone: List<Mark>,
  late: List<Mark>,
) {
  order = Set.of(dragged).keys()
  if order.is_empty() { return }
  placed = order.filter(it => not gone.has(it))
  fresh = Mark.all.filter(it => late.has(it) and not order.has(it))
  asked = Question("Any", texts(fresh + placed) + [""], Regrouping { order: texts(order) })
  expect asked.labels() == texts(modeled_order(placed, fresh)) and asked.answers.last() == :blank
}

fn rises(asked: Question) -> Bool {
  groups_by_number = List
    .filled_by(asked.cells.size, who => (asked.cells[who].to_int(), asked.picks[who]))
    .filter_map(((number, group)) => some((try number, group)))
    .sorted()
    .map(it => it.1)
  groups_by_number == groups_by_number.sorted()
}

test "dragging a word never puts numbers or ranges out of order, whoever answers later" (
  early: List<u8>,
  late: List<i16>,
  to: u8,
  cut: u8?,
) {
  fresh = after(["100", "No idea"] + early.map(it => "{it}"), [])
  last = fresh.labels().size - 1
  dragged = later(fresh, [], [:move(last, to % (last + 1))])
  grown = later(dragged, late.map(it => "{it}"), [:cut_at(cut.map(it => "{it}") else "")])
  expect rises(grown)
}

test "a group that's renamed whole keeps its place, even one that came after the dragging" (
  dragged: List<Mark>,
  late: List<Mark>,
  pick: u8,
  has_number: Bool,
) {
  order = texts(Set.of(dragged).keys())
  if order.is_empty() { return }
  asked = Question("Any", order + texts(late), Regrouping { order })
  var expected = asked.labels()
  group = pick % expected.size

  // A late word that's counted as a number is a new number, which the next test has.
  is_late_word = not order.has(expected[group]) and expected[group].to_float() is none
  name = if has_number and not is_late_word { "7" } else { "Seven" }
  renamed = later(asked, [], [:count_as([expected[group]], name)])
  expected[group] = name
  expect renamed.labels() == expected
}

test "a late word that's counted as a number stands where a new number would" {
  expect later(after(heights, [:move(7, 0)]), ["138 cm"], [:drop_unit("cm")]).labels()[..3]
    == ["No idea", "135 to 139", "140 to 144"]
  expect later(after(["1", "4", "No idea"], [:move(2, 0)]), ["two"], [:count_as(["two"], "2")])
      .labels()
    == ["No idea", "1", "2", "4"]
}

test "a renaming that moves nothing leaves the new groups in their automatic order" {
  renamed = later(after(["Bus", "Car"], [:move(0, 1)]), ["Bike"], [:count_as(["Car"], "Cab")])
  expect later(renamed, ["Walk", "Walk"]).labels() == ["Cab", "Bus", "Walk", "Bike"]
}
