import ./tallies { after, groups }

const pets: List<Text> = ["Dog", "dog", "Dog", "Cat", "Fish", ""]

test "Count as covers everyone who wrote alike and never chains, and can be undone or reset" {
  changes: List<Change> = [:count_as(["Dog"], "Cat"), :count_as(["Cat"], "Fish")]
  expect groups(pets, changes) == "Cat=3, Fish=2, (blank)=1"
  expect groups(pets, changes + [:undo("Dog")]) == "Dog=3, Fish=2, (blank)=1"
  expect groups(pets, changes + [:reset]) == "Dog=3, Cat=1, Fish=1, (blank)=1"
}

test "a later Count as replaces an earlier one, and can change just the spelling" {
  expect groups(pets, [:count_as(["Dog"], "Cat"), :count_as(["dog"], " DOG ")])
    == "DOG=3, Cat=1, Fish=1, (blank)=1"
  expect groups(["7", "7.0", "8"], [:count_as(["7,00"], "8.0")]) == "8.0=3"
}

test "nobody can be counted as a blank, and no blank as anything else" {
  for name in ["", "   ", "\u{a0}\u{200b}"] {
    expect after(pets, [:count_as(["Fish"], name)]) fails Refusal.no_name
  }

  for name in ["(blank)", "(Blank)", " (BLANK)\u{200b} "] {
    expect after(pets, [:count_as(["Fish"], name)]) fails Refusal.named_blank
  }

  expect after(pets, [:count_as([], "Fish")]) fails Refusal.nothing_chosen
  expect groups(["", "(blank)"], [:count_as(["", "(blank)"], "Fish")]) == "Fish=1, (blank)=1"
}

fn numbers(from: Int, count: Size) -> List<Text> { List.filled_by(count, i => "{from + i}") }

test "own ranges cut the numbers, however few, and empty ones aren't drawn" {
  few: List<Text> = ["0", "0", "1", "2", "3", "5"]
  expect groups(few, [:cut_at("1 3")]) == "Under 1=2, 1 to 2=2, 3 or more=2"
  expect groups(few, [:cut_at(" -5  2 3\u{a0}4 5 1,000 ")]) == "-5 to 1=3, 2=1, 3=1, 5 to 999=1"
  expect groups(few + ["2.0000001"], [:cut_at("1 3")]) == "Under 1=2, 1 to under 3=3, 3 or more=2"
  expect groups(["Dog"], [:cut_at("1 3")]) == "Dog=1"
}

test "no cuts means automatic again" {
  for cells in [numbers(0, 3), numbers(140, 20)] {
    expect groups(cells, [:cut_at("1 150"), :cut_at(" ")]) == groups(cells, [])
  }
}

test "open ends with no range between them stand together, by their numbers" {
  cells: List<Text> = ["tall", "tall", "", "9", "1", "7cm", "2cm", "Other"]
  rest = "tall=2, Other=1, (blank)=1"
  expect groups(cells, [:cut_at("5")]) == "2cm=1, Under 5=1, 5 or more=1, 7cm=1, {rest}"
  expect groups(cells, [:cut_at("10")]) == "2cm=1, 7cm=1, Under 10=2, {rest}"
  expect groups(cells, [:cut_at("0")]) == "0 or more=2, 2cm=1, 7cm=1, {rest}"
}

test "cuts that aren't up to fifteen rising numbers are refused" {
  for typed in ["150 145", "150 150", "150 150.0", "1 3 2"] {
    expect after(pets, [:cut_at(typed)]) fails Refusal.not_rising
  }

  expect after(pets, [:cut_at("ten")]) fails Refusal.not_a_number("ten")
  expect after(pets, [:cut_at("150, 160")]) fails Refusal.not_a_number("150,")
  expect after(pets, [:cut_at("0.1234567")]) fails Refusal.too_exact("0.1234567")
  expect after(pets, [:cut_at(numbers(1, 16).join(" "))]) fails Refusal.too_many_cuts
  expect after(numbers(0, 20), [:cut_at(numbers(1, 15).join(" "))]).answers.size == 16
}

type Halves = Int where -8 <= it <= 8

fn in_halves(halves: Int) -> Text { (F64(halves) / 2.0).to_fixed(1).trim_suffix(".0") }

// The name of a number's range, worked out from the rule for Own ranges in README.md.
fn modeled_range(halves: Int, cuts: [Int], are_whole: Bool) -> Text {
  reached = cuts.count(cut => cut <= halves)
  if reached == 0 { return "Under {in_halves(cuts[0])}" }
  low = in_halves(cuts[reached - 1])
  if reached == cuts.size { return "{low} or more" }
  if not are_whole { return "{low} to under {in_halves(cuts[reached])}" }
  last = in_halves(cuts[reached] - 2)
  if last == low { low } else { "{low} to {last}" }
}

test "own ranges are named, filled and ordered as the model says" (
  written: List<Halves>,
  first_cut: Halves,
  more_cuts: (Halves, Halves, Halves)?,
  is_doubled: Bool,
) {
  scale = if is_doubled { 2 } else { 1 }
  drawn: List<Int> = if more_cuts is some((a, b, c)) { [first_cut, a, b, c] } else { [first_cut] }
  cuts = List.filled_by(17, i => i - 8).filter(it => drawn.has(it)).map(it => scale * it)
  values = written.map(it => scale * it)
  are_whole = (cuts + values).all(it => it % 2 == 0)

  var counts = Map<Text, Int>()
  for value in values.sorted() {
    counts.get_or_insert(modeled_range(value, cuts, are_whole), 0) += 1
  }

  expect groups(values.map(in_halves), [:cut_at(cuts.map(in_halves).join(" "))])
    == counts.map((name, count) => "{name}={count}").join(", ")
}

test "heights lose their unit, and can then be cut anywhere" {
  cells = numbers(140, 20).map(it => "{it} cm") + ["149CM", "1.52", "tall"]
  tidied: List<Change> = [:drop_unit("cm"), :count_as(["1.52"], "152")]
  expect groups(cells, tidied) == "140 to 144=5, 145 to 149=6, 150 to 154=6, 155 to 159=5, tall=1"
  expect groups(cells, tidied + [:cut_at("145 150 151 200")])
    == "Under 145=5, 145 to 149=6, 150=1, 151 to 199=10, tall=1"
  expect groups(cells, tidied + [:cut_at("144.5 150")])
    == "Under 144.5=5, 144.5 to under 150=6, 150 or more=11, tall=1"
}

fn counted_without(unit: Str, cell: Str) -> Text? {
  some(after([cell], [:drop_unit(unit)]).counted[0]) catch :unit_not_found(_) { none }
}

test counted_without {
  "$", "$5"            => "5"
  "$", "$ 1,000.50"    => "1,000.50"
  "$", "5\u{a0}$"      => "5"
  "$", "$5$"           => none
  " SQ M ", "12sqm"    => "12"
  "sqm", "12 Sq m"     => "12"
  "°c", "-3 °C"        => "-3"
  "Rs.", "rs.5"        => "5"
  "m2", "12 m2"        => "12"
  "m", "150 cm"        => none
  "cm", "5 6 cm"       => none
  "cm", "cm"           => none
  "cm", "about 150 cm" => none
  "0", "150"           => none
}

test "a unit is dropped from what an answer counts as now, and not from later answers" {
  cells: List<Text> = ["tall", "5 cm", "6 cm"]
  tidied = after(cells, [:count_as(["tall"], "9cm"), :count_as(["5 cm"], "tiny"), :drop_unit("cm")])
  expect tidied.counted == ["9", "tiny", "6"]
  expect Question("Any", ["6 CM", "7 cm"], tidied.regrouped).counted == ["6", "7 cm"]
  expect after(cells, [:drop_unit(" ")]) fails Refusal.no_unit
}

test "the largest groups stay, besides Other and the blanks, and a tie goes to the earlier" {
  cells: List<Text> = ["", "", "", "other", "other", "other", "1", "2", "3", "3"]
  expect groups(cells, [:keep_largest("2")]) == "1=1, 3=2, other=4, (blank)=3"
  expect groups(cells, [:move(1, 0), :keep_largest("2")]) == "2=1, 3=2, other=4, (blank)=3"
  expect after(cells, [:keep_largest(" 15 ")]) == after(cells, [])
}

test "keeping the largest is refused with ranges, or without a number from 1 to 15" {
  for typed in ["", "0", "16", "-1", "2.5", "two", "99999999999999999999"] {
    expect after(pets, [:keep_largest(typed)]) fails Refusal.not_a_count
  }

  expect after(numbers(1, 13), [:keep_largest("2")]) fails Refusal.has_ranges
  expect after(["1"], [:cut_at("5"), :keep_largest("2")]) fails Refusal.has_ranges
}

const clubs: List<Text> = ["Sports, Reading", "Esports;;Music", "Sports day", ""]

fn choices_after(changes: [Change]) -> Text { after(clubs, changes).regrouped.choices.join("|") }

test "choices are kept as they were typed, until they're removed or reset" {
  asking: List<Change> = [:ask_about(" sPORTS "), :ask_about("Music"), :ask_about("Reading")]
  expect choices_after(asking) == "sPORTS|Music|Reading"
    and groups(clubs, asking) == groups(clubs, [])
  expect choices_after(
    asking + [:move(0, 1), :keep_largest("1"), :undo("Sports day"), :cut_at("5")]
  ) == "sPORTS|Music|Reading"
  expect choices_after(asking + [:remove_choice("Music")]) == "sPORTS|Reading"
  expect choices_after(asking + [:reset]) == ""
}

test "a choice is refused if it's empty, unticked, already asked about or the seventeenth" {
  for typed in ["", "  ", "\u{a0}\u{200b}", "\u{fe0f}"] {
    expect after(clubs, [:ask_about(typed)]) fails Refusal.no_choice
  }

  for typed in ["Sport", "day", "(blank)", "Chess"] {
    expect after(clubs, [
      :count_as(["Sports day"], "Chess"),
      :ask_about(typed),
    ]) fails Refusal.not_ticked(_)
  }

  expect after(clubs, [:ask_about("Sports"), :ask_about(" SPORTS ")]) fails Refusal.already_asked(
    "Sports"
  )
  asking = numbers(1, 17).map(it => Change.ask_about(it))
  expect after(numbers(1, 20), asking[..16]).regrouped.choices.size == 16
  expect after(numbers(1, 20), asking) fails Refusal.too_many_choices
}

table Word | text: Str | meant: Str {
  dog      | "Dog"     | "dog"
  loud_dog | "DOG"     | "dog"
  cat      | "Cat"     | "cat"
  five     | "5"       | "5"
  five_cm  | "5 CM"    | "5 cm"
  six_cm   | "6 cm"    | "6 cm"
  other    | "Other"   | "other"
  nothing  | ""        | ""
}

type Few = Size where it <= 3

type Step =
  | count_as(Word, Word, name: Word)
  | drop_cm
  | keep(Few)
  | move(Few, Few)
  | undo(Word)
  | reset

// The model is what each person counts as, in lower case. `shown` is the order of the groups.
fn Step.modeled(self, people: [Word], now: [Text], shown: [Text]) -> List<Text> {
  size_of = Map.of(shown, label => (label, now.count(it => it == label)))
  List.filled_by(people.size, who => {
    (wrote, counted) = (people[who].meant, now[who])
    if wrote == "" { return "" }
    match self {
      :count_as(one, two, name) if wrote == one.meant or wrote == two.meant => name.meant
      :drop_cm => counted.trim_suffix(" cm")
      :keep(kept) => {
        ahead = shown.count(
          it => it != "other"
            and (size_of[it] > size_of[counted]
              or (size_of[it] == size_of[counted]
                and (shown.find(it) else 0) < (shown.find(counted) else 0)))
        )
        if ahead < kept { counted } else { "other" }
      }
      :undo(word) if wrote == word.meant => wrote
      :reset => wrote
      else => counted
    }
  })
}

test "after any changes, everyone is in the group for what the model counts them as" (
  people: List<Word>,
  steps: List<Step>,
) {
  cells = people.map(it => "{it.text}")
  var asked = Question("Any", cells), model = people.map(it => "{it.meant}")
  for step in steps {
    shown = asked.labels().map(label => label.lower_ascii())
    change: Change = match step {
      :count_as(one, two, name) => :count_as([one.text, two.text], name.text)
      :drop_cm => :drop_unit("cm")
      :keep(kept) => :keep_largest("{kept}")
      :move(from, to) => if max(from, to) < shown.size { :move(from, to) } else { continue }
      :undo(word) => :undo(word.text)
      :reset => :reset
    }

    next = apply(change, asked) catch _ {
      expect step is :count_as(_, _, :nothing) | :keep(0)
        or (step is :drop_cm and not model.any(it => it.ends_with(" cm")))
      continue
    }

    asked = Question("Any", cells, next)
    model = step.modeled(people, model, shown)
    for who, counted in model {
      expect asked.answer_of(who).label().lower_ascii()
        == if counted == "" { "(blank)" } else { counted }
    }

    expect asked.answers.size == Set.of(model).size and asked.cells == cells
    expect (asked.answers.last() == :blank) == model.has("")
    if step is :reset { expect asked == Question("Any", cells) }
  }
}
