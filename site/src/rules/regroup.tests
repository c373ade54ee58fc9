fn after(cells: [Text], changes: [Change]) -> Question {
  var asked = Question("Any", cells)
  for change in changes { asked = Question("Any", cells, apply(change, asked)) }
  asked
}

fn tally(asked: Question) -> Text {
  counts = asked.counts()
  List.filled_by(counts.size, i => "{asked.answers[i].label()}={counts[i]}").join(", ")
}

fn groups(cells: [Text], changes: [Change]) -> Text { tally(after(cells, changes)) }

const pets: List<Text> = ["Dog", "dog", "Dog", "Cat", "Fish", ""]

test "Count as covers everyone who wrote alike and never chains, and can be undone or reset" {
  changes: List<Change> = [:count_as(["Dog"], "Cat"), :count_as(["Cat"], "Fish")]
  expect groups(pets, changes) == "Cat=3, Fish=2, (blank)=1"
  expect groups(pets, changes + [:undo("Dog")]) == "Dog=3, Fish=2, (blank)=1"
  expect groups(pets, changes + [:reset]) == "Dog=3, Cat=1, Fish=1, (blank)=1"
}

test "a later Count as replaces an earlier one, and can change just the spelling" {
  expect groups(pets, [:count_as(["Dog"], "Cat"), :count_as(["dog"], " DOG ")])
    == "DOG=3, Cat=1, Fish=1, (blank)=1"
  expect groups(["7", "7.0", "8"], [:count_as(["7,00"], "8.0")]) == "8.0=3"
}

test "nobody can be counted as a blank, and no blank as anything else" {
  for name in ["", "   ", "\u{a0}\u{200b}"] {
    expect after(pets, [:count_as(["Fish"], name)]) fails Refusal.no_name
  }

  for name in ["(blank)", "(Blank)", " (BLANK)\u{200b} "] {
    expect after(pets, [:count_as(["Fish"], name)]) fails Refusal.named_blank
  }

  expect after(pets, [:count_as([], "Fish")]) fails Refusal.nothing_chosen
  expect groups(["", "(blank)"], [:count_as(["", "(blank)"], "Fish")]) == "Fish=1, (blank)=1"
}
