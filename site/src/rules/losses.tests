// What the student would lose by going from one survey to another, with these charts.
fn lost(
  on_field: Survey,
  charts: [Chart],
  next: Survey,
  drafted: Draft = Draft(),
  is_example: Bool = false,
) -> Losses {
  offered = columns.questions_in(next.source)
  find(Pairing(on_field, offered), charts, drafted, next, is_example)
}

fn asking_about_club_1(clubs: [Text]) -> Survey {
  survey.read("Clubs\n{clubs.join("\n")}", [Regrouping { choices: ["Club 1"] }])
}

test "a question that stops fitting is named for its own charts, and not for a choice's" {
  few = asking_about_club_1(["Club 1"])
  many = asking_about_club_1(List.filled_by(17, i => "Club {i + 2}"))
  expect lost(few, [:bars(0), :ring(1)], many) == Losses { overfull: ["Clubs"] }
  expect lost(few, [:ring(1)], many) == Losses {}
  expect lost(many, [:ring(0)], many) == Losses {}
  expect lost(few, [:bars(0)], many, is_example: true) == Losses {}
}

test "a question with work both on the field and in the draft is named once" {
  (on_field, next) = (survey.read("Pet,Hand,Age\nDog,Left,11"), survey.read("Lunch\nSoup"))
  offered = columns.questions_in(on_field.source)
  var drafted = Draft()
  for position in 0..2 {
    drafted.regroup(Pairing(on_field, offered), position, Regrouping { cuts: [1] })
  }

  charts: List<Chart> = [:crossed(1, 2)]
  expect lost(on_field, charts, next, drafted).gone == ["Hand", "Age", "Pet"]
  expect lost(on_field, charts, next, drafted, is_example: true).gone == ["Pet", "Hand"]
}
