import ./tallies { tally }

fn about(choice: Name, cells: [Text]) -> Question { questions("Clubs", cells, [choice])[0] }

fn is_in(choice: Str, cell: Text) -> Bool { is_ticked(choice, [cell]) }

test is_in {
  "Sports", "Music,  SPORTS , Reading"        => true
  "Sports", "Chess;sports"                    => true
  "Sports", "Esports, Sports day, Sports"     => true
  "Sports", "Esports, Music"                  => false
  "Sports", "Sports day"                      => false
  "Sports", "Water sports"                    => false
  "Sport", "Sports"                           => false
  "Sports  day", "Art, sports\u{a0}\nDAY"     => true
  "Sportsday", "Sports day"                   => false
  "Rock 'n' roll", "Jazz; ROCK ’N’ ROLL"      => true
  "Échecs", "Judo, e\u{301}checs"             => true
  "Fish, chips", "Salad, fish,   chips; Peas" => true
  "Fish, chips", "chips, Fish"                => false
  "Fish, chips", "Fish; chips"                => false
  "Fish, chips", "Fish,chips"                 => false
  "a, a, b", "a, a, a, b"                     => true
  "7", "7,5"                                  => true
  "7", "7.0"                                  => false
  "(blank)", ""                               => false
}

test "a choice may have commas in it, and a group that nobody is in is left out" {
  snacks: List<Text> = [
    "Fish, chips, Salad", "Salad, Fish, chips", "Fish", "chips, Fish", "Fish; Salad",
  ]
  expect tally(about("Fish, chips", snacks)) == "Fish, chips=2, Not Fish, chips=3"
  expect tally(about("Fish", snacks)) == "Fish=5" and tally(about("Peas", snacks)) == "Not Peas=5"
}

test "the choice comes first as it was typed, whatever it is, and the blanks stand apart" {
  choice: Name = each("oTHER", "No", "7", "(blank)", "Not 7")
  expect tally(about(choice, ["", "x", "y", "x, {choice.upper_ascii()}; {choice}"]))
    == "{choice}=1, Not {choice}=2, (blank)=1"
}

table Club | text: Str {
  art      | "Art"
  loud_art | "ART"
  art_club | "Art  club"
  smart    | "Smart"
  band     | "Band"
}

table Joint | text: Str {
  comma     | ", "
  tight     | ","
  semicolon | " ;  "
}

test "a choice's count is how many people ticked it, whatever else they ticked" (
  people: List<List<(Joint, Club)>>,
  sought: Club,
) {
  cells = people.map(
    ticks => List
      .filled_by(ticks.size, i => {
        "{if i == 0 { "" } else { ticks[i].0.text }}{ticks[i].1.text}"
      })
      .join("")
  )
  choice = Name.of(sought.text) else panic("no club's name is empty")
  asked = about(choice, cells)
  for who, ticks in people {
    did_tick = ticks.any(tick => tick.1.text.lower_ascii() == choice.lower_ascii())
    expect asked.answer_of(who).label()
      == if ticks.is_empty() { "(blank)" } else if did_tick { choice } else { "Not {choice}" }
  }

  expect asked.title == "Clubs: {choice}" and asked.cells == cells and not asked.counts().has(0)
}
