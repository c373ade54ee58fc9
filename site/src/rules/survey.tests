pub fn titles(text: Str) -> List<Text> { read(text).questions.map(question => question.title) }

test "answers that read the same share a sign, and a cell that looks empty is a blank" {
  asked = read("Reply\nDon't know\nDon’t know\n❤\n❤\u{fe0f}\n\u{200b}").questions[0]
  expect asked.answers == [:given("Don't know"), :given("❤"), :blank]
  expect asked.counts() == [2, 2, 1]
}

test "people with the same name, or none, are told apart" {
  expect read("Pet,What’s your name?\nDog,Sam\nDog,\nDog,Sam\nCat,Jo").names
    == ["Sam (sheet 1)", "Marcher 2", "Sam (sheet 3)", "Jo"]
  expect titles("Name a color,Pet's name\nRed,Rex") == ["Name a color", "Pet's name"]
}

fn second_person_in(before: Str, after: Str) -> Size? {
  read("Name,Pet\n{before}").find_again(1, read("Name,Pet\n{after}"))
}

test "someone is found again by a name of their own, or else by an unchanged sheet" {
  expect second_person_in("Al,Dog\nSam,Cat", "Sam,Fish\nAl,Dog") == 0
  expect second_person_in("Al,Dog\nSam,Cat", "Sam,Dog\nSam,Cat") == 1
  expect second_person_in(",Dog\n,Cat", ",Fish\n,Cat\n,Dog") == 1
}

test "nobody is taken for someone who has their old number, or shares their name" {
  expect second_person_in(",Dog\n,Cat\n,Fish", ",Cat\n,Fish") is none
  expect second_person_in("Al,Dog\nSam,Cat\nSam,Fish", "Sam,Cat\nSam,Fish") is none
  expect second_person_in("Sam,Dog\nSam,Cat", "Sam,Dog") is none
  expect second_person_in("Marcher 2,Dog\n,Cat", "Marcher 2,Dog") is none
}

test "columns that can't be charted are left out, with the reason" {
  rows = List.filled_by(17, i => "a@example.com,idea {i},,team {i % 16}")
  survey = read("Email Address,Ideas,,Team\n{rows.join("\n")}")
  expect survey.questions.map(question => question.title) == ["Team"]
  expect survey.notes == [
    "“Email Address” is left out, since it isn't a question.",
    "“Ideas” is left out, since it has 17 different answers, and the field has room for 16.",
    "“Column 3” is left out, since nobody answered it.",
  ]
}

test "a small class's email addresses aren't charted, though a form calls them usernames" {
  expect titles("Timestamp,Username,Pet\n9:00,al@example.com,Dog\n9:01,bo@example.com,Cat")
    == ["Pet"]
}

test "a form's own columns aren't charted, and its empty Name doesn't hide the real one" {
  survey = read(
    "ID,Start time,Completion time,Email,Name,Your name?,Pet\n1,1/8/27 9:00:05,1/8/27 9:02:41,anonymous,,Al,Dog"
  )
  expect survey.names == ["Al"] and survey.questions.map(it => it.title) == ["Pet"]
}

pub type Position = Int where 0 <= it <= 3

table Extra    | heading: Str       | cell: Str {
  username     | "Username"         | "al@example.com"
  school_email | "School email"     | "Al.Ng+7@pupils.example.org"
  courriel     | "Courriel"         | "al@example.com"
  zeitstempel  | "Zeitstempel"      | "08.01.2027 09:00:05"
  start        | "Start time"       | "1/8/27 9:00"
  submitted    | "Submitted"        | "2027-01-08T09:00:05Z"
  sent         | "Sent"             | "2027/01/08 9:00:05 AM GMT"
  family_name  | "Your family name" | "Ng"
  no_name      | "Name"             | ""
}

test "whatever columns a form adds, and wherever, just the questions are charted" (
  extras: List<(Extra, Position)>,
) {
  var headings: List<Text> = ["First name", "Bedtime", "Birthday", "Handle"]
  var cells: List<Text> = ["Al", "9:30 PM", "1/8/15", "@al"]
  for (extra, column) in extras {
    headings.insert(column, extra.heading)
    cells.insert(column, extra.cell)
  }

  survey = read("{headings.join(",")}\n{cells.join(",")}\n,")
  expect survey.names == ["Al", "Marcher 2"]
  expect survey.questions.map(it => it.title) == ["Bedtime", "Birthday", "Handle"]
}

table Reply | text: Str {
  unsure    | "I don't know"
  heart     | "❤"
  seven     | "7"
  family    | "👩\u{200d}👧"
  two_faces | "👩👧"
  nothing   | ""
}

// What a keyboard, or copying from a message, can do to a reply without changing how it reads.
type Quirk = capitals | wide_spaces | curly | emoji_mark | zero_width | direction_marks

fn Quirk.apply(self, text: Str) -> Text {
  match self {
    :capitals => text.upper_ascii()
    :wide_spaces => text.replace(" ", "\u{a0}\u{a0}")
    :curly => text.replace("'", "’")
    :emoji_mark => text.replace("❤", "❤\u{fe0f}")
    :zero_width => "\u{feff}{text} \u{200b}"
    :direction_marks => "\u{202a}\u{200e}{text}\u{202c}"
  }
}

test "two people are in one group just when their replies read the same" (
  one: Reply,
  other: Reply,
  quirks: List<Quirk>,
) {
  var typed: Text = other.text
  for quirk in quirks { typed = quirk.apply(typed) }
  picks = read("Reply\nDog\n{one.text}\n{other.text}\n{typed}\n").questions[0].picks
  expect picks[3] == picks[2] and (picks[3] == picks[1]) == (one == other)
}

test "a yes or no under Student? isn't a name" {
  survey = read("Student?,Name,Pet\nYes,Ada,Dog\nNo,Bo,Cat\nYes,Cy,Dog")
  expect survey.names == ["Ada", "Bo", "Cy"]
  expect survey.questions.map(it => it.title) == ["Student?", "Pet"]
  expect survey.questions[0].answers == [:given("Yes"), :given("No")]
  expect survey.questions[0].counts() == [2, 1]
}

test "a word for a person gives names unless it's asked, and a word for a name always does" {
  people: List<Text> = ["Student", "PUPIL", "respondent", "Your student"]
  for word in people + ["Name", "Student name", "Nickname", "What's your first name"] {
    for ending in ["", ":", "?", " ?", "??", "?:"] {
      heading = "{word}{ending}"
      survey = read("{heading},Name,Pet\nYes,Ada,Dog")
      is_asked = people.has(word) and ending is not "" | ":"
      expect survey.names[0] == if is_asked { "Ada" } else { "Yes" }
      expect survey.questions.any(it => it.title == heading) == is_asked
    }
  }
}
