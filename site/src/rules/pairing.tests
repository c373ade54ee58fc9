import ./draft { Draft }
import ./regrouping { Regrouping }
import ./sheets
import ./show { Show }
import ./survey { Origin }

// "Why=ab" is a column headed Why, in which one person wrote a and the next wrote b.
fn sketched(text: Str) -> List<Column> {
  words = text.words().list()
  List.filled_by(words.size, position => {
    (heading, some(letters)) = words[position].cut('=') else panic("it has no answers")
    Column { position, heading, title: heading, cells: letters.bytes.map(it => "{Char(it)}") }
  })
}

// The new position of each old column, or a dash.
fn positions_after(before: Str, after: Str) -> Text {
  pairs = pair(sketched(before), sketched(after))
  sketched(before).map(it => pairs.get(it.position).map(found => "{found}") else "-").join(" ")
}

test positions_after {
  "Why=ab Why=rs", "Why=aba Why=rst Hand=lrl" => "0 1"
  "Why=ab Why=rs", "Hand=lrl Why=rst Why=aba" => "2 1"
  "Why=ab Why=rs", "Why=rst Why=aba"          => "1 0"
  "Why=ab Why=rs", "Why=aba"                  => "0 -"
  "Why=ab", "Why=rst Why=aba"                 => "1"
  "Why=ab Why=ax", "Why=axy Why=aba"          => "1 0"
  "Why=rs Why=ab Why=cd", "Why=aba Why=cde"   => "- 0 1"
  "Why=ab Why=no Why=rs", "Why=non Why=aba"   => "1 0 -"
  "Why=ab Why=rs", "Why=rst Hand=lrl"         => "- 0"
  "Why=ab Why=rs", "Why=rxy Hand=lrl"         => "- -"
  "Why=ab Why=rs", "Why=cde Why=non"          => "0 1"
  "Why=ab Why=rs", "Why=axy Why=rxy"          => "0 1"
}

// The page also shows "Column 3" for an empty heading in the third column.
table Heading | text: Str {
  empty       | ""
  why         | "Why?"
  pet         | "Pet"
  numbered    | "Column 3"
}

table Reply | text: Str {
  yes       | "Yes"
  no        | "No"
  nothing   | ""
}

data Drawn { heading: Heading, replies: (Reply, Reply, Reply) }
type Drawing = List<Drawn> where it.size <= 6
type People = Size where 1 <= it <= 3

// One column of a spreadsheet.
data Pasted { heading: Text, cells: List<Text> }

fn pasted_from(drawing: [Drawn], people: Size) -> List<Pasted> {
  drawing.map(it => Pasted {
    heading: it.heading.text,
    cells: [it.replies.0, it.replies.1, it.replies.2][..people].map(reply => "{reply.text}"),
  })
}

fn Pasted.is_answered(self) -> Bool { @cells.any(cell => cell != "") }

// The names come first, so the column at `i` has position `i + 1`.
fn text_of(all: [Pasted]) -> Text {
  rows = List.filled_by(all[0].cells.size, who => all.map(it => it.cells[who]).join("\t"))
  "Name\t{all.map(it => it.heading).join("\t")}\n" + rows.map(row => "Al\t{row}").join("\n")
}

// Gives each answered column a ring and a choice of its own, and makes the edit as the form does.
// Returns where each column's work is afterward, having checked that it all went together.
fn work_after(before: [Pasted], after: [Pasted]) -> List<Size?> {
  marks = List.filled_by(before.size + 1, position => Regrouping { choices: ["Mark {position}"] })
  asked = survey.read(text_of(before), marks)
  offered = columns.questions_in(sheets.read(text_of(after)))
  next = survey.read(text_of(after), Draft().regroupings(Pairing(asked, offered)))

  List.filled_by(before.size, i => {
    question = try asked.origins.find(Origin { position: i + 1 })
    mark = marks[i + 1]
    choice = try asked.origins.find(Origin { position: i + 1, choice: mark.choices[0] })
    kept = Show(asked, [:crossed(question, choice)])
      .with_survey(next)
      .charts()
      .first()
      .map(it => it.questions().map(place => next.origins[place]))

    now = next.regroupings.find(mark) else {
      expect find_questions(asked, next)[question] is none
      return none
    }

    expect next.regroupings.count(it => it == mark) == 1
    expect kept
      == some([Origin { position: now }, Origin { position: now, choice: mark.choices[0] }])
    some(now - 1)
  })
}

// The four steps, as README.md gives them under "Editing the survey".
fn modeled(before: [Pasted], after: [Pasted]) -> List<Size?> {
  var olds = List.filled_by(before.size, i => i).filter(i => before[i].is_answered())
  var news = List.filled_by(after.size, i => i).filter(i => after[i].is_answered())
  var pairs: List<Size?> = List.filled(before.size, none)
  for step in 1..=4 {
    for i in copy olds {
      (heading, cells) = (before[i].heading, before[i].cells)
      is_alone = heading != ""
        and before.count(it => it.is_answered() and it.heading == heading) == 1
        and after.count(it => it.is_answered() and it.heading == heading) == 1
      are_as_many = olds.count(it => before[it].heading == heading)
        == news.count(it => after[it].heading == heading)
      found = news.first_where(j => {
        has_heading = after[j].heading == heading
        has_answers = after[j].cells.size >= cells.size and after[j].cells[..cells.size] == cells
        match step {
          1 => has_heading and has_answers
          2 => has_heading and is_alone
          3 => has_answers
          else => has_heading and are_as_many
        }
      }) else continue

      pairs[i] = found
      olds.retain(it => it != i)
      news.retain(it => it != found)
    }
  }

  pairs
}

test "charts, regrouping and choices all go where the four steps pair their question" (
  earlier: Drawing,
  later: Drawing,
  people: (People, People),
) {
  (before, after) = (pasted_from(earlier, people.0), pasted_from(later, people.1))
  if not (before.any(it => it.is_answered()) and after.any(it => it.is_answered())) { return }
  expect work_after(before, after) == modeled(before, after)
}

test "an untouched question keeps its own work, whatever happens to the others and to late rows" (
  untouched: Drawn,
  earlier: (Drawing, Drawing),
  later: (Drawing, Drawing),
  late: List<Reply>,
) {
  own = pasted_from([untouched], 3)[0]
  if not own.is_answered() { return }

  // Nothing could tell it from an exact twin.
  (left, right) = (others_than(own, earlier.0), others_than(own, earlier.1))
  (new_left, new_right) = (others_than(own, later.0), others_than(own, later.1))
  var after = new_left + [own] + new_right
  for edit column in after { column.cells.extend(late.map(it => "{it.text}")) }
  expect work_after(left + [own] + right, after)[left.size] == new_left.size
}

fn others_than(own: Pasted, drawing: [Drawn]) -> List<Pasted> {
  pasted_from(drawing, 3).filter(it => it != own)
}

// Each is a column from a drawing, and whether it has too many answers.
type Picks = List<(u8, Bool)> where 1 <= it.size <= 3

// After the first three people, a crowded column has a different answer from each.
fn picked(drawing: [Drawn], picks: Picks, people: Size) -> List<Pasted> {
  picks.map(((pick, is_crowded)) => {
    start = pasted_from(drawing, 3)[pick % drawing.size]
    rest = List.filled_by(people - 3, who => if is_crowded { "Reason {who}" } else { "Yes" })
    Pasted { ..start, cells: start.cells + rest }
  })
}

test "a question with too many answers is paired like any other, but its charts aren't found" (
  drawing: Drawing,
  earlier: Picks,
  later: Picks,
) {
  if drawing.is_empty() or earlier.all(it => it.1) or later.all(it => it.1) { return }
  (before, after) = (picked(drawing, earlier, 20), picked(drawing, later, 21))
  (on_field, next) = (survey.read(text_of(before)), survey.read(text_of(after)))
  expected = modeled(before, after)
  for question, place in find_questions(on_field, next) {
    paired = expected[on_field.origins[question].position - 1]
    expect place.map(found => next.origins[found].position - 1)
      == if paired is some(i) and not later[i].1 { some(i) } else { none }
  }
}
