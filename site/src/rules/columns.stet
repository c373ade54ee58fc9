// Tells a survey's questions from its names, and from what a form records about each person.
import email { Email }
import ./answer
import ./sheets { Sheets }

pub type Kind = name | personal | question

// A question as it was pasted, however many answers it has. `title` is what the page calls it, even
// if its heading is empty.
pub data Column { key position: Size, heading: Text, title: Text, cells: List<Text> }

// The questions that somebody answered.
pub fn questions_in(pasted: Sheets) -> List<Column> {
  claim every found in result {
    pasted.headings.get(found.position) == found.heading
      and pasted.title(found.position) == found.title
      and pasted.is_column(found.cells, found.position)
      and is_question_at(pasted, found.position)
  }

  claim every position in 0..pasted.headings.size {
    if is_question_at(pasted, position) { result.any(it => it.position == position) }
  }

  List
    .filled_by(pasted.headings.size, position => Column {
      position,
      heading: pasted.headings[position],
      title: pasted.title(position),
      cells: pasted.column(position),
    })
    .filter(
      it => kind_of(it.title, it.cells) == :question and it.cells.any(cell => not cell.is_empty())
    )
}

pub fn kind_of(heading: Str, cells: [Text]) -> Kind {
  by_heading = kind_by_heading(simplified(heading), answer.wording(heading).has('?'))
  if by_heading != :question { return by_heading }

  // It takes most of the cells, so that one odd answer doesn't cost a question its chart.
  recorded = cells.count(cell => is_email(cell) or is_timestamp(cell))
  if 2 * recorded > cells.count(cell => not cell.is_empty()) { :personal } else { :question }
}

table kind_by_heading(heading: Str, has_question_mark: Bool) -> Kind {
  "name" or "names" or "first name" or "full name" or "nickname" | _ => :name
  "student name"                            | _                      => :name
  "student" or "pupil" or "respondent"      | false                  => :name
  "id" or "timestamp" or "email" or "e-mail" or "email address" | _  => :personal
  "last name" or "family name" or "surname" | _                      => :personal
  _                                         | _                      => :question
}

// "What's your name?" becomes "name".
fn simplified(heading: Str) -> Text {
  var text = answer.wording(heading)
  for filler in ["what is ", "what's ", "your ", "?", ":"] { text = text.replace(filler, "") }
  text.trim()
}

fn is_email(cell: Str) -> Bool { Email.read(cell) is not none }

// A date in figures, and then a time. Either alone may be an answer.
fn is_timestamp(cell: Str) -> Bool {
  (date, some(time)) = cell.replace("T", " ").cut(' ') else return false
  time.has(':')
    and date.bytes.count(byte => byte is '/' | '-' | '.') == 2
    and date.bytes.all(byte => byte is '0'..='9' | '/' | '-' | '.' | ',')
}

// What follows is the wording of the rules, and never runs.

pub spec fn is_question_at(pasted: Sheets, position: Size) -> Bool {
  position < pasted.headings.size
    and kind_of(pasted.title(position), pasted.column(position)) == :question
    and any cell in pasted.column(position) { not cell.is_empty() }
}
