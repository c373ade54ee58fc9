// Tells a survey's questions from its names, and from what a form records about each person.
import email { Email }
import ./answer

pub type Kind = name | personal | question

pub fn kind_of(heading: Str, cells: [Text]) -> Kind {
  by_heading = kind_by_heading(simplified(heading), answer.wording(heading).has('?'))
  if by_heading != :question { return by_heading }

  // It takes most of the cells, so that one odd answer doesn't cost a question its chart.
  recorded = cells.count(cell => is_email(cell) or is_timestamp(cell))
  if 2 * recorded > cells.count(cell => not cell.is_empty()) { :personal } else { :question }
}

table kind_by_heading(heading: Str, has_question_mark: Bool) -> Kind {
  "name" or "names" or "first name" or "full name" or "nickname" | _ => :name
  "student name"                            | _                      => :name
  "student" or "pupil" or "respondent"      | false                  => :name
  "id" or "timestamp" or "email" or "e-mail" or "email address" | _  => :personal
  "last name" or "family name" or "surname" | _                      => :personal
  _                                         | _                      => :question
}

// "What's your name?" becomes "name".
fn simplified(heading: Str) -> Text {
  var text = answer.wording(heading)
  for filler in ["what is ", "what's ", "your ", "?", ":"] { text = text.replace(filler, "") }
  text.trim()
}

fn is_email(cell: Str) -> Bool { Email.read(cell) is not none }

// A date in figures, and then a time. Either alone may be an answer.
fn is_timestamp(cell: Str) -> Bool {
  (date, some(time)) = cell.replace("T", " ").cut(' ') else return false
  time.has(':')
    and date.bytes.count(byte => byte is '/' | '-' | '.') == 2
    and date.bytes.all(byte => byte is '0'..='9' | '/' | '-' | '.' | ',')
}
