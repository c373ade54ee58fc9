// Tells a survey's questions from its names, and from what a form records about each person,
// and finds them again after an edit.
import email { Email }
import ./answer
import ./sheets { Sheets }
import ./survey

pub type Kind = name | personal | question

// A question as it was pasted, however many answers it has.
pub data Column { key position: Size, title: Text, cells: List<Text> }

// The questions that somebody answered.
pub fn questions_in(pasted: Sheets) -> List<Column> {
  claim every found in result {
    pasted.headings.get(found.position) == found.title
      and pasted.is_column(found.cells, found.position)
      and is_question_at(pasted, found.position)
  }

  claim every position in 0..pasted.headings.size {
    if is_question_at(pasted, position) { result.any(it => it.position == position) }
  }

  List
    .filled_by(pasted.headings.size, position => Column {
      position,
      title: pasted.headings[position],
      cells: pasted.column(position),
    })
    .filter(
      it => kind_of(it.title, it.cells) == :question and it.cells.any(cell => not cell.is_empty())
    )
}

// The position that the question at `position` has after an edit, if it's still there.
pub fn follow(position: Size, before: [Column], after: [Column]) -> Size? {
  // A question is never taken for one that has neither its title nor its answers.
  claim if result is some(found) {
    any one in before {
      one.position == position and any other in after {
        other.position == found and (other.title == one.title or other.cells == one.cells)
      }
    }
  }

  // With no edit, it stays where it is.
  claim if after == before and before.any(it => it.position == position) { result == position }

  nth = try before.find_where(it => it.position == position)
  after[try find_nth(nth, before, after)].position
}

fn find_nth(nth: Size, before: [Column], after: [Column]) -> Size? {
  claim if result is some(found) {
    found < after.size
      and (after[found].title == before[nth].title or after[found].cells == before[nth].cells)
  }

  claim if after == before { result == nth }

  sought = before[nth]
  if after.get(nth) is some(same) and same.title == sought.title and same.cells == sought.cells {
    return nth
  }

  (had, has) = (before.map(it => it.title), after.map(it => it.title))
  if had.count(it => it == sought.title) == 1 and has.count(it => it == sought.title) == 1 {
    return has.find(sought.title)
  }

  // One that's been reworded, or shares its title, is known by what everyone wrote.
  by_cells = after.find_where(
    it => it.cells == sought.cells and (it.title == sought.title or not had.has(it.title))
  )
  if by_cells is not none { return by_cells }
  if among_namesakes(nth, before, after) is some(found) { return found }
  if had == has { nth } else { none }
}

// One of several questions that share a title, with the different things that people wrote.
data Namesake { nth: Size, written: Set<Text>, has_too_many: Bool }

// Tells apart questions that share a title, if any of them has too many answers as it was pasted.
// Those that are equally likely keep their order, unless one has come or gone.
fn among_namesakes(nth: Size, before: [Column], after: [Column]) -> Size? {
  claim if result is some(found) {
    found < after.size and after[found].title == before[nth].title
  }

  (had, has) = (namesakes(before[nth].title, before), namesakes(before[nth].title, after))
  if not (had.any(it => it.has_too_many) or has.any(it => it.has_too_many)) { return none }
  sought = try had.first_where(it => it.nth == nth)
  best = try has.map(it => likeness(sought, it)).max()
  if best == 0 { return none }

  likeliest = has.filter(it => likeness(sought, it) == best)
  rivals = had.filter(it => likeness(it, likeliest[0]) >= best)
  if rivals.size != likeliest.size { return none }
  likeliest[try rivals.find_where(it => it.nth == nth)].nth
}

fn namesakes(title: Str, among: [Column]) -> List<Namesake> {
  List.filled_by(among.size, nth => nth).filter(nth => among[nth].title == title).map(nth => {
    written = Set.of(among[nth].cells.filter(cell => not cell.is_empty()))
    Namesake {
      nth,
      written,
      has_too_many: Set.of(answer.read_all(written.keys())).size > survey.most_answers,
    }
  })
}

// Having most of their answers in common counts for more than both having too many, or neither.
fn likeness(one: Namesake, other: Namesake) -> Int {
  shared = one.written.count(text => other.written.has(text))
  by_answers = if 2 * shared > min(one.written.size, other.written.size) { 2 } else { 0 }
  by_answers + (if one.has_too_many == other.has_too_many { 1 } else { 0 })
}

pub fn kind_of(heading: Str, cells: [Text]) -> Kind {
  by_heading = kind_by_heading(simplified(heading), answer.wording(heading).has('?'))
  if by_heading != :question { return by_heading }

  // It takes most of the cells, so that one odd answer doesn't cost a question its chart.
  recorded = cells.count(cell => is_email(cell) or is_timestamp(cell))
  if 2 * recorded > cells.count(cell => not cell.is_empty()) { :personal } else { :question }
}

table kind_by_heading(heading: Str, has_question_mark: Bool) -> Kind {
  "name" or "names" or "first name" or "full name" or "nickname" | _ => :name
  "student name"                            | _                      => :name
  "student" or "pupil" or "respondent"      | false                  => :name
  "id" or "timestamp" or "email" or "e-mail" or "email address" | _  => :personal
  "last name" or "family name" or "surname" | _                      => :personal
  _                                         | _                      => :question
}

// "What's your name?" becomes "name".
fn simplified(heading: Str) -> Text {
  var text = answer.wording(heading)
  for filler in ["what is ", "what's ", "your ", "?", ":"] { text = text.replace(filler, "") }
  text.trim()
}

fn is_email(cell: Str) -> Bool { Email.read(cell) is not none }

// A date in figures, and then a time. Either alone may be an answer.
fn is_timestamp(cell: Str) -> Bool {
  (date, some(time)) = cell.replace("T", " ").cut(' ') else return false
  time.has(':')
    and date.bytes.count(byte => byte is '/' | '-' | '.') == 2
    and date.bytes.all(byte => byte is '0'..='9' | '/' | '-' | '.' | ',')
}

// What follows is the wording of the rules, and never runs.

pub spec fn is_question_at(pasted: Sheets, position: Size) -> Bool {
  position < pasted.headings.size
    and kind_of(pasted.headings[position], pasted.column(position)) == :question
    and any cell in pasted.column(position) { not cell.is_empty() }
}
