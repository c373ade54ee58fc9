// A survey: its respondents, and the questions that the band can chart.
import ./choice
import ./columns
import ./question { Question }
import ./regrouping { Name, Regrouping }
import ./sheets { Sheets }

// More groups than this, not counting blanks, would leave no room on the field for their signs.
pub const most_answers = 16

// The column that a question comes from, and which of its choices it asks about, if it's just one.
pub data Origin { position: Size, choice: Name? = none }

// A respondent is known by their position in `names`, which is also their row in `source`. `notes`
// says what was made of odd input. `regroupings` goes by column, so that it outlasts a question's
// being left out, and `origins` has an item for each of `questions`.
pub type Survey {
  pub readonly source: Sheets,
  pub readonly regroupings: List<Regrouping>,
  pub readonly names: List<Text>,
  pub readonly questions: List<Question>,
  pub readonly origins: List<Origin>,
  pub readonly notes: List<Text>,
}
  claim @names.size > 0 and @questions.size > 0
  claim every question in @questions { question.picks.size == @names.size }
  // Each answer sheet is exactly one respondent, who has the name that's on it.
  claim @names.size == @source.rows.size
  claim every sheet, name in @names { is_name_for(name, written_names(@source)[sheet], sheet) }
  // A question has one column's heading, what each person wrote in that same column, and that
  // column's regrouping. Its groups come from nothing else.
  claim @origins.size == @questions.size
  claim every i in 0..@questions.size {
    if @origins[i].choice is none {
      is_from_column(@questions[i], @source, @origins[i].position)
        and @questions[i] == Question(
          @questions[i].title,
          @questions[i].cells,
          regrouping.at(@regroupings, @origins[i].position),
        )
    }
  }
  claim every origin in @origins { columns.is_question_at(@source, origin.position) }
  // A choice's question goes by what was written in its column, and is only there while it's asked
  // about.
  claim every i in 0..@questions.size {
    if @origins[i].choice is some(name) {
      is_from_choice(@questions[i], @source, @origins[i].position, name)
        and regrouping.at(@regroupings, @origins[i].position).choices.has(name)
    }
  }

pub fn read(text: Str, regroupings: [Regrouping] = []) -> Survey {
  claim if succeeds {
    result.source == sheets.read(text) and result.regroupings == regroupings
  }

  from_sheets(sheets.read(text), regroupings)
}

pub fn Survey.summary(self) -> Text {
  marchers = @names.size.with_noun("marcher", "marchers")
  "{marchers}, {@questions.size.with_noun("question", "questions")}"
}

// Whether the column at this position has any regrouping or choices.
pub fn Survey.is_regrouped(self, position: Size) -> Bool {
  regrouping.at(@regroupings, position) != Regrouping {}
}

// Where a respondent is in a survey that replaces this one. "Marcher 3" and "Sam (sheet 3)" only
// say where a row is, so someone with no name of their own is known by their whole sheet.
pub fn Survey.find_again(self, who: Size, next: Survey) -> Size? {
  require who < @names.size
  claim match result {
    some(found) => found < next.names.size and @is_same_person(who, next, found)
    none => every other in 0..next.names.size { not @is_same_person(who, next, other) }
  }

  claim if next.source == @source { result == who }

  (before, after) = (written_names(@source), written_names(next.source))
  name = before[who]
  if not name.is_empty()
      and before.count(it => it == name) == 1
      and after.count(it => it == name) == 1 {
    return after.find(name)
  }

  if next.source.rows.get(who) == @source.rows[who] { who } else { none }
}

pub fn from_sheets(take pasted: Sheets, regroupings: [Regrouping]) -> Survey {
  claim if succeeds {
    result.source == old pasted and result.regroupings == regroupings
  }

  // Each choice is a question, however many answers its column has.
  claim if succeeds and columns.questions_in(result.source) returns offered {
    every column in offered {
      every name in regrouping.at(regroupings, column.position).choices {
        result.origins.has(Origin { position: column.position, choice: name })
      }
    }
  }

  name_column = find_name_column(pasted)
  var questions = List<Question>(), origins = List<Origin>(), notes = List<Text>()
  for column in 0..pasted.headings.size {
    invariant every origin in origins { columns.is_question_at(pasted, origin.position) }
    invariant every asked in questions { asked.picks.size == pasted.rows.size }

    if column == name_column { continue }
    title = pasted.title(column)
    question = Question(title, pasted.column(column), regrouping.at(regroupings, column))
    match reason_to_leave_out(question) {
      some(reason) => notes.push("“{title}” is left out, since {reason}.")
      none => {
        questions.push(question)
        origins.push(Origin { position: column })
      }
    }
  }

  // The choices come last, so that asking about one doesn't renumber the pasted questions.
  has_choices = regroupings.any(it => not it.choices.is_empty())
  for column in if has_choices { columns.questions_in(pasted) } else { [] } {
    invariant every origin in origins { columns.is_question_at(pasted, origin.position) }
    invariant every asked in questions { asked.picks.size == pasted.rows.size }

    choices = regrouping.at(regroupings, column.position).choices
    questions.extend(choice.questions(column.title, column.cells, choices))
    origins.extend(choices.map(name => Origin { position: column.position, choice: name }))
  }

  if questions.is_empty() { fail sheets.Problem.no_questions(notes) }
  empty_rows = pasted.rows.count(row => row.all(cell => cell.is_empty()))
  if empty_rows > 0 {
    notes.push(
      "{empty_rows.with_noun("empty row", "empty rows")} will march as blank. Delete any that isn't a person."
    )
  }

  // Two stray quotation marks make one cell of all the lines between them, and so of those people.
  if not pasted.run_on.is_empty() {
    notes.push(
      "A cell has several lines on {pasted.run_on.join(", ")}. If they're different people, take out the quotation marks around them."
    )
  }

  names = tell_apart(written_names(pasted))
  Survey { regroupings, names, questions, origins, notes, source: pasted }
}

// An anonymous form has a Name column with nothing in it.
fn find_name_column(pasted: Sheets) -> Size? {
  for column, heading in pasted.headings {
    cells = pasted.column(column)
    if columns.kind_of(heading, cells) == :name and cells.any(cell => not cell.is_empty()) {
      return column
    }
  }

  none
}

fn written_names(pasted: Sheets) -> List<Text> {
  claim result.size == pasted.rows.size
  claim match find_name_column(pasted) {
    some(column) => pasted.is_column(result, column)
    none => every name in result { name.is_empty() }
  }

  column = find_name_column(pasted) else return List.filled(pasted.rows.size, "")
  pasted.column(column)
}

fn reason_to_leave_out(question: Question) -> Text? {
  different = question.answers.count(given => given != :blank)
  if columns.kind_of(question.title, question.cells) != :question { return "it isn't a question" }
  if question.cells.all(cell => cell.is_empty()) { return "nobody answered it" }
  if different > most_answers {
    return "it has {different} different answers, and the field has room for {most_answers}"
  }

  none
}

// A name that's missing or shared gets the number of its sheet.
fn tell_apart(names: [Text]) -> List<Text> {
  claim result.size == names.size
  claim every sheet, name in result { is_name_for(name, names[sheet], sheet) }

  List.filled_by(names.size, i => {
    if names[i].is_empty() { return "Marcher {i + 1}" }
    if names.count(name => name == names[i]) > 1 { "{names[i]} (sheet {i + 1})" } else { names[i] }
  })
}

// What follows is the wording of the rules, and never runs.

spec fn is_from_column(asked: Question, pasted: Sheets, column: Size) -> Bool {
  column < pasted.headings.size
    and pasted.title(column) == asked.title
    and pasted.is_column(asked.cells, column)
}

spec fn is_from_choice(asked: Question, pasted: Sheets, column: Size, name: Name) -> Bool {
  column < pasted.headings.size
    and choice.asks_about(asked, pasted.title(column), pasted.column(column), name)
}

spec fn is_name_for(shown: Str, written: Str, sheet: Int) -> Bool {
  if written.is_empty() { return shown == "Marcher {sheet + 1}" }
  shown == written or shown == "{written} (sheet {sheet + 1})"
}

// They have a name that's theirs alone in both surveys, or else the same sheet in the same place.
pub spec fn Survey.is_same_person(self, who: Size, next: Survey, other: Size) -> Bool {
  require who < @names.size and other < next.names.size

  (before, after) = (written_names(@source), written_names(next.source))
  if before[who] != "" and before.count_of(before[who]) == 1 and after.count_of(before[who]) == 1 {
    after[other] == before[who]
  } else {
    other == who and next.source.rows[other] == @source.rows[who]
  }
}
