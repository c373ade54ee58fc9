// The colors of the uniforms.
import ../rules/answer { Answer }
import ../rules/grouping { Label }
import ../rules/survey

pub type Color = band | blank | nth(Size)

const for_answers: List<Literal> = [
  "#ff6b5e", "#ffcf40", "#55bfff", "#c495ff", "#5eead4", "#ff9d42", "#ff8fcb", "#c3e84f",
  "#8295ff", "#f5e9cf", "#d19a6c", "#ee66ee", "#b9e6ff", "#66d96e", "#ffc4b8", "#bdb04a",
]

pub fn Color.css(self) -> Literal {
  match self {
    :band => "#e5384f"
    :blank => "#a6adb8"
    :nth(position) => for_answers[position]
  }
}

// A color for each group. In a crossed table, it's the color of the row.
pub fn for_groups(labels: [Label]) -> List<Color> {
  var rows = Map<Answer, Size>(), found = List<Color>()
  for label in labels {
    match label {
      :everyone => found.push(:band)
      :one(row) | :both(row, _) => {
        next = rows.size
        found.push(for_answer(row, rows.get_or_insert(row, next)))
      }
    }
  }

  found
}

pub fn for_answer(given: Answer, position: Size) -> Color {
  if given is :blank { :blank } else { :nth(position) }
}

test "a table's cells take the color of their row" {
  (yes, no) = (Answer.given("Yes"), Answer.given("No"))
  labels: List<Label> = [:both(yes, yes), :both(yes, :blank), :both(no, yes), :both(:blank, yes)]
  expect for_groups(labels) == [:nth(0), :nth(0), :nth(1), :blank]
}

expect Set.of(for_answers.map(color => "{color}")).size == survey.most_answers
