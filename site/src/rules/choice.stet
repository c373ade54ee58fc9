// One choice of a tick-all question, asked about as a question of its own.
import ./answer { wording }
import ./question { Question }
import ./regrouping { Name }

// A question for each of `choices`. `cells` is what people wrote under `heading`.
pub fn questions(heading: Str, cells: [Text], choices: [Name]) -> List<Question> {
  if choices.is_empty() { return [] }
  worded = cells.map(cell => wording(cell))
  choices.map(choice => {
    sought = wording(choice)
    sides = List.filled_by(cells.size, who => {
      if cells[who].is_empty() { none } else { some(stands_whole(sought, worded[who])) }
    })

    Question.either("{heading}: {choice}", choice, sides)
  })
}

pub fn is_ticked(choice: Str, cells: [Text]) -> Bool {
  sought = wording(choice)
  cells.any(cell => not cell.is_empty() and stands_whole(sought, wording(cell)))
}

// Everyone who ticked one of these ticked the other.
pub fn are_same(one: Str, other: Str) -> Bool { wording(one) == wording(other) }

// The answer isn't split into its choices, since one of them may have a comma in it.
fn stands_whole(choice: [u8], written: [u8]) -> Bool {
  for from in 0..=written.size - choice.size {
    to = from + choice.size
    if written[from..to] == choice
        and is_break(written[..from].last_where(byte => byte != ' '))
        and is_break(written[to..].first_where(byte => byte != ' ')) {
      return true
    }
  }

  false
}

// It's none at an answer's end.
fn is_break(beside: u8?) -> Bool { beside is none | some(',') | some(';') }
