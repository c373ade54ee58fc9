// One choice of a tick-all question, asked about as a question of its own.
import ./answer { wording }
import ./question { Question }
import ./regrouping { Name }

// A question for each of `choices`. `cells` is what people wrote under `heading`.
pub fn questions(heading: Str, cells: [Text], choices: [Name]) -> List<Question> {
  claim result.size == choices.size
  claim every i in 0..choices.size { asks_about(result[i], heading, cells, choices[i]) }

  if choices.is_empty() { return [] }
  worded = cells.map(cell => wording(cell))
  choices.map(choice => {
    sought = wording(choice)
    ticked = worded.map(written => stands_whole(sought, written))
    Question.about(choice, "{heading}: {choice}", cells, ticked)
  })
}

pub fn is_ticked(choice: Str, cells: [Text]) -> Bool {
  claim result == any cell in cells { has_choice(cell, choice) }

  sought = wording(choice)
  cells.any(cell => not cell.is_empty() and stands_whole(sought, wording(cell)))
}

// Everyone who ticked one of these ticked the other.
pub fn are_same(one: Str, other: Str) -> Bool { wording(one) == wording(other) }

// The answer isn't split into its choices, since one of them may have a comma in it.
fn stands_whole(choice: [u8], written: [u8]) -> Bool {
  claim result == is_whole_in(choice, written)

  for from in 0..=written.size - choice.size {
    to = from + choice.size
    if written[from..to] == choice
        and is_break(written[..from].last_where(byte => byte != ' '))
        and is_break(written[to..].first_where(byte => byte != ' ')) {
      return true
    }
  }

  false
}

// It's none at an answer's end.
fn is_break(beside: u8?) -> Bool { beside is none | some(',') | some(';') }

// What follows is the wording of the rules, and never runs.

// Those who ticked the choice are in its group, those who wrote nothing are blanks, and the rest
// are in the group for not ticking it.
pub spec fn asks_about(asked: Question, heading: Str, cells: [Text], choice: Text) -> Bool {
  asked.title == "{heading}: {choice}"
    and asked.choice == choice
    and asked.cells == cells
    and asked.picks.size == cells.size
    and every who in 0..cells.size {
      match asked.answers[asked.picks[who]] {
        :given(label) => not cells[who].is_empty()
          and label == if has_choice(cells[who], choice) { choice } else { "Not {choice}" }
        :blank => cells[who].is_empty()
      }
    }
}

pub spec fn has_choice(cell: Str, choice: Str) -> Bool {
  not cell.is_empty() and is_whole_in(wording(choice), wording(cell))
}

// Only spaces part it from a comma, a semicolon or the answer's end, on each side.
spec fn is_whole_in(choice: [u8], written: [u8]) -> Bool {
  any from in 0..=written.size - choice.size {
    written[from..from + choice.size] == choice
      and opens_at(written, from)
      and closes_at(written, from + choice.size)
  }
}

spec fn opens_at(written: [u8], from: Int) -> Bool {
  require 0 <= from <= written.size

  any start in 0..=from {
    (start == 0 or written[start - 1] is ',' | ';') and every i in start..from { written[i] == ' ' }
  }
}

spec fn closes_at(written: [u8], to: Int) -> Bool {
  require 0 <= to <= written.size

  any end in to..=written.size {
    (end == written.size or written[end] is ',' | ';') and every i in to..end { written[i] == ' ' }
  }
}
