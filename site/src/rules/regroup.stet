// The changes that a student can make to a question's regrouping.
import unicode
import ./answer { Answer }
import ./question { Question }
import ./regrouping { Alias, Name, Regrouping }
import ./sheets

// `chosen` and `written` are answers as people wrote them. The rest is as the student typed it.
pub type Change = count_as(chosen: List<Text>, name: Text) | undo(written: Text) | reset

pub type Refusal = nothing_chosen | no_name | named_blank

pub table Refusal.reason(self) -> Str {
  :nothing_chosen => "Tick the answers or groups first."
  :no_name        => "Type what they should count as."
  :named_blank    => "“(blank)” is only for people who wrote nothing."
}

// The regrouping that the question has after a change.
pub fn apply(change: Change, asked: Question) -> Regrouping {
  claim if change is :reset { succeeds and result == Regrouping {} }

  match change {
    :count_as(chosen, name) => asked.regrouped.with_aliases(as_named(chosen, name))
    :undo(written) => asked.regrouped.without_aliases([written])
    :reset => Regrouping {}
  }
}

fn as_named(chosen: [Text], typed: Str) -> List<Alias> {
  if chosen.is_empty() { fail Refusal.nothing_chosen }
  counts_as = Name.of(as_a_cell(typed)) else fail Refusal.no_name
  if answer.wording(counts_as) == Answer.blank.label() { fail Refusal.named_blank }
  chosen.map(written => Alias { written, counts_as })
}

// What would be left of this text if it had been pasted.
fn as_a_cell(typed: Str) -> Text { unicode.trim(sheets.without_unseen(typed)) }
