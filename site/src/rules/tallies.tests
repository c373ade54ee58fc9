// How the rules' tests regroup a question, and read its groups.
import ./question { Question }
import ./regroup { Change, apply }

// Such as "Dog=2, Cat=1, (blank)=1".
pub fn tally(asked: Question) -> Text {
  counts = asked.counts()
  List.filled_by(counts.size, i => "{asked.answers[i].label()}={counts[i]}").join(", ")
}

pub fn after(cells: [Text], changes: [Change]) -> Question {
  var asked = Question("Any", cells)
  for change in changes { asked = Question("Any", cells, apply(change, asked)) }
  asked
}

pub fn groups(cells: [Text], changes: [Change] = []) -> Text { tally(after(cells, changes)) }
