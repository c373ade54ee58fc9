// How the rules' tests read a question's groups.
import ./question { Question }

// Such as "Dog=2, Cat=1, (blank)=1".
pub fn tally(asked: Question) -> Text {
  counts = asked.counts()
  List.filled_by(counts.size, i => "{asked.answers[i].label()}={counts[i]}").join(", ")
}
