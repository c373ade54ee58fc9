// An answer is never cut short. If it's too long for its sign, the sign has a letter instead.
import ./answer { wording }

// Beside a count, I and O would look like digits.
const alphabet = "ABCDEFGHJKLMNPQRSTUVWXYZ"

// The letter, if any, for each of a chart's signs. `too_long` has positions in `labels`.
pub fn assign(labels: [Text], too_long: [Size]) -> List<Text?> {
  claim result.size == labels.size
  claim every i in 0..labels.size { (result[i] is not none) == too_long.has(i) }

  // A letter can't be mistaken for another sign's, or for an answer such as the grade A.
  claim every i in 0..labels.size {
    if result[i] is some(letter) {
      every j in 0..labels.size {
        (i == j or result[j] != letter) and wording(labels[j]) != wording(letter)
      }
    }
  }

  taken = labels.map(label => wording(label))
  var letters = List<Text?>(), next = 0
  for i in 0..labels.size {
    invariant every a in 0..letters.size {
      if letters[a] is some(letter) {
        wording(letter) returns _
          and not taken.has(wording(letter))
          and every b in 0..a { letters[b] != letter }
      }
    }

    if not too_long.has(i) {
      letters.push(none)
      continue
    }

    while letters.has(nth(next)) or taken.has(wording(nth(next))) { next += 1 }
    letters.push(nth(next))
  }

  letters
}

// After Z come AA, BB and so on.
fn nth(position: Int) -> Text {
  "{Char(alphabet[position % alphabet.size])}".repeat(position / alphabet.size + 1)
}

expect assign(["Long", "b", "Longer"], [2, 0]) == [some("A"), none, some("C")]
expect nth(23) == "Z" and nth(25) == "BB"
