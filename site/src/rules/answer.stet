// Turns what people wrote under one question into the answers that they're grouped by.
import unicode
import ./ranges

// A blank is a case of its own, so nothing that someone writes can be mistaken for one.
pub type Answer = given(label: Text) | blank

pub fn Answer.label(self) -> Text {
  match self {
    :given(label) => label
    :blank => "(blank)"
  }
}

// The answer for each of a column's cells, which have been trimmed.
pub fn read_all(cells: [Text]) -> List<Answer> {
  claim result.size == cells.size
  claim every i in 0..cells.size { (result[i] is :blank) == cells[i].is_empty() }

  labels = with_one_spelling(ranges.gather(cells))
  List.filled_by(cells.size, i => if cells[i].is_empty() {
    Answer.blank
  } else {
    Answer.given(labels[i])
  })
}

// "Dog" and "dog" are one answer, which is spelled as most people spelled it.
fn with_one_spelling(cells: [Text]) -> List<Text> {
  var uses = Map<Text, Int>(), usual = Map<Text, Text>()
  for cell in cells { uses.get_or_insert(cell, 0) += 1 }
  for spelling, count in uses {
    edit best = usual.get_or_insert(meaning(spelling), spelling)
    if count > uses[best] { best = spelling }
  }

  cells.map(cell => usual[meaning(cell)])
}

fn meaning(cell: Str) -> Text {
  if ranges.number_in(cell) is some(number) { return "{number}" }
  unicode.name_key(unicode.words(cell).join(" "))
}
