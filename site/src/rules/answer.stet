// Turns what people wrote under one question into the answers that they're grouped by.
import unicode
import ./numbers { Number, number_in }
import ./ranges

// A blank is a case of its own, so nothing that someone writes can be mistaken for one.
pub type Answer = given(label: Text) | blank

pub fn Answer.label(self) -> Text {
  match self {
    :given(label) => label
    :blank => "(blank)"
  }
}

// The catch-all group, whether people wrote that or were counted as it.
pub const other_label = "Other"

pub fn is_other(label: Str) -> Bool { wording(label) == wording(other_label) }

// The answer for each of a column's cells, which have been trimmed.
pub fn read_all(cells: [Text], cuts: [Int] = []) -> List<Answer> {
  claim result.size == cells.size
  claim every i in 0..cells.size { (result[i] is :blank) == cells[i].is_empty() }

  // Everyone's answer says what they wrote, or else names a range that holds their number.
  claim every i in 0..cells.size {
    if result[i] is :given(label) { stands_for(label, cells[i], ranges.are_needed(cells, cuts)) }
  }

  // People who wrote alike are never split up, and only a range joins people who didn't.
  claim every i in 0..cells.size {
    every j in 0..cells.size {
      if result[i] is :given(one) and result[j] is :given(other) {
        if are_alike(cells[i], cells[j]) {
          one == other
        } else {
          one != other or ranges.are_needed(cells, cuts)
        }
      }
    }
  }

  labels = with_one_spelling(ranges.gather(cells, cuts))
  List.filled_by(cells.size, i => if cells[i].is_empty() {
    Answer.blank
  } else {
    Answer.given(labels[i])
  })
}

// "Dog" and "dog" are one answer, which is spelled as most people spelled it.
pub fn with_one_spelling(cells: [Text]) -> List<Text> {
  claim result.size == cells.size
  claim every i in 0..cells.size { are_alike(result[i], cells[i]) }
  claim every i in 0..cells.size {
    every j in 0..cells.size { (result[i] == result[j]) == are_alike(cells[i], cells[j]) }
  }

  var uses = Map<Text, Int>(), usual = Map<Meaning, Text>()
  for cell in cells { uses.get_or_insert(cell, 0) += 1 }
  for spelling, count in uses {
    invariant every meant, spelled in usual {
      meaning(spelled) returns _ and meaning(spelled) == meant
    }

    edit best = usual.get_or_insert(meaning(spelling), spelling)
    if count > uses[best] { best = spelling }
  }

  cells.map(cell => usual[meaning(cell)])
}

// Two cells have the same meaning just when they're alike.
pub type Meaning = number(Number) | words(Text)

pub fn meaning(cell: Str) -> Meaning {
  if number_in(cell) is some(number) { return :number(number) }
  :words(wording(cell))
}

// What's left of a cell when its case, spacing and style of apostrophes and emoji are ignored.
pub fn wording(cell: Str) -> Text {
  plain = cell.replace("’", "'").replace("‘", "'").replace("\u{fe0e}", "").replace("\u{fe0f}", "")
  unicode.name_key(unicode.words(plain).join(" "))
}

// What follows is the wording of the rules, and never runs.

pub proof fn same_meaning_is_alike(one: Str, other: Str) {
  claim (meaning(one) == meaning(other)) == are_alike(one, other)
}

// They're the same number, or have the same wording.
pub spec fn are_alike(one: Str, other: Str) -> Bool {
  number_in(one) == number_in(other)
    and (number_in(one) is not none or wording(one) == wording(other))
}

pub spec fn stands_for(label: Str, cell: Str, has_ranges: Bool) -> Bool {
  if has_ranges and number_in(cell) is not none {
    any range: ranges.Range { range.holds_cell(cell) and are_alike(label, range.name()) }
  } else {
    are_alike(label, cell)
  }
}
