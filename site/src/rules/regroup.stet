// The changes that a student can make to a question's regrouping.
import unicode
import ./answer { Answer }
import ./choice
import ./numbers { Number, number_in }
import ./placed_order
import ./question { Question }
import ./regrouping { Alias, Name, Regrouping }
import ./splitting

// Each of these makes as many groups as the field has room for.
const most_kept = 15
const most_cuts = 15

const most_choices = 16

// `chosen` and `written` are answers as people wrote them, and other text is as the student typed
// it. A move is between positions in the question's `labels()`.
pub type Change =
  | count_as(chosen: List<Text>, name: Text)
  | drop_unit(Text)
  | keep_largest(number: Text)
  | cut_at(numbers: Text)
  | move(from: Size, to: Size)
  | undo(written: Text)
  | ask_about(Text)
  | remove_choice(Name)
  | reset

pub type Refusal =
  | nothing_chosen
  | no_name
  | named_blank
  | no_unit
  | unit_not_found(Text)
  | has_ranges
  | not_a_count
  | not_a_number(Text)
  | too_exact(Text)
  | not_rising
  | too_many_cuts
  | no_choice
  | not_ticked(Text)
  | already_asked(Text)
  | too_many_choices

pub fn Refusal.reason(self) -> Text {
  match self {
    :nothing_chosen => "Tick the answers or groups first."
    :no_name => "Type what they should count as."
    :named_blank => "“(blank)” is only for people who wrote nothing."
    :no_unit => "Type a unit, such as cm or $."
    :unit_not_found(unit) => "No answer is a number with “{unit}” before or after it."
    :has_ranges => "This question has ranges. For fewer groups, cut your own."
    :not_a_count => "Type a whole number from 1 to {most_kept}."
    :not_a_number(word) => "“{word}” isn't a number. Type numbers with spaces between them."
    :too_exact(word) => "“{word}” has more than six decimal places."
    :not_rising => "Each number has to be larger than the one before."
    :too_many_cuts => "There's room for up to {most_cuts} cuts."
    :no_choice => "Type one of the choices that people ticked."
    :not_ticked(typed) => "Nobody ticked “{typed}”. Type the whole choice."
    :already_asked(earlier) => "You've already asked about “{earlier}”."
    :too_many_choices => "You can ask about up to {most_choices} choices of one question."
  }
}

// The regrouping that the question has after a change.
pub fn apply(change: Change, asked: Question) -> Regrouping {
  claim if change is :reset { succeeds and result == Regrouping {} }
  claim if change is :cut_at(_) | :move(_, _) and succeeds {
    result.aliases == asked.regrouped.aliases
  }

  // Asking about a choice or removing one changes nothing else, and only Reset touches the others.
  claim if succeeds {
    match change {
      :ask_about(typed) => result.choices == asked.regrouped.choices + [as_a_cell(typed)]
      :remove_choice(removed) =>
        result.choices == asked.regrouped.choices.filter(it => it != removed)
      :reset => result.choices.is_empty()
      else => result.choices == asked.regrouped.choices
    }
  }

  claim if change is :ask_about(_) | :remove_choice(_) and succeeds {
    result == Regrouping { ..asked.regrouped, choices: result.choices }
  }

  match change {
    :count_as(chosen, name) => placed_order.keep_places(asked, count_as(asked, chosen, name))
    :drop_unit(unit) => with_aliases(asked, as_numbers(asked, as_a_cell(unit)))
    :keep_largest(number) => with_aliases(asked, as_other(asked, as_a_cell(number)))
    :cut_at(numbers) => Regrouping { ..asked.regrouped, cuts: read_cuts(numbers) }
    :move(from, to) => {
      var order = asked.labels()
      moved = order.remove(from)
      order.insert(to, moved)
      Regrouping { ..asked.regrouped, order }
    }
    :undo(written) => placed_order.keep_places(asked, undo(asked, written))
    :ask_about(typed) => Regrouping {
      ..asked.regrouped,
      choices: asked.regrouped.choices + [new_choice(asked, typed)],
    }
    :remove_choice(removed) => Regrouping {
      ..asked.regrouped,
      choices: asked.regrouped.choices.filter(it => it != removed),
    }
    :reset => Regrouping {}
  }
}

fn with_aliases(asked: Question, newer: [Alias]) -> Regrouping {
  placed_order.keep_places(asked, asked.regrouped.with_aliases(newer))
}

fn count_as(asked: Question, chosen: [Text], typed: Str) -> Regrouping {
  // It reaches everyone who wrote alike to a chosen answer, and nobody else.
  claim if succeeds {
    every i in 0..asked.cells.size {
      result.counted(asked.cells)[i]
        == if is_among(asked.cells[i], chosen) { as_a_cell(typed) } else { asked.counted[i] }
    }
  }

  claim fails
    == (chosen.is_empty()
      or as_a_cell(typed).is_empty()
      or answer.wording(as_a_cell(typed)) == "(blank)")

  if chosen.is_empty() { fail Refusal.nothing_chosen }
  counts_as = Name.of(as_a_cell(typed)) else fail Refusal.no_name
  if answer.wording(counts_as) == Answer.blank.label() { fail Refusal.named_blank }
  newer = chosen.map(written => Alias { written, counts_as })
  prove every i in 0..asked.cells.size {
    if not asked.cells[i].is_empty() {
      regrouping.name_in(newer, answer.meaning(asked.cells[i]))
        == if is_among(asked.cells[i], chosen) { some(counts_as) } else { none }
    }
  }

  asked.regrouped.with_aliases(newer)
}

fn undo(asked: Question, written: Text) -> Regrouping {
  claim every i in 0..asked.cells.size {
    result.counted(asked.cells)[i]
      == if is_among(asked.cells[i], [written]) { asked.cells[i] } else { asked.counted[i] }
  }

  asked.regrouped.without_aliases([written])
}

fn as_numbers(asked: Question, unit: Str) -> List<Alias> {
  if unit.is_empty() { fail Refusal.no_unit }
  found = asked.written().filter_map(it => {
    some(Alias { written: it.text, counts_as: try without_unit(it.counts_as else it.text, unit) })
  })

  if found.is_empty() { fail Refusal.unit_not_found(unit) }
  found
}

// The 150 of "150 CM". The number itself can't have a space in it, so "5 6 cm" isn't 56.
fn without_unit(text: Str, unit: Str) -> Name? {
  claim if result is some(number) { number_in(number) is not none }

  if number_in(text) is not none { return none }
  spaced = answer.wording(text)
  (joined, sought) = (spaced.replace(" ", ""), answer.wording(unit).replace(" ", ""))
  for side in [joined.strip_suffix(sought), joined.strip_prefix(sought)] {
    if side is some(rest) and number_in(rest) is not none and spaced.contains(rest) {
      return Name.of(rest)
    }
  }

  none
}

// Counts all but the largest groups as Other.
fn as_other(asked: Question, typed: Str) -> List<Alias> {
  if asked.has_ranges() { fail Refusal.has_ranges }
  kept = typed.parse_digits(10) else fail Refusal.not_a_count
  if not (1 <= kept <= most_kept) { fail Refusal.not_a_count }

  (labels, counts) = (asked.labels(), asked.counts())
  ranked = List
    .filled_by(labels.size, group => group)
    .filter(group => not answer.is_other(labels[group]))
    .sorted_by(group => -counts[group])
  rest = ranked[min(kept, ranked.size)..]
  asked.written()
    .filter(it => rest.has(it.group))
    .map(it => Alias { written: it.text, counts_as: answer.other_label })
}

fn read_cuts(typed: Str) -> List<Int> {
  claim if succeeds {
    result.size <= 15 and every i in 1..result.size { result[i - 1] < result[i] }
  }

  var cuts = List<Int>()
  for word in unicode.words(as_a_cell(typed)) {
    number = number_in(word) else fail Refusal.not_a_number(word)
    if not number.further_digits.is_empty() { fail Refusal.too_exact(word) }
    if cuts.last() is some(last) and last >= number.units { fail Refusal.not_rising }
    cuts.push(number.units)
  }

  if cuts.size > most_cuts { fail Refusal.too_many_cuts }
  cuts
}

fn new_choice(asked: Question, typed: Str) -> Name {
  claim if succeeds { result == as_a_cell(typed) }
  claim fails
    == (as_a_cell(typed).is_empty()
      or answer.wording(as_a_cell(typed)).is_empty()
      or (every cell in asked.cells { not choice.has_choice(cell, as_a_cell(typed)) })
      or (any earlier in asked.regrouped.choices {
        answer.wording(earlier) == answer.wording(as_a_cell(typed))
      })
      or asked.regrouped.choices.size >= 16)

  name = Name.of(as_a_cell(typed)) else fail Refusal.no_choice
  if answer.wording(name).is_empty() { fail Refusal.no_choice }
  if asked.regrouped.choices.first_where(it => choice.are_same(it, name)) is some(earlier) {
    fail Refusal.already_asked(earlier)
  }

  if not choice.is_ticked(name, asked.cells) { fail Refusal.not_ticked(name) }
  if asked.regrouped.choices.size >= most_choices { fail Refusal.too_many_choices }
  name
}

// What would be left of this text if it had been pasted.
fn as_a_cell(typed: Str) -> Text { unicode.trim(splitting.without_unseen(typed)) }

// What follows is the wording of the rules, and never runs.

spec fn is_among(cell: Str, chosen: [Text]) -> Bool {
  not cell.is_empty() and any written in chosen { answer.meaning(written) == answer.meaning(cell) }
}
