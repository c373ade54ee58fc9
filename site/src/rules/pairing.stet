// Follows a survey's questions through an edit of its text. Charts, regrouping, choices, the
// warnings and the Regroup button all go by the pairing that's made here.
import ./answer
import ./choice
import ./columns { Column }
import ./regrouping { Name }
import ./survey { Origin, Survey }

// From a question's position before an edit to its position afterward, if it's still there.
pub type Pairs = Map<Size, Size>

// `before` has the questions of the survey that's on the field, and `after` those of a text that
// may replace it.
pub type Pairing {
  pub readonly on_field: read Survey,
  pub readonly before: List<Column>,
  pub readonly after: [Column],
  pub readonly pairs: Pairs,
}
  claim @before == columns.questions_in(@on_field.source) and @pairs == pair(@before, @after)
  claim are_sound(@pairs, @before, @after)
  claim every origin in @on_field.origins { @before.any(it => it.position == origin.position) }

pub fn Pairing.new(on_field: Survey, after: [Column]) -> Pairing {
  claim result.on_field == on_field and result.after == after

  before = columns.questions_in(on_field.source)
  Pairing { on_field, after, pairs: pair(before, after), before }
}

// Where the column of one of the field's questions has gone. A choice is in its question's column.
pub fn Pairing.column_of(self, question: Size) -> Size? {
  @pairs.get(@on_field.origins[question].position)
}

// Where one of the edited text's columns was on the field, if it's paired.
pub fn Pairing.position_before(self, position: Size) -> Size? {
  for before, after in @pairs {
    if after == position { return before }
  }

  none
}

// Where each of a survey's questions is among those of the one that replaces it.
pub fn find_questions(on_field: Survey, next: Survey) -> List<Size?> {
  claim result.size == on_field.questions.size

  // Each goes to the column that its own is paired with, and is found if it's a question there. A
  // choice is only taken for the same choice.
  claim if columns.questions_in(on_field.source) returns before
      and columns.questions_in(next.source) returns after
      and pair(before, after) returns pairs {
    every question, place in result {
      origin = on_field.origins[question]
      match place {
        some(found) => found < next.questions.size
          and pairs.get(origin.position) == next.origins[found].position
          and is_worded_alike(next.origins[found].choice, origin.choice)
        none => not (pairs.get(origin.position) is some(position)
          and next.origins.has(Origin { ..origin, position }))
      }
    }
  }

  // With the same sheets, a question that's still there is found, whatever choices came or went.
  claim if next.source == on_field.source {
    every question, origin in on_field.origins {
      if next.origins.has(origin) {
        result[question] is some(found) and next.origins[found].position == origin.position
      }
    }
  }

  offered = columns.questions_in(next.source)
  paired = Pairing(on_field, offered)
  on_field.origins.map(origin => {
    position = try paired.pairs.get(origin.position)
    next.origins.find_where(
      it => it.position == position and is_same_choice(it.choice, origin.choice)
    )
  })
}

// A question that isn't about a choice has none.
fn is_same_choice(one: Name?, other: Name?) -> Bool {
  match (one, other) {
    (some(name), some(other_name)) => choice.are_same(name, other_name)
    (none, none) => true
    else => false
  }
}

type Step = heading_and_answers | unshared_heading | answers | heading_in_order

// Pairs the old questions with the new, one to one.
pub fn pair(before: [Column], after: [Column]) -> Pairs {
  claim are_sound(result, before, after) and has_the_unchanged(result, before, after)

  var pairs = Pairs()
  add_pairs(edit pairs, :heading_and_answers, before, after)
  add_pairs(edit pairs, :unshared_heading, before, after)
  add_pairs(edit pairs, :answers, before, after)
  add_pairs(edit pairs, :heading_in_order, before, after)
  pairs
}

// Goes left to right, among those that aren't paired yet.
fn add_pairs(edit pairs: Pairs, step: Step, before: [Column], after: [Column]) {
  proved require are_sound(pairs, before, after)
  claim are_sound(pairs, before, after)
  claim every was, now in old pairs { pairs.get(was) == now }
  claim if step == :heading_and_answers and (old pairs).is_empty() {
    has_the_unchanged(pairs, before, after)
  }

  spec is_first = step == :heading_and_answers and pairs.is_empty()
  var taken = Set.of(pairs.values())
  for done, one in before {
    invariant are_sound(pairs, before, after)
    invariant every was, now in old pairs { pairs.get(was) == now }
    invariant every now: Size {
      taken.has(now) == any _, it in pairs { it == now }
    }

    // The first step only pairs what's unchanged, so nothing takes an unchanged question's match.
    invariant if is_first {
      every was, now in pairs {
        any i in 0..done {
          before[i].position == was
            and any other in after { other.position == now and is_unchanged(before[i], other) }
        }
      }
    }

    invariant if is_first and after == before {
      (every was, now in pairs { was == now })
        and every i in 0..done { pairs.has(before[i].position) }
    }

    invariant if is_first {
      every i in 0..done {
        every other in after {
          if is_only_match(before[i], other, before, after) {
            pairs.get(before[i].position) == other.position
          }
        }
      }
    }

    if pairs.has(one.position) { continue }
    (had, has) = (positions_under(one.heading, before), positions_under(one.heading, after))
    is_unshared = not one.heading.is_empty() and had.size == 1 and has.size == 1
    are_as_many = had.count(it => not pairs.has(it)) == has.count(it => not taken.has(it))
    other = after.first_where(
      it => not taken.has(it.position) and match step {
        :heading_and_answers => it.heading == one.heading and has_answers_of(it, one)
        :unshared_heading => it.heading == one.heading and is_unshared
        :answers => has_answers_of(it, one)
        :heading_in_order => it.heading == one.heading and are_as_many
      }
    ) else continue

    pairs[one.position] = other.position
    _ = taken.add(other.position)
  }
}

fn positions_under(heading: Str, among: [Column]) -> List<Size> {
  among.filter_map(it => if it.heading == heading { some(it.position) } else { none })
}

// They agree row for row, apart from rows added at the end.
fn has_answers_of(later: Column, earlier: Column) -> Bool {
  claim result == goes_on_from(later.cells, earlier.cells)

  later.cells.size >= earlier.cells.size and later.cells[..earlier.cells.size] == earlier.cells
}

// What follows is the wording of the rules, and never runs.

// Two questions never become one, and none is taken for one that has neither its heading nor its
// answers.
spec fn are_sound(pairs: Pairs, before: [Column], after: [Column]) -> Bool {
  every was, now in pairs {
    (every another, it in pairs { another == was or it != now }) and any one in before {
      one.position == was and any other in after {
        other.position == now
          and (other.heading == one.heading or goes_on_from(other.cells, one.cells))
      }
    }
  }
}

// With no edit, each question stays where it is. And one whose heading and earlier answers are
// unchanged is paired with itself, if it has no twin.
spec fn has_the_unchanged(pairs: Pairs, before: [Column], after: [Column]) -> Bool {
  every one in before {
    (after != before or pairs.get(one.position) == one.position) and every other in after {
      if is_only_match(one, other, before, after) { pairs.get(one.position) == other.position }
    }
  }
}

spec fn goes_on_from(later: [Text], earlier: [Text]) -> Bool {
  earlier.size <= later.size and every who, cell in earlier { later[who] == cell }
}

spec fn is_worded_alike(one: Name?, other: Name?) -> Bool {
  if one is some(name) {
    other is some(other_name) and answer.wording(name) == answer.wording(other_name)
  } else {
    other is none
  }
}

spec fn is_unchanged(one: Column, other: Column) -> Bool {
  other.heading == one.heading and goes_on_from(other.cells, one.cells)
}

// `other` is `one` unchanged, and neither could be taken for any other question in that way.
spec fn is_only_match(one: Column, other: Column, before: [Column], after: [Column]) -> Bool {
  is_unchanged(one, other)
    and (every it in before {
      it == one or (it.position != one.position and not is_unchanged(it, other))
    })
    and every it in after {
      it == other or (it.position != other.position and not is_unchanged(one, it))
    }
}
