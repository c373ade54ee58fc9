// The regrouping that's been done in the form, until it takes the field.
import ./columns { Column }
import ./pairing
import ./regrouping { Regrouping }
import ./survey { Survey }

// From a column's position to the position of its regrouping in a draft's `chosen`.
type Places = Map<Size, Size>

// A text that some regrouping was done in.
data Version { among: List<Column>, places: Places }

// `chosen` has the latest regrouping of each question that's been worked on. Each follows its
// question from the versions that it was chosen in, so it outlasts a half-edited text.
pub type Draft { chosen: List<Regrouping>, versions: List<Version> }

pub fn Draft.new() -> Draft { Draft { chosen: [], versions: [] } }

pub fn Draft.choose(
  edit self,
  on_field: Survey,
  among: [Column],
  position: Size,
  regrouped: Regrouping,
) {
  nth = @places_in(on_field, among).get(position) else @chosen.size
  if nth == @chosen.size { @chosen.push(regrouped) } else { @chosen[nth] = regrouped }
  if @versions.last()?.among != among { @versions.push(Version { among, places: Places() }) }
  @versions[@versions.size - 1].places[position] = nth
}

// The regrouping of each column, for a text with these questions. One that hasn't been chosen here
// comes from the survey that's on the field.
pub fn Draft.regroupings(self, on_field: Survey, next: [Column]) -> List<Regrouping> {
  // With nothing drafted, each paired question has just the regrouping and choices that it had.
  claim if @versions.is_empty()
      and columns.questions_in(on_field.source) returns before
      and pairing.pair(before, next) returns pairs {
    every was, now in pairs {
      regrouping.at(result, now) == regrouping.at(on_field.regroupings, was)
    }
  }

  var found = List<Regrouping>()
  fielded = if on_field.regroupings.is_empty() { [] } else { columns.questions_in(on_field.source) }
  pairs = pairing.pair(fielded, next)
  for was, now in pairs {
    invariant every earlier, place in pairs {
      regrouping.at(found, place)
        == if _rest.has(earlier) {
          Regrouping {}
        } else {
          regrouping.at(on_field.regroupings, earlier)
        }
    }

    if on_field.is_regrouped(was) { put(edit found, now, on_field.regroupings[was]) }
  }

  for now, nth in @places_in(on_field, next) { put(edit found, now, @chosen[nth]) }
  found
}

// The titles of the questions whose drafted regrouping has no place in a text with these questions.
pub fn Draft.lost_among(self, on_field: Survey, next: [Column]) -> List<Text> {
  var told = Set.of(@places_in(on_field, next).values()), titles = List<Text>()
  for version in reverse @versions {
    for column in version.among {
      nth = version.places.get(column.position) else continue
      if @chosen[nth] != (Regrouping {}) and not told.has(nth) { titles.push(column.title) }
      _ = told.add(nth)
    }
  }

  titles
}

fn put(edit by_column: List<Regrouping>, position: Size, regrouped: Regrouping) {
  claim every other: Size {
    regrouping.at(by_column, other)
      == if other == position { regrouped } else { regrouping.at(old by_column, other) }
  }

  by_column.grow_by(max(0, position + 1 - by_column.size), Regrouping {})
  by_column[position] = regrouped
}

// Where each of `chosen` goes in a text with these questions, if it has a place there.
fn Draft.places_in(self, on_field: Survey, next: [Column]) -> Places {
  claim if @versions.is_empty() { result.is_empty() }

  if @versions.is_empty() { return Places() }
  fielded = columns.questions_in(on_field.source)
  pairs = pairing.pair(fielded, next)
  var places = Places(), of_the_field = Set<Size>()

  // What was chosen for a question on the field goes where its charts do.
  for version in reverse @versions {
    for was, then in pairing.pair(fielded, version.among) {
      nth = version.places.get(then) else continue
      _ = of_the_field.add(nth)
      if pairs.get(was) is some(now) { offer(edit places, now, nth) }
    }
  }

  // The rest goes by its own version, but never joins two of the field's questions, or replaces the
  // regrouping of one.
  for version in reverse @versions {
    for then, now in pairing.pair(version.among, next) {
      nth = version.places.get(then) else continue
      is_taken =
        pairs.any((was, it) => it == now and (of_the_field.has(nth) or on_field.is_regrouped(was)))
      if not is_taken { offer(edit places, now, nth) }
    }
  }

  places
}

// A column has just one regrouping, and a regrouping has just one column.
fn offer(edit places: Places, position: Size, nth: Size) {
  if not places.any((placed, it) => placed == position or it == nth) { places[position] = nth }
}
