// The regrouping that's been done in the form, until it takes the field.
import ./columns { Column }
import ./pairing { Pairing }
import ./regrouping { Regrouping }

// A position in a draft's `entries`.
type Entry = Size

// From a column's position to its entry.
type Places = Map<Size, Entry>

// A text that some regrouping was done in.
data Version { questions: List<Column>, places: Places }

// `entries` has the latest regrouping of each question that's been worked on. Each follows its
// question from the versions that it was done in, so it outlasts a half-edited text.
pub type Draft { entries: List<Regrouping>, versions: List<Version> }

pub fn Draft.new() -> Draft { Draft { entries: [], versions: [] } }

// Regroups the column at this position in the edited text.
pub fn Draft.regroup(edit self, paired: Pairing, position: Size, regrouped: Regrouping) {
  entry = @places(paired).get(position) else @entries.size
  if entry == @entries.size { @entries.push(regrouped) } else { @entries[entry] = regrouped }
  if @versions.last()?.questions != paired.after {
    @versions.push(Version { questions: paired.after, places: Places() })
  }

  @versions[@versions.size - 1].places[position] = entry
}

// The regrouping of each of the edited text's columns. One that has none in the draft has the one
// that its question has on the field.
pub fn Draft.regroupings(self, paired: Pairing) -> List<Regrouping> {
  // With nothing drafted, each paired question has just the regrouping and choices that it had.
  claim if @versions.is_empty() {
    every before, after in paired.pairs {
      regrouping.at(result, after) == regrouping.at(paired.on_field.regroupings, before)
    }
  }

  on_field = paired.on_field
  var found = List<Regrouping>()
  for before, after in paired.pairs {
    invariant every earlier, place in paired.pairs {
      regrouping.at(found, place)
        == if _rest.has(earlier) {
          Regrouping {}
        } else {
          regrouping.at(on_field.regroupings, earlier)
        }
    }

    if on_field.is_regrouped(before) { put(edit found, after, on_field.regroupings[before]) }
  }

  for position, entry in @places(paired) { put(edit found, position, @entries[entry]) }
  found
}

// The questions whose drafted regrouping has no place in the edited text.
pub fn Draft.lost(self, paired: Pairing) -> List<Column> {
  var told = Set.of(@places(paired).values()), found = List<Column>()
  for version in reverse @versions {
    for column in version.questions {
      entry = version.places.get(column.position) else continue
      if @entries[entry] != (Regrouping {}) and not told.has(entry) { found.push(column) }
      _ = told.add(entry)
    }
  }

  found
}

fn put(edit by_column: List<Regrouping>, position: Size, regrouped: Regrouping) {
  claim every other: Size {
    regrouping.at(by_column, other)
      == if other == position { regrouped } else { regrouping.at(old by_column, other) }
  }

  by_column.grow_by(max(0, position + 1 - by_column.size), Regrouping {})
  by_column[position] = regrouped
}

// Where each entry goes in the edited text, if it has a place there. The latest version has the
// first say.
fn Draft.places(self, paired: Pairing) -> Places {
  claim if @versions.is_empty() { result.is_empty() }

  if @versions.is_empty() { return Places() }
  var places = Places(), for_the_field = Set<Entry>()

  // What was drafted for a question on the field goes where its charts do.
  for version in reverse @versions {
    for on_field, in_version in pairing.pair(paired.before, version.questions) {
      entry = version.places.get(in_version) else continue
      _ = for_the_field.add(entry)
      if paired.pairs.get(on_field) is some(in_text) { offer(edit places, in_text, entry) }
    }
  }

  // The rest goes by its own version, but never joins two of the field's questions, or replaces the
  // regrouping of one.
  for version in reverse @versions {
    for in_version, in_text in pairing.pair(version.questions, paired.after) {
      entry = version.places.get(in_version) else continue
      is_taken = paired.position_before(in_text) is some(on_field)
        and (for_the_field.has(entry) or paired.on_field.is_regrouped(on_field))
      if not is_taken { offer(edit places, in_text, entry) }
    }
  }

  places
}

// A column has just one entry, and an entry has just one column.
fn offer(edit places: Places, position: Size, entry: Entry) {
  if not places.any((placed, it) => placed == position or it == entry) { places[position] = entry }
}
