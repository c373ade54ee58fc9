// What the student would lose if the edited text took the field, and how the form warns of it.
import ./chart { Chart }
import ./columns { Column }
import ./draft { Draft }
import ./pairing { Pairing }
import ./regrouping { Regrouping }
import ./survey { Origin, Survey }

// Each list has questions' titles. Those in `gone` would lose all of their work, and those in
// `overfull` have come to have too many answers, and would lose just their charts.
pub data Losses { gone: List<Text> = [], overfull: List<Text> = [] }

// `charts` are those on the field, and `next` is the survey that the edited text would make.
pub fn find(
  paired: Pairing,
  charts: [Chart],
  drafted: Draft,
  next: Survey,
  is_example: Bool,
) -> Losses {
  drafted_for = titles(drafted.lost(paired))

  // The example's charts aren't the student's work, so nothing is said of losing them.
  if is_example { return Losses { gone: drafted_for } }
  on_field = titles(unpaired_with_work(paired, charts))
  Losses {
    gone: on_field + drafted_for.filter(title => not on_field.has(title)),
    overfull: titles(charted_but_left_out(paired, charts, next)),
  }
}

fn titles(questions: [Column]) -> List<Text> { questions.map(it => it.title) }

// The field's questions that have charts, regrouping or choices, and aren't paired.
fn unpaired_with_work(paired: Pairing, charts: [Chart]) -> List<Column> {
  require every shown in charts { shown.suits(paired.on_field) }

  // Whatever is charted or regrouped is either paired or listed.
  claim every shown in charts {
    every question in shown.questions() {
      position = paired.on_field.origins[question].position
      paired.pairs.has(position) or result.any(it => it.position == position)
    }
  }

  claim every column in paired.before {
    if regrouping.at(paired.on_field.regroupings, column.position) != (Regrouping {}) {
      paired.pairs.has(column.position) or result.has(column)
    }
  }

  // And nothing that's paired is.
  claim every column in result {
    paired.before.has(column) and not paired.pairs.has(column.position)
  }

  paired.before.filter(
    it => not paired.pairs.has(it.position) and has_work_at(it.position, paired.on_field, charts)
  )
}

fn has_work_at(position: Size, on_field: Survey, charts: [Chart]) -> Bool {
  on_field.is_regrouped(position)
    or charts.any(shown => shown.questions().any(it => on_field.origins[it].position == position))
}

// The edited text's questions that have charts on the field, and don't fit in `next`. A chart of
// one choice doesn't count, since a choice always fits.
fn charted_but_left_out(paired: Pairing, charts: [Chart], next: Survey) -> List<Column> {
  charted = Set.of(
    charts
      .flat_map(shown => shown.questions())
      .filter(question => paired.on_field.origins[question].choice is none)
      .filter_map(question => paired.column_of(question))
  )
  paired.after.filter(
    it => charted.has(it.position) and not next.origins.has(Origin { position: it.position })
  )
}

// One warning names all that are gone. Any `notes` on the edited text come next, since they say why
// a question is overfull.
pub fn Losses.warnings(self, notes: [Text] = []) -> List<Text> {
  var said = List<Text>()
  if not @gone.is_empty() {
    said.push(
      "Charts, regrouping and choices will be lost for {in_words(@gone)} if the band takes the field. "
        + "To keep them, put the text back."
    )
  }

  said + notes + @overfull.map(title => "“{title}” will lose its charts, but keeps any regrouping.")
}

// Such as “Pet”, “Hand” and “Age”.
fn in_words(names: [Text]) -> Text {
  quoted = names.map(name => "“{name}”")
  last = quoted.size - 1
  if last == 0 { quoted[0] } else { "{quoted[..last].join(", ")} and {quoted[last]}" }
}
