// The running order of a survey's charts, and how far the band has got.
import ./chart { Chart }
import ./pairing
import ./survey { Survey }

// An act keeps its id while it's changed or moved.
pub data Act { key id: Int, chart: Chart }

// Cue 0 is the opening, the acts are numbered from 1, and the finale follows them.
pub type Show { pub readonly asked: Survey, pub readonly acts: List<Act>, pub readonly cue: Int }
  claim 0 <= @cue <= @acts.size + 1
  claim every act in @acts { act.chart.suits(@asked) }
  claim every a, one in @acts {
    every b, other in @acts { a == b or one.id != other.id }
  }

// Charts that the survey has no questions for are dropped.
pub fn Show.new(take asked: Survey, charts: [Chart]) -> Show {
  claim every wanted in charts {
    if wanted.suits(old asked) { result.charts().has(wanted) }
  }

  acts = List
    .filled_by(charts.size, id => Act { id, chart: charts[id] })
    .filter(act => act.chart.suits(asked))
  Show { asked, acts, cue: 0 }
}

// The charts that were chosen follow their questions into an edited survey, and any new questions
// get suggested charts after them.
pub fn Show.with_survey(self, next: Survey) -> Show {
  claim result.asked == next

  // No chart is lost if the new survey has its questions.
  claim every act in @acts {
    if act.chart.renumbered(pairing.find_questions(@asked, next)) is some(kept)
        and kept.suits(next) {
      result.charts().has(kept)
    }
  }

  @carried_to(next, pairing.find_questions(@asked, next))
}

// `places` has each question's position in `next`, if it's there.
fn Show.carried_to(self, next: Survey, places: [Size?]) -> Show {
  kept = @acts.filter_map(act => act.chart.renumbered(places))
  added = suggest(next).filter(it => it.questions().any(question => not places.has(question)))
  Show(next, kept + added)
}

// For the same sheets, regrouped. The show stays where it is, or goes to its first chart if the
// current one is gone.
pub fn Show.regrouped(self, next: Survey) -> Show {
  claim result.asked == next and result.acts == @with_survey(next).acts
  claim if @current_chart().renumbered(pairing.find_questions(@asked, next)) is some(kept)
      and (@current_act() is none or kept.suits(next)) {
    result.current_chart() == kept
  }

  places = pairing.find_questions(@asked, next)
  var after = @carried_to(next, places)
  if @current_act() is none {
    after.go_to(if @cue == 0 { 0 } else { after.last_cue() })
  } else if @current_chart().renumbered(places) is some(kept) and kept.suits(next) {
    // A show may have the same chart several times.
    earlier = @acts[..@cue - 1].count(act => act.chart == @current_chart())
    after.go_to_act(after.acts.filter(act => act.chart == kept)[earlier].id)
  } else {
    after.go_to(min(1, after.acts.size))
  }

  after
}

pub fn Show.charts(self) -> List<Chart> { @acts.map(act => act.chart) }
pub fn Show.last_cue(self) -> Int { @acts.size + 1 }

pub fn Show.current_act(self) -> Act? {
  if 1 <= @cue <= @acts.size { @acts[@cue - 1] } else { none }
}

pub fn Show.current_chart(self) -> Chart {
  if @cue == 0 { return :opening }
  @current_act()?.chart else :finale
}

pub fn Show.go_to(edit self, cue: Int) {
  if 0 <= cue <= @last_cue() { @cue = cue }
}

pub fn Show.go_to_act(edit self, id: Int) {
  if @acts.find_where(act => act.id == id) is some(position) { @cue = position + 1 }
}

// Adds bars for the question that's been charted least, and goes there.
pub fn Show.add(edit self) {
  uses = @acts.flat_map(act => act.chart.questions())
  var rarest = 0
  for question in 0..@asked.questions.size {
    if uses.count(it => it == question) < uses.count(it => it == rarest) { rarest = question }
  }

  id = (@acts.map(act => act.id).max() else 0) + 1
  @acts.push(Act { id, chart: :bars(rarest) })
  @cue = @acts.size
}

pub fn Show.change_current(edit self, wanted: Chart) {
  if 1 <= @cue <= @acts.size and wanted.suits(@asked) { @acts[@cue - 1].chart = wanted }
}

// If it's the current act, the show goes back to the one before.
pub fn Show.remove(edit self, id: Int) {
  position = @acts.find_where(act => act.id == id) else return
  _ = @acts.remove(position)
  if position < @cue { @cue -= 1 }
}

pub fn Show.move(edit self, id: Int, to: Size) {
  claim @current_chart() == old @current_chart() and @asked == old @asked

  from = @acts.find_where(act => act.id == id) else return
  current = @current_act()
  moved = @acts.remove(from)
  @acts.insert(min(to, @acts.size), moved)
  if current is some(act) { @go_to_act(act.id) }
}

// A first running order. It has every question, with a ring now and then for variety, and the
// smallest table that two neighboring questions can make.
pub fn suggest(asked: Survey) -> List<Chart> {
  sizes = asked.questions.map(question => question.answers.size)
  var charts = List.filled_by(sizes.size, i => if i % 2 == 1 and sizes[i] <= 6 {
    Chart.ring(i)
  } else {
    Chart.bars(i)
  })

  pairs = List.filled_by(sizes.size - 1, i => (i, i + 1)).reversed()
  if pairs.min_by(((first, second)) => sizes[first] * sizes[second]) is some((rows, columns)) {
    charts.insert(columns + 1, :crossed(rows, columns))
  }

  charts
}
