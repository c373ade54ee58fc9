// The charts that the band can form. A question is known by its position in the survey.
import json { Json }
import ../formations/bars
import ../formations/layout { Layout }
import ../formations/parade
import ../formations/ring
import ../formations/crossed
import ./grouping { Grouping, Label }
import ./survey { Survey }

pub type Chart =
  | opening
  | bars(question: Size)
  | ring(question: Size)
  | crossed(rows: Size, columns: Size)
  | finale

pub Chart is Json

pub table Shape | label: Str {
  bars          | "Bars"
  ring          | "Ring"
  crossed       | "Crossed table"
}

pub fn Chart.shape(self) -> Shape? {
  match self {
    :opening | :finale => none
    :bars(_) => :bars
    :ring(_) => :ring
    :crossed(_, _) => :crossed
  }
}

// A new table crosses the chart's question with the next one.
pub fn Chart.with_shape(self, shape: Shape, asked: Survey) -> Chart {
  question = @questions().first() else return self
  if @shape() == shape { return self }
  match shape {
    :bars => :bars(question)
    :ring => :ring(question)
    :crossed => :crossed(question, (question + 1) % asked.questions.size)
  }
}

// Replaces the one at `slot` in `questions()`. If a table has that question already, its rows and
// columns change places.
pub fn Chart.with_question(self, slot: Size, question: Size) -> Chart {
  match self {
    :opening | :finale => self
    :bars(_) => :bars(question)
    :ring(_) => :ring(question)
    :crossed(rows, columns) if slot == 0 =>
      :crossed(question, if question == columns { rows } else { columns })
    :crossed(rows, columns) => :crossed(if question == rows { columns } else { rows }, question)
  }
}

// `places` has each question's position in another survey, if it's there.
pub fn Chart.renumbered(self, places: [Size?]) -> Chart? {
  match self {
    :opening | :finale => self
    :bars(question) => Chart.bars(try places[question])
    :ring(question) => Chart.ring(try places[question])
    :crossed(rows, columns) => Chart.crossed(try places[rows], try places[columns])
  }
}

pub fn Chart.questions(self) -> List<Size> {
  match self {
    :opening | :finale => []
    :bars(question) | :ring(question) => [question]
    :crossed(rows, columns) => [rows, columns]
  }
}

// Whether it charts one of this survey's questions, or two different ones.
pub fn Chart.suits(self, asked: Survey) -> Bool {
  match self {
    :opening | :finale => false
    :bars(question) | :ring(question) => question < asked.questions.size
    :crossed(rows, columns) => rows != columns and max(rows, columns) < asked.questions.size
  }
}

pub fn Chart.title(self, asked: Survey) -> Text {
  match self {
    :opening => "The band takes the field"
    :finale => "Thank you!"
    :bars(question) | :ring(question) => asked.questions[question].title
    :crossed(rows, columns) => "{asked.questions[rows].title} × {asked.questions[columns].title}"
  }
}

// What a respondent answered to this chart's questions.
pub fn Chart.label_for(self, asked: Survey, respondent: Size) -> Label {
  match self {
    :opening | :finale => :everyone
    :bars(question) | :ring(question) => :one(asked.questions[question].answer_of(respondent))
    :crossed(rows, columns) => :both(
      asked.questions[rows].answer_of(respondent),
      asked.questions[columns].answer_of(respondent),
    )
  }
}

// How many other people are in a respondent's group.
pub fn Chart.others_like(self, asked: Survey, respondent: Size) -> Int {
  groups = @grouping(asked)
  groups.group_of.count(group => group == groups.group_of[respondent]) - 1
}

pub fn Chart.grouping(self, asked: Survey) -> Grouping {
  claim result.group_of.size == asked.names.size
  claim every i in 0..asked.names.size { result.labels[result.group_of[i]] == @label_for(asked, i) }

  match self {
    :opening | :finale => Grouping.together(asked.names.size)
    :bars(question) | :ring(question) => Grouping.by_answer(asked.questions[question])
    :crossed(rows, columns) => Grouping.by_both(asked.questions[rows], asked.questions[columns])
  }
}

pub fn Chart.lay_out(self, asked: Survey, counts: [Size]) -> Layout {
  claim result.fits(counts)

  match self {
    :opening => parade.block(only(counts))
    :finale => parade.arcs(only(counts))
    :bars(_) => bars.lay_out(counts)
    :ring(_) => ring.lay_out(counts)
    :crossed(_, columns) => crossed.lay_out(counts, asked.questions[columns].answers.size)
  }
}

fn only(counts: [Size]) -> Size {
  [count] = counts else panic("the whole band is one group")
  count
}
