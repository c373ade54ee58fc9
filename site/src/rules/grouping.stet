// Which group each marcher belongs in.
import ./answer { Answer }
import ./question { Question }

// What a group's members have in common.
pub type Label = everyone | one(Answer) | both(row: Answer, column: Answer)

pub fn Label.words(self) -> Text {
  match self {
    :everyone => "Everyone"
    :one(only) => only.label()
    :both(row, column) => "{row.label()} + {column.label()}"
  }
}

// `group_of` has, for each marcher, a position in `labels`.
pub type Grouping { pub readonly labels: List<Label>, pub readonly group_of: List<Size> }
  claim every group in @group_of { group < @labels.size }
  // People who answered alike are never split between two groups.
  claim every a in @group_of {
    every b in @group_of { a == b or @labels[a] != @labels[b] }
  }

pub fn Grouping.together(band_size: Size) -> Grouping {
  Grouping { labels: [:everyone], group_of: List.filled(band_size, 0) }
}

pub fn Grouping.by_answer(asked: Question) -> Grouping {
  Grouping { labels: asked.answers.map(each => Label.one(each)), group_of: asked.picks }
}

// There's a group for every pair of answers, in reading order, even if nobody gave that pair.
pub fn Grouping.by_both(rows: Question, columns: Question) -> Grouping {
  require rows.picks.size == columns.picks.size
  claim result.group_of.size == rows.picks.size
  claim every i in 0..rows.picks.size {
    result.labels[result.group_of[i]] == :both(rows.answer_of(i), columns.answer_of(i))
  }

  (height, width) = (rows.answers.size, columns.answers.size)
  labels = List.filled_by(
    height * width,
    cell => Label.both(rows.answers[cell / width], columns.answers[cell % width]),
  )
  group_of =
    List.filled_by(rows.picks.size, i => cell_at(rows.picks[i], columns.picks[i], height, width))
  Grouping { labels, group_of }
}

fn cell_at(row: Size, column: Size, height: Size, width: Size) -> Size {
  require row < height and column < width
  claim result < height * width and result / width == row and result % width == column

  row * width + column
}

pub fn Grouping.counts(self) -> List<Size> {
  claim result.size == @labels.size
  claim every group in 0..result.size { result[group] == @group_of.count(other => other == group) }

  List.filled_by(@labels.size, group => @group_of.count(other => other == group))
}
