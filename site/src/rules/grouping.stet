// Which group each marcher belongs in.
import ./answer { Answer }
import ./question { Question }

// What a group's members have in common.
pub type Label = everyone | one(Answer)

pub fn Label.words(self) -> Text {
  match self {
    :everyone => "Everyone"
    :one(only) => only.label()
  }
}

// `group_of` has, for each marcher, a position in `labels`.
pub type Grouping { pub readonly labels: List<Label>, pub readonly group_of: List<Size> }
  claim every group in @group_of { group < @labels.size }
  // People who answered alike are never split between two groups.
  claim every a in @group_of {
    every b in @group_of { a == b or @labels[a] != @labels[b] }
  }

pub fn Grouping.together(band_size: Size) -> Grouping {
  Grouping { labels: [:everyone], group_of: List.filled(band_size, 0) }
}

pub fn Grouping.by_answer(asked: Question) -> Grouping {
  Grouping { labels: asked.answers.map(each => Label.one(each)), group_of: asked.picks }
}

pub fn Grouping.counts(self) -> List<Size> {
  claim result.size == @labels.size
  claim every group in 0..result.size { result[group] == @group_of.count(other => other == group) }

  List.filled_by(@labels.size, group => @group_of.count(other => other == group))
}
