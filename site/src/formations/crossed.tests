import ./checks

type Answers = Int where 1 <= it <= 17

test "every cell is tidy" (rows: Answers, columns: Answers, members: List<u16>) {
  var counts = List.filled(rows * columns, Size(0))
  for member in members { counts[Int(member) % counts.size] += 1 }
  checks.expect_tidy(lay_out(counts, columns))
}

test "the largest band fits in one cell of the largest table" {
  checks.expect_tidy(lay_out([Size(600)] + List.filled(17 * 17 - 1, Size(0)), 17))
}

test "no shape of table has a spot moved, with the largest band in one cell" {
  for rows in 1..=17 {
    for columns in 1..=17 {
      checks.expect_unmoved(
        lay_out(List.filled(rows * columns - 1, Size(0)) + [Size(600)], columns)
      )
    }
  }
}

test "a cell is level with its row's sign, and in line with its column's" {
  laid = lay_out([0, 0, 1, 0, 0, 0], 3)
  spot = Place.of(laid.plots[2].spots[0])
  rows = laid.posts.filter(post => post.subject is :answer(_))
  columns = laid.posts.filter(post => post.subject is :crossed_answer(_))
  expect rows.min_by(post => (post.at.y - spot.y).abs())?.subject == :answer(0)
  expect columns.min_by(post => (post.at.x - spot.x).abs())?.subject == :crossed_answer(2)
}

test "each count stands in its own cell" {
  laid = lay_out([1, 2, 3, 4, 5, 6], 3)
  for cell, plot in laid.plots {
    inside = laid.posts.filter(
      post => post.subject is :group(_) and checks.is_inside(post.at, plot.outline)
    )
    expect inside.map(post => post.subject) == [:group(cell)]
  }
}
