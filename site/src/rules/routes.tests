fn at(x: Int, y: Int) -> Point { Point { x, y } }

test "two marchers don't cross over" {
  floor = Floor([[at(100, 50), at(0, 50)]])
  expect assign([at(0, 0), at(100, 0)], [0, 0], floor) == [at(0, 50), at(100, 50)]
}

test "a marcher passes a nearer spot that belongs to another group" {
  floor = Floor([[at(40, 30)], [at(0, 30)]])
  starts = [at(0, 0), at(40, 0)]
  ends = assign(starts, [0, 1], floor)
  expect ends == [at(40, 30), at(0, 30)]
  expect total(starts, ends) == 100_000
}

test "settling mends a bad seating without the solver" {
  floor = Floor([[at(90, 9), at(50, 9), at(10, 9)]])
  var ends = in_sheet_order([0, 0, 0], floor)
  settle(edit ends, [at(10, 0), at(50, 0), at(90, 0)], [0, 0, 0], floor)
  expect ends == [at(10, 9), at(50, 9), at(90, 9)]
}

// Tries every way to give out the spots.
fn shortest_possible(starts: [Point], spots: [Point]) -> Int {
  start = starts.first() else return 0
  totals = List.filled_by(
    spots.size,
    i => distance(start, spots[i]) + shortest_possible(starts[1..], spots[..i] + spots[i + 1..]),
  )
  totals.min() else panic("there's a spot for everyone")
}

data Member { start: Point, spot: Point, is_in_second_group: Bool }
type SmallBand = List<Member> where it.size <= 7

test "no seating at all has a shorter march" (band: SmallBand) {
  groups = [false, true].map(is_second => band.filter(it => it.is_in_second_group == is_second))
  floor = Floor(groups.map(members => members.map(it => it.spot)))
  group_of: List<Size> = band.map(it => if it.is_in_second_group { 1 } else { 0 })
  starts = band.map(it => it.start)

  best = [0, 1].sum(i => shortest_possible(groups[i].map(it => it.start), floor.spots[i]))
  expect total(starts, assign(starts, group_of, floor)) == best
}
