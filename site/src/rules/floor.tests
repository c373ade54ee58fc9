fn at(x: Int) -> Point { Point { x, y: 7 } }

test "spots that are free stay where they were wanted" {
  wanted: List<List<Point>> = [[at(5), at(1)], [], [at(2)]]
  expect Floor(wanted).spots == wanted
}

test "a spot that's taken moves over, whichever group took it" {
  floor = Floor([[at(1), at(1)], [at(1), at(9)]])
  expect floor.spots == [[at(1), at(2)], [at(3), at(9)]]
}
