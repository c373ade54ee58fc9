fn three_questions() -> Survey { survey.read("A,B,C\nx,x,x\ny,y,y\nz,y,y") }

test "the suggested show has every question, and crosses the two smallest" {
  expect suggest(three_questions()) == [:bars(0), :ring(1), :bars(2), :crossed(1, 2)]
  expect suggest(survey.read("A\nx")) == [:bars(0)]
}

test "charts that don't suit the survey are refused" {
  var running = Show(three_questions(), [:bars(3), :ring(2), :crossed(1, 1), :opening])
  running.go_to(1)
  running.change_current(:crossed(0, 3))
  expect running.charts() == [:ring(2)]
}

test "a new act is for a question that's been left out" {
  var running = Show(three_questions(), [:crossed(2, 0)])
  running.add()
  expect running.current_chart() == :bars(1)
}

test "moving an act, or removing another, leaves the same chart on the field" {
  var running = Show(three_questions(), [:bars(0), :bars(1), :bars(2)])
  running.go_to(2)
  running.move(each(0..3), each(0..4))
  expect running.current_chart() == :bars(1)
  running.remove(each(0, 2))
  expect running.current_chart() == :bars(1) and running.acts.size == 2
}

test "removing the current act goes back one" {
  var running = Show(three_questions(), [:bars(0), :bars(1)])
  running.go_to(2)
  running.remove(1)
  expect running.current_chart() == :bars(0)
  running.remove(0)
  expect running.current_chart() == :opening
}
