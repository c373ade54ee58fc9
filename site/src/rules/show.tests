import ./columns
import ./draft { Draft }
import ./regrouping
import ./sheets

fn three_questions() -> Survey { survey.read("A,B,C\nx,x,x\ny,y,y\nz,y,y") }

test "the suggested show has every question, and crosses the two smallest" {
  expect suggest(three_questions()) == [:bars(0), :ring(1), :bars(2), :crossed(1, 2)]
  expect suggest(survey.read("A\nx")) == [:bars(0)]
}

test "charts that don't suit the survey are refused" {
  var running = Show(three_questions(), [:bars(3), :ring(2), :crossed(1, 1), :opening])
  running.go_to(1)
  running.change_current(:crossed(0, 3))
  expect running.charts() == [:ring(2)]
}

test "a new act is for a question that's been left out" {
  var running = Show(three_questions(), [:crossed(2, 0)])
  running.add()
  expect running.current_chart() == :bars(1)
}

test "moving an act, or removing another, leaves the same chart on the field" {
  var running = Show(three_questions(), [:bars(0), :bars(1), :bars(2)])
  running.go_to(2)
  running.move(each(0..3), each(0..4))
  expect running.current_chart() == :bars(1)
  running.remove(each(0, 2))
  expect running.current_chart() == :bars(1) and running.acts.size == 2
}

test "removing the current act goes back one" {
  var running = Show(three_questions(), [:bars(0), :bars(1)])
  running.go_to(2)
  running.remove(1)
  expect running.current_chart() == :bars(0)
  running.remove(0)
  expect running.current_chart() == :opening
}

type Column = Size where it <= 3
type Choice = bars(Column) | ring(Column) | crossed(Column, Column)
type Edit = reword(Column) | swap(Column, Column) | insert(Column) | delete(Column) | add_person

fn Choice.chart(self) -> Chart {
  match self {
    :bars(question) => :bars(question)
    :ring(question) => :ring(question)
    :crossed(rows, columns) => :crossed(rows, columns)
  }
}

fn Edit.apply(self, take rows: List<List<Text>>) -> List<List<Text>> {
  match self {
    :reword(column) => rows[0][column].add("?")
    :swap(one, other) => for edit row in rows { row.swap(one, other) }
    :insert(column) => for edit row in rows { row.insert(column, "new") }
    :delete(column) => for edit row in rows { _ = row.remove(column) }
    :add_person => rows.push(List.filled(4, "late"))
  }

  rows
}

fn survey_of(rows: [List<Text>]) -> Survey {
  survey.read(rows.map(row => row.join(",")).join("\n"))
}

// Each chart's shape, and the first person's answers in it, which no Edit changes.
fn sights(running: Show) -> List<(chart.Shape?, List<Text>)> {
  running.charts()
    .map(it => (it.shape(), it.questions().map(i => running.asked.questions[i].cells[0])))
}

test "an edit keeps each chart whose columns are still there, in order, and adds only new ones" (
  choices: List<Choice>,
  change: Edit,
) {
  rows: List<List<Text>> = [["Pet", "Why", "Lunch", "Why"], ["dog", "loyal", "soup", "hot"]]
  edited = change.apply(rows)
  before = Show(survey_of(rows), choices.map(choice => choice.chart()))
  kept = sights(before).filter(sight => sight.1.all(cell => edited[1].has(cell)))

  after = sights(before.with_survey(survey_of(edited)))
  expect after.filter(sight => not sight.1.has("new")) == kept
  expect (after.size > kept.size) == (change is :insert(_))
}

test "a survey with none of the old questions gets the suggested show" {
  next = survey.read("D,E\np,q")
  expect Show(three_questions(), [:ring(0)]).with_survey(next).charts()
    == [:bars(0), :ring(1), :crossed(0, 1)]
}

// Each column has 17 answers, and fits if the first is joined to the second.
fn crowded(headings: Str, fitting: [Bool]) -> Survey {
  joined = regrouping.Regrouping { aliases: [regrouping.Alias { written: "a0", counts_as: "a1" }] }
  rows = List.filled_by(17, i => "a{i},a{16 - i},Left")
  survey.read("{headings}\n{rows.join("\n")}", fitting.map(fits => if fits {
    joined
  } else {
    regrouping.Regrouping {}
  }))
}

test "a question that comes to fit is charted last, and one that stops loses its charts" {
  before =
    Show(crowded(each("Food,Game,Hand", "Why,Why,Hand"), [false, true]), [:ring(1), :ring(0)])
  after = before.with_survey(crowded(before.asked.source.headings.join(","), [true, false]))
  expect after.asked.origins.map(it => it.position) == [0, 2]
    and after.charts() == [:ring(1), :bars(0), :crossed(0, 1)]
}

test "after regrouping, the show stays on the very same act if its chart remains" {
  headings = "Food,Game,Hand"
  var before = Show(crowded(headings, [true, false]), [:ring(0), :bars(1), :ring(1), :ring(1)])
  (cue, expected) = each((0, 0), (1, 1), (2, 1), (3, 2), (4, 3), (5, 6))
  before.go_to(cue)
  after = before.regrouped(crowded(headings, [false, true]))
  expect after.charts() == [:bars(1), :ring(1), :ring(1), :bars(0), :crossed(0, 1)]
  expect after.cue == expected
}

// Each # in `row` is the person's number.
fn numbered(headings: Str, row: Str, people: Int) -> Text {
  "{headings}\n" + List.filled_by(people, who => row.replace("#", "{who}")).join("\n")
}

test "a namesake that only fits once it's regrouped is followed too, with its regrouping" {
  aliases = List.filled_by(9, i => regrouping.Alias { written: "Cause {i}", counts_as: "Other" })
  on_field =
    survey.read(numbered("Why?,Why?", "Cause #,Reason #", 20), [regrouping.Regrouping { aliases }])
  text = each(
    numbered("Why?,Why?,Hand", "Cause #,Reason #,Left", 21),
    numbered("Why?,Hand,Why?", "Reason #,Left,Cause #", 21),
    numbered("Hand,Why?", "Left,Cause #", 21),
  )
  offered = columns.questions_in(sheets.read(text))
  next = survey.read(text, Draft().regroupings(pairing.Pairing(on_field, offered)))
  after = Show(on_field, [:ring(0)]).with_survey(next)
  expect sights(after)[0] == (:ring, ["Cause 0"]) and after.asked.questions.size == 2
}

fn asking(text: Str, choices: [List<regrouping.Name>]) -> Survey {
  survey.read(text, choices.map(it => regrouping.Regrouping { choices: it }))
}

fn titles(running: Show) -> Text {
  running.charts().map(it => it.title(running.asked)).join(", ")
}

test "a choice's charts go by its column and its text, and not by its title or who ticked it" {
  text = "Clubs\tClubs: Art\nArt; Band\tArt\nGolf\tNot Art"
  before = Show(asking(text, [["Art", "Band"]]), [:ring(1), :ring(2), :bars(3)])
  expect before.with_survey(asking(text, [["BAND"]])).charts() == [:ring(1), :bars(2)]
  expect titles(before.with_survey(asking("Teams\nArt; Band\nGolf", [["Band", "Art"]])))
    == "Teams: Art, Teams: Band"
}

test "a choice stays charted when its question stops fitting, and when nobody ticks it" {
  before = Show(asking("Clubs\nClub 1", [["Club 1"]]), [:bars(0), :ring(1)])
  next = asking("Clubs\n" + List.filled_by(17, i => "Club {i + 2}").join("\n"), [["Club 1"]])
  expect before.with_survey(next).charts() == [:ring(0)]
    and next.questions[0].labels() == ["Not Club 1"]
}

test "stored choices are ignored where there's no question" {
  next = asking("Name,ID,Empty,Pet\nAl,7,,Dog", [["Al"], ["7"], ["x"], ["Dog"], ["y"]])
  expect next.questions.map(it => it.title) == ["Pet", "Pet: Dog"]
}
