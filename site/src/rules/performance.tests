import ../drawing/signs
import ../formations/checks
import ./regrouping { Alias, Regrouping }
import ./survey

const people: List<List<Text>> = [
  ["Dog", "Left", "Soup"],
  ["Cat", "Right", "Pie"],
  ["Dog", "", "Rice"],
  ["", "Right", "Pie"],
  ["Dog", "Right", "Pie"],
  ["Fish", "Left", "Soup"],
]

fn opening_night() -> Performance {
  asked = survey.read("Pet,Hand,Lunch\n" + people.map(row => row.join(",")).join("\n"))
  Performance(Show(asked, [:bars(0), :ring(1), :crossed(2, 0)]))
}

// With so few numbers, most steps name an act or a question that exists.
type Few = Size where it <= 3

type Step =
  | go_to(Few)
  | go_to_act(Few)
  | add
  | bars(Few)
  | ring(Few)
  | crossed(Few, Few)
  | remove(Few)
  | move(Few, Few)

fn Step.direction(self) -> Direction {
  match self {
    :go_to(cue) => :go_to(cue)
    :go_to_act(id) => :go_to_act(id)
    :add => :add_act
    :bars(question) => :change_chart(:bars(question))
    :ring(question) => :change_chart(:ring(question))
    :crossed(rows, columns) => :change_chart(:crossed(rows, columns))
    :remove(id) => :remove_act(id)
    :move(id, to) => :move_act(id, to)
  }
}

// This goes by what the audience sees: where each marcher halts, and the sign for that paint.
fn expect_true_signs(given: Performance) {
  questions = given.running.current_chart().questions()
  halts = List.filled_by(people.size, who => given.walk.place_of(who, 4.0))
  expect Set.of(halts.map(place => place.nearest_point())).size == people.size
  if questions.is_empty() { return }

  said =
    people.map(row => questions.map(i => if row[i] == "" { "(blank)" } else { row[i] }).join(" + "))
  shown = signs.for_scene(given.walk.scene, given.running.asked)
  for who, halt in halts {
    paint = given.walk.scene.layout.plots.find_where(plot => checks.is_inside(halt, plot.outline))
      else panic("off the paint")
    sign = shown.first_where(
      it => it.post.subject == if questions.size == 1 { :answer(paint) } else { :group(paint) }
    ) else panic("no sign")
    expect sign.label == said[who] and sign.count == said.count(other => other == said[who])
  }
}

test "after any use of the controls, everyone halts by the sign for their own answer" (
  steps: List<(Step, Few)>,
) {
  var given = opening_night()
  for (step, seconds) in steps {
    _ = given.obey(step.direction(), F64(seconds))
    expect_true_signs(given)
  }
}

test "a regrouped band sets off from where it stands, with the plume on the same person" {
  var given = opening_night()
  given.put_plume_on(5)
  _ = given.obey(:go_to(1), 0.0)
  elapsed = each(0.7, 4.0)
  stood = List.filled_by(people.size, who => given.walk.place_of(who, elapsed).nearest_point())

  joined = Regrouping { aliases: [Alias { written: "Fish", counts_as: "Cat" }] }
  given.regroup(survey.from_sheets(given.running.asked.source, [joined]), elapsed)
  expect given.walk.scene.starts == stood and given.wearer == 5 and given.running.cue == 1
  expect signs.for_scene(given.walk.scene, given.running.asked).map(it => "{it.label}={it.count}")
    == ["Dog=3", "Cat=2", "(blank)=1"]
}
