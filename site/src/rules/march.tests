fn pets() -> Survey { survey.read("Pet\nDog\nCat") }

fn into_bars() -> March {
  March.standing(Scene.at_attention(pets())).then(pets(), :bars(0), 0.0)
}

fn spell(points: [Point]) -> Text { points.map(point => "{point.x},{point.y}").join(" ") }

test "everyone leaves together, walks a straight line and halts on their spot" {
  walk = into_bars()
  expect walk.seconds == 4.0 * seconds_per_beat
  expect spell(walk.points(0.0)) == "1720,960 1880,960"
  expect spell(walk.points(walk.seconds / 2.0)) == "1570,615 2030,615"
  expect walk.points(walk.seconds) == walk.scene.ends and walk.points(99.0) == walk.scene.ends
}

test "a march that's cut short goes on from where everyone had got to" {
  first = into_bars()
  second = first.then(pets(), :opening, first.seconds / 2.0)
  expect spell(second.points(0.0)) == "1570,615 2030,615"
  expect second.stops_of(1).map(place => place.x) == [1880.0, 2030.0]

  // Leaving the opening starts a new trail.
  expect second.then(pets(), :ring(0), 99.0).stops_of(1).size == 1
}
