fn pets() -> Survey { survey.read("Pet\nDog\nCat") }

fn into_bars() -> March {
  March.standing(Scene.at_attention(pets())).then(pets(), :bars(0), 0.0)
}

fn spell(points: [Point]) -> Text { points.map(point => "{point.x},{point.y}").join(" ") }

test "everyone leaves together, walks a straight line and halts on their spot" {
  walk = into_bars()
  expect walk.seconds == 4.0 * seconds_per_beat
  expect spell(walk.points(0.0)) == "1720,960 1880,960"
  expect spell(walk.points(walk.seconds / 2.0)) == "1570,615 2030,615"
  expect walk.points(walk.seconds) == walk.scene.ends and walk.points(99.0) == walk.scene.ends
}

test "a march that's cut short goes on from where everyone had got to" {
  first = into_bars()
  second = first.then(pets(), :opening, first.seconds / 2.0)
  expect spell(second.points(0.0)) == "1570,615 2030,615"
  expect second.stops_of(1).map(place => place.x) == [1880.0, 2030.0]

  // Leaving the opening starts a new trail.
  expect second.then(pets(), :ring(0), 99.0).stops_of(1).size == 1
}

// These are in hundredths of a second, and the longest march takes 360.
type Pause = Int where 0 <= it <= 400

test "however marches are cut short, everyone keeps to their line and nobody jumps" (
  pauses: List<Pause>,
) {
  asked = survey.read("Pet,Hand\nDog,Left\nCat,Right\nDog,\n,Right\nDog,Right")
  charts: List<Chart> = [:bars(0), :ring(1), :crossed(0, 1), :finale]
  var walk = March.standing(Scene.at_attention(asked))
  for i, pause in pauses {
    elapsed = F64(pause) / 100.0
    next = walk.then(asked, charts[i % charts.size], elapsed)
    share = if walk.seconds == 0.0 { 1.0 } else { min(elapsed / walk.seconds, 1.0) }
    for marcher in 0..asked.names.size {
      (start, end) = (Place.of(walk.scene.starts[marcher]), Place.of(walk.scene.ends[marcher]))
      now = walk.place_of(marcher, elapsed)
      expect (inches(start, now) - share * inches(start, end)).abs() < 0.001
      expect (inches(now, end) - (1.0 - share) * inches(start, end)).abs() < 0.001
      expect inches(now, next.place_of(marcher, 0.0)) < 0.75
    }

    walk = next
  }
}

fn inches(from: Place, to: Place) -> F64 { (to.x - from.x).hypot(to.y - from.y) }
