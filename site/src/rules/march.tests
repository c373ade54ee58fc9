import ./survey

test "everyone leaves together, walks a straight line and halts on their spot" {
  starts = [Point { x: 1420, y: 1270 }, Point { x: 2080, y: 270 }]
  walk = March(Scene(survey.read("Pet\nDog\nCat"), :bars(0), starts), 100.0)
  expect walk.seconds == 4.0 * seconds_per_beat
  expect walk.points(0.0) == starts
  expect walk.points(walk.seconds / 2.0) == [Point { x: 1420, y: 770 }, Point { x: 2130, y: 270 }]
  expect walk.points(walk.seconds) == walk.scene.ends and walk.points(99.0) == walk.scene.ends
}
