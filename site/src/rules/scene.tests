test "each marcher takes the nearer spot in their own bar" {
  asked = survey.read("Pet\nDog\n\ndog\n")
  starts = [Point { x: 1420, y: 430 }, Point { x: 2180, y: 630 }, Point { x: 1420, y: 90 }]
  scene = Scene(asked, :bars(0), starts)
  expect [0, 1, 2].map(marcher => scene.label_of(marcher).words()) == ["Dog", "(blank)", "Dog"]
  expect scene.ends.map(end => "{end.x},{end.y}") == ["1420,430", "2180,270", "1420,270"]
  expect scene.total() == (0 + 360 + 180) * 1000
  expect scene.unplanned_total() == (160 + 360 + 340) * 1000
}

test "a band that's already in the chart doesn't move" {
  asked = survey.read("Pet\n{"Dog\nCat\nDog\n\n".repeat(12)}")
  opening = Scene.at_attention(asked)
  expect opening.total() == 0
  formed = Scene(asked, :bars(0), opening.ends)
  expect Scene(asked, :bars(0), formed.ends).ends == formed.ends
}
