import ../formations/checks

test "each marcher takes the nearer spot in their own bar" {
  asked = survey.read("Pet\nDog\n\ndog\n")
  starts = [Point { x: 1420, y: 430 }, Point { x: 2180, y: 630 }, Point { x: 1420, y: 90 }]
  scene = Scene(asked, :bars(0), starts)
  expect [0, 1, 2].map(marcher => scene.label_of(marcher).words()) == ["Dog", "(blank)", "Dog"]
  expect scene.ends.map(end => "{end.x},{end.y}") == ["1420,430", "2180,270", "1420,270"]
  expect scene.total() == (0 + 360 + 180) * 1000
  expect scene.unplanned_total() == (160 + 360 + 340) * 1000
}

test "a band that's already in the chart doesn't move" {
  asked = survey.read("Pet\n{"Dog\nCat\nDog\n\n".repeat(12)}")
  opening = Scene.at_attention(asked)
  expect opening.total() == 0
  formed = Scene(asked, :bars(0), opening.ends)
  expect Scene(asked, :bars(0), formed.ends).ends == formed.ends
}

table Reply   | written: Str | meant: Str {
  dog         | "Dog"        | "dog"
  shouted_dog | " DOG "      | "dog"
  cat         | "Cat"        | "cat"
  fish        | "Fish"       | "fish"
  nothing     | ""           | "(blank)"
  spaces      | "  "         | "(blank)"
}

// This goes by what the audience sees, and shares no arithmetic with the routes.
fn expect_rules(scene: Scene, wanted: [Text]) {
  expect scene.ends.size == wanted.size and Set.of(scene.ends).size == wanted.size
  for a, end in scene.ends {
    paint =
      scene.layout.plots.find_where(plot => checks.is_inside(layout.Place.of(end), plot.outline))
    expect scene.grouping.labels[paint else panic("off the paint")].words().lower_ascii()
      == wanted[a]
    for b in 0..a {
      if wanted[a] != wanted[b] { continue }
      saved_by_swap =
        inches(scene, a, a) + inches(scene, b, b) - inches(scene, a, b) - inches(scene, b, a)

      // Each of the two routes was rounded down to a thousandth of an inch.
      expect saved_by_swap < 0.002
    }
  }
}

fn inches(scene: Scene, from: Size, to: Size) -> F64 {
  F64(scene.ends[to].x - scene.starts[from].x).hypot(F64(scene.ends[to].y - scene.starts[from].y))
}

test "from pasted text to painted grass, every chart keeps the rules" (more: List<(Reply, Reply)>) {
  rows = [(Reply.cat, Reply.dog)] + more
  asked = survey.read("Have,Want\n" + rows.map(row => "{row.0.written},{row.1.written}").join("\n"))
  in_bars = Scene(asked, :bars(0), Scene.at_attention(asked).ends)
  expect_rules(in_bars, rows.map(row => "{row.0.meant}"))
  in_ring = Scene(asked, :ring(1), in_bars.ends)
  expect_rules(in_ring, rows.map(row => "{row.1.meant}"))
  in_table = Scene(asked, :crossed(1, 0), in_ring.ends)
  expect_rules(in_table, rows.map(row => "{row.1.meant} + {row.0.meant}"))
}
