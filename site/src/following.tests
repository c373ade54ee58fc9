import test_tabs { BoundingBox, BrowserTab, css, wait }
import ./helpers {
  choose_act, click_field, fruit_survey, named_survey, open_page, paint_at, paste_survey,
  point_at_field,
}

with test_tabs

// Bo is alone in the middle bar, at (1800, 270) on the field, and Cy is in the blanks' bar, at
// (2560, 270). In the picture their feet are 720 down, and they're 74 tall.
const bo = 800.0
const cy = 1113.0
const chest = 686.0
const above_hat = 625.0

fn fruit_bars() -> BrowserTab {
  tab = open_page()
  paste_survey(tab, fruit_survey)
  wait(4s)
  tab
}

// How opaque the plume is at a point of the camera's picture.
fn plume_at(tab: BrowserTab, x: F64, y: F64) -> Int {
  if tab.count(css("#plume")) == 0 { return 0 }
  scale = tab.bounding_box(css("#band")).width / 1600.0
  tab.color_at(css("#plume"), x * scale, y * scale).a
}

fn follow_by_name(tab: BrowserTab, name: Str) {
  tab.click("Find by name")
  tab.type(css("dialog input[type=search]"), name)
  wait(1s)
  tab.click(name)
  expect tab.is_visible("Following {name}")
}

test "a click puts the plume on one marcher, moves it to another, and takes it off" {
  tab = fruit_bars()
  point_at_field(tab, bo, chest)
  expect tab.texts(css(".tag")) == ["Bo"] and plume_at(tab, bo, above_hat) == 0
  click_field(tab, bo, chest)
  expect tab.is_visible("Following Bo") and plume_at(tab, bo, above_hat) == 255

  click_field(tab, cy, chest)
  expect plume_at(tab, bo, above_hat) == 0 and plume_at(tab, cy, above_hat) == 255
  click_field(tab, 100.0, 300.0)
  expect tab.texts(css(".tag")) == ["Cy"]
  click_field(tab, cy, chest)
  expect tab.is_visible("Follow one person") and plume_at(tab, cy, above_hat) == 0
}

test "the story has the person's answer in every chart" {
  tab = fruit_bars()
  click_field(tab, cy, chest)
  expect tab.texts(css(".story button"))
    == ["(blank) the only one", "Right with 2 others", "(blank) + Right the only one"]
  tab.click(css(".story button", text: "Right with 2 others"))
  expect tab.texts(css(".cue")) == ["Chart 2 of 3"]
}

test "the plume comes back with its wearer, however the marches are interrupted" {
  tab = fruit_bars()
  click_field(tab, cy, chest)
  for number in [3, 2, 1] {
    choose_act(tab, number)
    wait(800ms)
  }

  expect plume_at(tab, cy, above_hat) < 255
  wait(4s)
  expect plume_at(tab, cy, above_hat) == 255 and tab.texts(css(".tag")) == ["Cy"]
}

test "the plume stays with its name when rows are removed, and comes off with its own row" {
  tab = fruit_bars()
  click_field(tab, cy, chest)
  paste_survey(tab, "Name,Fruit\nCy,Fig\nDi,Fig")
  expect tab.is_visible("Following Cy")
  tab.click("Pick at random")
  expect tab.is_visible("Following Di")
  paste_survey(tab, "Name,Fruit\nCy,Fig")
  expect tab.is_visible("Follow one person")
}

test "the plume isn't handed to whoever takes over a nameless person's row" {
  tab = open_page()
  paste_survey(tab, "Fruit\nMango\nApple\nFig")
  wait(4s)
  click_field(tab, bo, chest)
  paste_survey(tab, "Fruit\nPear\nApple\nFig\nFig")
  expect tab.is_visible("Following Marcher 2")
  paste_survey(tab, "Fruit\nApple\nFig\nFig")
  expect tab.is_visible("Follow one person")
}

test "the example's Maya isn't the Maya in your class" {
  tab = open_page()
  follow_by_name(tab, "Maya")
  paste_survey(tab, "Name,Fruit\nMaya,Fig")
  expect tab.is_visible("Follow one person")
  follow_by_name(tab, "Maya")
  tab.click("Forget it")
  tab.click("Forget the survey")
  expect tab.is_visible("Follow one person")
}

test "the plume stays on while the show is changed, here or in another tab, and played to its end" {
  set_time_limit(2m)
  tab = fruit_bars()
  click_field(tab, cy, chest)
  open_page().click("Remove Hand")
  for button in ["Ring", "Add a chart", "Remove Fruit", "Previous chart", "Play the show"] {
    tab.click(button)
    expect tab.texts(css(".tag")) == ["Cy"]
  }

  wait(20s)
  expect tab.texts(css(".cue")) == ["Finale"] and tab.texts(css(".tag")) == ["Cy"]
}

test "the roster finds someone by name, with their group in the chart that's showing" {
  tab = open_page()
  choose_act(tab, 5)
  tab.click("Find by name")
  expect tab.is_focused(css("dialog input[type=search]"))
  tab.type(css("dialog input[type=search]"), "maya")
  wait(1s)
  expect tab.texts(css("tbody td")) == ["Maya", "Night owl + Sometimes"]
  tab.click("Maya")
  expect tab.is_visible("Following Maya") and tab.count(css("dialog")) == 0
  expect tab.texts(css(".story [aria-current=true]")) == ["Night owl + Sometimes with 15 others"]
}

test "the trail and the name tag are the wearer's own" {
  tab = fruit_bars()
  click_field(tab, cy, chest)

  // These are halfway along Cy's route and Ada's.
  expect paint_at(tab, 963.8, 602.6).a > 0 and paint_at(tab, 607.3, 577.0).a == 0
  (stage, tag) = (tab.bounding_box(css("#band")), tab.bounding_box(css(".tag")))
  expect (tag.x + tag.width / 2.0 - stage.x - cy * stage.width / 1600.0).abs() < 1.0
}

test "whoever wears the plume in a ring, it's painted in front of the signs" {
  set_time_limit(3m)
  sizes: List<(Text, Size)> = [
    ("Pizza", 7), ("Sushi", 3), ("Tacos", 3), ("Pasta", 2), ("Other", 12), ("", 1),
  ]
  tab = open_page()
  tab.resize(1280, 800)
  paste_survey(
    tab,
    named_survey("Food", sizes.flat_map(((food, count)) => List.filled(count, food))),
  )
  tab.click("Ring")
  wait(4s)

  var over_a_sign = 0
  for number in 1..=28 {
    follow_by_name(tab, "P{number}")
    for button in ["Present", "Stop presenting"] {
      (stage, tag) = (tab.bounding_box(css("#band")), tab.bounding_box(css(".tag")))
      scale = stage.width / 1600.0
      middle = BoundingBox {
        x: tag.x + tag.width / 2.0,
        y: tag.y + tag.height + 24.0 * scale,
        width: 1.0,
        height: 1.0,
      }

      expect plume_at(tab, (middle.x - stage.x) / scale, (middle.y - stage.y) / scale) == 255
      expect tab.count(css(".signs ~ #plume")) == 1
      if tab.bounding_boxes(css(".sign")).any(sign => sign.overlaps(middle)) { over_a_sign += 1 }
      tab.click(button)
    }
  }

  expect over_a_sign > 0
}
