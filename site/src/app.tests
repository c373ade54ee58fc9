import test_tabs { BrowserTab, TestColor, css, open_tab, wait }

with test_tabs

test "the stadium has a night sky and green grass" {
  tab = open_tab("/")
  stage = tab.bounding_box(css("#stadium"))
  sky = tab.color_at(css("#stadium"), stage.width * 0.52, 2.0)
  grass = tab.color_at(css("#stadium"), stage.width * 0.52, stage.height * 0.6)
  expect sky.b > sky.g and grass.g > grass.b
}

// The color of the band's canvas at a point of the camera's picture, which is 1600 by 900.
fn paint_at(tab: BrowserTab, x: F64, y: F64) -> TestColor {
  scale = tab.bounding_box(css("#band")).width / 1600.0
  tab.color_at(css("#band"), x * scale, y * scale)
}

test "choosing a question paints its first bar in red" {
  tab = open_tab("/")
  expect paint_at(tab, 240.0, 740.0).a == 0
  tab.click("Which pet is the best?")
  wait(4s)
  bar = paint_at(tab, 240.0, 740.0)
  expect bar.r > bar.g + 40
}

test "the signs give each answer's count and share, with blanks last" {
  tab = open_tab("/")
  tab.click("Which pet is the best?")
  expect tab.texts(css(".scoreboard")) == ["Which pet is the best?"]
  expect tab.texts(css(".sign")) == [
    "Dog 23 · 32%", "Cat 20 · 28%", "Axolotl 12 · 17%", "Rabbit 8 · 11%", "Goldfish 7 · 10%",
    "(blank) 2 · 3%",
  ]
}

test "a crossed table counts each pair of answers" {
  tab = open_tab("/")
  tab.click("Table 4")
  expect tab.texts(css(".cell b")).join(" ") == "12 7 5 3 2 0 3 9 3 2 4 2 6 4 4 3 1 0 2 0 0 0 0 0"
}
