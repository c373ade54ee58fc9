import test_tabs { css, wait }
import ./helpers { acts, cells, choose_act, open_page, paint_at, scoreboard, signs }

with test_tabs

test "the stadium has a night sky and green grass" {
  tab = open_page()
  stage = tab.bounding_box(css("#stadium"))
  sky = tab.color_at(css("#stadium"), stage.width * 0.52, 2.0)
  grass = tab.color_at(css("#stadium"), stage.width * 0.52, stage.height * 0.6)
  expect sky.b > sky.g and grass.g > grass.b
}

test "the band marches into the first chart by itself, and its first bar is red" {
  tab = open_page()
  expect paint_at(tab, 240.0, 740.0).a == 0
  wait(4s)
  bar = paint_at(tab, 240.0, 740.0)
  expect bar.r > bar.g + 40
}

test "the signs give each answer's count and share, with blanks last" {
  tab = open_page()
  expect scoreboard(tab) == "Which pet is the best?"
  pets = "Dog: 23 · 32%, Cat: 20 · 28%, Axolotl: 12 · 17%, Rabbit: 8 · 11%, Goldfish: 7 · 10%"
  expect signs(tab) == "{pets}, (blank): 2 · 3%"
  tab.click("Ring")
  expect signs(tab) == "{pets}, (blank): 2 · 3%"
  tab.type("Question", "Early bird or night owl?")
  expect signs(tab) == "Night owl: 49 · 68%, Early bird: 23 · 32%"
  expect tab.attribute("Ring", "aria-pressed") == "true" and acts(tab)[0] == scoreboard(tab)
}

test "a crossed table counts each pair of answers" {
  tab = open_page()
  choose_act(tab, 4)
  tab.click("Crossed table")
  tab.type("Crossed with", "Which pet is the best?")
  expect cells(tab) == "12 7 5 3 2 0 3 9 3 2 4 2 6 4 4 3 1 0 2 0 0 0 0 0"
}

test "crossing a question with itself turns the table around instead" {
  tab = open_page()
  choose_act(tab, 5)
  expect cells(tab) == "26 16 5 2 3 7 13 0"
  tab.type("Crossed with", "Early bird or night owl?")
  expect scoreboard(tab) == "Do you eat breakfast? × Early bird or night owl?"
  expect cells(tab) == "26 3 16 7 5 13 2 0"
  expect signs(tab)
    .ends_with("Always: 18 · 25%, (blank): 2 · 3%, Night owl: 49 · 68%, Early bird: 23 · 32%")
}

test "every chart can be removed, and one added again" {
  tab = open_page()
  for title in acts(tab) { tab.click("Remove {title}") }
  expect tab.is_visible("There are no charts. Add one, and the band will form it.")
  expect scoreboard(tab) == "The band takes the field" and signs(tab) == ""
  tab.click("Add a chart")
  expect acts(tab) == ["Which pet is the best?"] and scoreboard(tab) == acts(tab)[0]
}

test "a chart can be moved down the show, and stays on the field" {
  tab = open_page()
  tab.focus(css(".acts li:nth-of-type(1) button:not(.go):not(.icon)"))
  for key in ["space", "down", "space"] { tab.press(key) }
  expect acts(tab)[..2] == ["How do you get to school?", "Which pet is the best?"]
  expect scoreboard(tab) == "Which pet is the best?"
  tab.reload()
  expect acts(tab)[0] == "How do you get to school?"
}

// The four start at y = 960, with x from 1560 to 2040. Bo walks 694.6 inches and Cy 968.8. Ada and
// Di walk 742.5 and 1214.9, where in sheet order they'd walk 864.0 and 1131.8.
test "the distance is that of the routes, which can be drawn" {
  tab = open_page()
  helpers.paste_survey(tab, helpers.fruit_survey)
  expect tab.texts(css(".distance strong")) == ["101 yards", "102 yards"]
  wait(3s)

  // This is halfway along Cy's route, at (2220, 615) on the field.
  expect paint_at(tab, 963.8, 602.6).a == 0
  tab.click("Show routes")
  expect paint_at(tab, 963.8, 602.6).a > 0
}

// The front marchers of the three bars have the tops of their hats 649 down the picture. Their
// signs are nearer, and so a little further from the middle.
test "each bar stands over its own sign, in hats of that sign's color" {
  tab = open_page()
  helpers.paste_survey(tab, helpers.fruit_survey)
  wait(3s)
  stage = tab.bounding_box(css("#band"))
  for i, (x, sign_x) in [(487.0, 483.2), (800.0, 800.0), (1113.0, 1116.8)] {
    sign = css(".sign:nth-of-type({i + 1})")
    (box, hat) = (tab.bounding_box(sign), paint_at(tab, x - 4.0, 649.0))
    expect (box.x + box.width / 2.0 - stage.x - sign_x * stage.width / 1600.0).abs() < 1.0
    expect tab.attribute(sign, "style")?.contains("rgb({hat.r}, {hat.g}, {hat.b})") == true
  }
}

test "for someone who prefers less motion, the page opens with the chart formed" {
  tab = open_page()
  tab.set_reduced_motion(true)
  tab.reload()
  expect paint_at(tab, 240.0, 740.0).a > 0
}

test "clicking around at random breaks nothing" {
  set_time_limit(3m)
  tab = open_page()
  tab.run_random_steps(60)
  tab.visit("/")
  expect scoreboard(tab) != ""
}
