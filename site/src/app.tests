import test_tabs { css, open_tab }

with test_tabs

test "the stadium has a night sky and green grass" {
  tab = open_tab("/")
  stage = tab.bounding_box(css("#stadium"))
  sky = tab.color_at(css("#stadium"), stage.width * 0.52, 2.0)
  grass = tab.color_at(css("#stadium"), stage.width * 0.52, stage.height * 0.6)
  expect sky.b > sky.g and grass.g > grass.b
}
