import test_tabs { css, wait }
import ./helpers { acts, choose_act, open_page, scoreboard }

with test_tabs

test "the show plays every chart in order, stops at the finale, and can be played again" {
  set_time_limit(2m)
  tab = open_page()
  var seen: List<Text> = [scoreboard(tab)]
  tab.click("Play the show")
  for _ in 0..22 {
    if seen.last() != scoreboard(tab) { seen.push(scoreboard(tab)) }
    wait(3s)
  }

  expect seen == acts(tab) + ["Thank you!"]
  tab.click("Play the show")
  expect scoreboard(tab) == "The band takes the field" and tab.is_visible("Pause here")
}

test "pausing, or changing a chart, keeps the band on that chart" {
  tab = open_page()
  tab.click("Play the show")
  tab.click(each("Pause here", "Ring"))
  wait(12s)
  expect tab.texts(css(".cue")) == ["Chart 1 of 7"]
  tab.click("Play the show")
  expect tab.texts(css(".cue")) == ["Chart 2 of 7"]
}

test "the keys step through the show, and stop at its ends" {
  tab = open_page()
  for key in ["left", "pageup"] { tab.press(key) }
  expect tab.texts(css(".cue")) == ["Opening"] and tab.is_disabled("Previous chart")
  choose_act(tab, 7)
  for key in ["pagedown", "right"] { tab.press(key) }
  expect tab.texts(css(".cue")) == ["Finale"] and tab.is_disabled("Next chart")
  tab.click("Previous chart")
  expect scoreboard(tab) == "Does pineapple belong on pizza?"
  tab.press("p")
  expect tab.is_visible("Pause here")
}

test "an arrow key in the list of questions doesn't also leave the chart" {
  tab = open_page()
  tab.press_in("Question", "right")
  expect tab.texts(css(".cue")) == ["Chart 1 of 7"]
}

test "the drums start off, and can play through a march" {
  tab = open_page()
  expect tab.attribute("Drums", "aria-pressed") == "false"
  tab.click("Drums")
  wait(4s)
  expect tab.attribute("Drums", "aria-pressed") == "true"
  tab.press("d")
  expect tab.attribute("Drums", "aria-pressed") == "false"
}

test "presenting gives the window to the stage, until Escape" {
  tab = open_page()
  before = tab.bounding_box(css("#band"))
  tab.click("Present")
  expect tab.bounding_box(css("#band")).width > before.width and not tab.is_visible("Add a chart")
  tab.press("right")
  expect scoreboard(tab) == "How do you get to school?"
  tab.press("escape")
  expect tab.is_visible("Add a chart") and tab.is_visible("Present")
}

test "a chart that comes twice in a row is held twice, and the show goes on" {
  tab = open_page()
  tab.type("Question", "How do you get to school?")
  tab.click("Ring")
  wait(8s)
  tab.click("Play the show")
  wait(3s)
  expect tab.texts(css(".cue")) == ["Chart 2 of 7"]
  wait(2s)
  expect tab.texts(css(".cue")) == ["Chart 3 of 7"]
}
