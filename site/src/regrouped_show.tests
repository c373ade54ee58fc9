// What regrouping does to the show, and to what's saved.
import test_tabs { BrowserTab, css, wait }
import ./helpers {
  acts, beside_hand, choose_act, count_as, edit_to, foods, four_foods, fruit_survey, go_to, hand,
  named_survey, open_page, paste_survey, scoreboard, tallies, tidy_foods, use_tool, warnings,
  with_four_foods, with_tidy_foods,
}

with test_tabs

test "a question that comes to fit is charted after the one on the field" {
  tab = with_tidy_foods()
  expect acts(tab) == ["Hand", "Food", "Food × Hand"] and scoreboard(tab) == "Hand"
  expect tab.is_visible("Following P4")
  choose_act(tab, 2)
  rare = foods()[10..22].map(food => "{food} 1").join(", ")
  expect tallies(tab) == "Pizza 7, Sushi 3, Tacos 3, Pasta 2, {rare}, (blank) 1"
}

fn whereabouts(tab: BrowserTab) -> Text { tab.texts(css(".whereabouts")).join("|") }

test "the page says what the plumed person wrote, but the audience only sees their group" {
  set_time_limit(2m)
  tab = with_tidy_foods()
  expect whereabouts(tab) == "P4 is in Right."
  choose_act(tab, 2)
  expect whereabouts(tab) == "P4 is in Pizza, and wrote “piza”." and tab.screen().contains("piza")
  tab.click("Present")
  for caption in ["P4 is in Pizza", "P4 is in Pizza + Right", "Following P4"] {
    expect whereabouts(tab) == caption and tab.is_visible(caption)
    expect not tab.screen().contains("piza")
    tab.press("right")
  }

  tab.click("Stop presenting")
  choose_act(tab, 3)
  expect whereabouts(tab) == "P4 is in Pizza + Right, and wrote “piza”."
  for button in ["Find by name", "P2"] { tab.click(button) }
  expect whereabouts(tab) == "P2 is in Pizza + Right."
}

test "in a table, it says what they wrote for both questions" {
  set_time_limit(2m)
  tab = open_page()
  edit_to(tab, named_survey("Pet\tHand", ["Dog\tLeft", "Dgo\tLfet", "Cat\tRight"]))
  for (title, typo, name) in [("Pet", "Dgo", "Dog"), ("Hand", "Lfet", "Left")] {
    tab.click("Regroup {title}")
    count_as(tab, ["Group {typo}"], name)
    tab.click("Back to the survey")
  }

  for button in ["Take the field", "Find by name", "P2"] { tab.click(button) }
  go_to(tab, "Pet × Hand")
  expect whereabouts(tab) == "P2 is in Dog + Left, and wrote “Dgo” and “Lfet”."
  tab.click("Present")
  expect whereabouts(tab) == "P2 is in Dog + Left"
}

test "after regrouping, the same chart shows and the band sets off from where it stood" {
  set_time_limit(2m)
  tab = with_four_foods()
  expect tab.count(css(".sign")) == 17
  stood = tab.bounding_box(css(".tag")).x
  tab.click("Take the field")
  expect tab.texts(css(".cue")) == ["Chart 2 of 3"] and tallies(tab) == four_foods
  expect (tab.bounding_box(css(".tag")).x - stood).abs() < 1.0
  wait(4s)
  expect (tab.bounding_box(css(".tag")).x - stood).abs() > 10.0 and tab.is_visible("Following P4")
  tab.click("Edit your survey")
  expect tab.value("Survey results") == beside_hand("Food", foods())
}

test "forgetting erases the regrouping, both saved and drafted" {
  set_time_limit(2m)
  tab = with_four_foods()
  tab.press("escape")
  tab.click("Close")
  expect tab.stored(:local, "show")?.contains("counts_as") == true
  for button in ["Forget it", "Forget the survey"] { tab.click(button) }
  expect ["show", "show.unread", "show.replaced"].all(key => tab.stored(:local, key) is none)
  paste_survey(tab, beside_hand("Food", foods()))
  expect acts(tab) == ["Hand"]
}

test "a draft's regrouping isn't shown or saved, and waits beside another tab's" {
  (tab, other) = (open_page(), open_page())
  paste_survey(tab, fruit_survey)
  tab.click("Regroup the answers to Fruit")
  count_as(tab, ["Group Apple"], "Pome")
  expect tallies(tab) == "Mango 2, Apple 1, (blank) 1"

  choose_act(other, 3)
  other.click("Regroup the answers to Hand")
  count_as(other, ["Group Left"], "Lefty")
  other.click("Take the field")
  expect tallies(other) == "Mango 2, Apple 1, (blank) 1, Right 3, Lefty 1"
  expect tab.stored(:local, "show")?.contains("Pome") == false

  tab.click("Take the field")
  choose_act(other, 3)
  expect tallies(other) == "Mango 2, Pome 1, (blank) 1, Right 3, Lefty 1"
}
