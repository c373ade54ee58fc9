// What regrouping does to the show, and to what's saved.
import test_tabs { BrowserTab, css, wait }
import ./helpers {
  acts, beside_hand, choose_act, count_as, foods, fruit_survey, hand, named_survey, open_page,
  paste_survey, scoreboard, tallies, tidy_foods, use_tool, warnings,
}

with test_tabs

// Only Hand is charted at first, and P4 has the plume.
fn with_tidy_foods() -> BrowserTab {
  tab = open_page()
  paste_survey(tab, beside_hand("Food", foods()))
  expect acts(tab) == ["Hand"]
  for button in ["Find by name", "P4", "Edit your survey"] { tab.click(button) }
  tidy_foods(tab)
  tab.click("Take the field")
  tab
}

// This leaves Regroup open, over Food's bars.
fn with_four_foods() -> BrowserTab {
  tab = with_tidy_foods()
  choose_act(tab, 2)
  wait(4s)
  tab.click("Regroup the answers to Food")
  count_as(tab, ["Group icecream"], "Ice cream")
  use_tool(tab, "Keep the largest", "4")
  tab
}

const four_foods = "Pizza 7, Sushi 3, Tacos 3, Pasta 2, Other 12, (blank) 1"

test "a question that comes to fit is charted after the one on the field" {
  tab = with_tidy_foods()
  expect acts(tab) == ["Hand", "Food", "Food × Hand"] and scoreboard(tab) == "Hand"
  expect tab.is_visible("Following P4")
  choose_act(tab, 2)
  rare = foods()[10..22].map(food => "{food} 1").join(", ")
  expect tallies(tab) == "Pizza 7, Sushi 3, Tacos 3, Pasta 2, {rare}, (blank) 1"
}

fn whereabouts(tab: BrowserTab) -> Text { tab.texts(css(".whereabouts")).join("|") }

test "the page says what the plumed person wrote, but the audience only sees their group" {
  set_time_limit(2m)
  tab = with_tidy_foods()
  expect whereabouts(tab) == "P4 is in Right."
  choose_act(tab, 2)
  expect whereabouts(tab) == "P4 is in Pizza, and wrote “piza”." and tab.screen().contains("piza")
  tab.click("Present")
  for caption in ["P4 is in Pizza", "P4 is in Pizza + Right", "Following P4"] {
    expect whereabouts(tab) == caption and tab.is_visible(caption)
    expect not tab.screen().contains("piza")
    tab.press("right")
  }

  tab.click("Stop presenting")
  choose_act(tab, 3)
  expect whereabouts(tab) == "P4 is in Pizza + Right, and wrote “piza”."
  for button in ["Find by name", "P2"] { tab.click(button) }
  expect whereabouts(tab) == "P2 is in Pizza + Right."
}

test "after regrouping, the same chart shows and the band sets off from where it stood" {
  set_time_limit(2m)
  tab = with_four_foods()
  expect tab.count(css(".sign")) == 17
  stood = tab.bounding_box(css(".tag")).x
  tab.click("Take the field")
  expect tab.texts(css(".cue")) == ["Chart 2 of 3"] and tallies(tab) == four_foods
  expect (tab.bounding_box(css(".tag")).x - stood).abs() < 1.0
  wait(4s)
  expect (tab.bounding_box(css(".tag")).x - stood).abs() > 10.0 and tab.is_visible("Following P4")
  tab.click("Edit your survey")
  expect tab.value("Survey results") == beside_hand("Food", foods())
}

// The columns change places, and there are two more people.
fn late_survey() -> Text {
  late = foods() + ["PIZA", "Kebab"]
  named_survey("Hand\tFood", List.filled_by(late.size, i => "{hand(i)}\t{late[i]}"))
}

test "regrouping outlasts a reload and covers late sheets, until it's reset" {
  set_time_limit(2m)
  tab = with_four_foods()
  tab.click("Take the field")
  tab.reload()
  choose_act(tab, 2)
  expect acts(tab) == ["Hand", "Food", "Food × Hand"] and tallies(tab) == four_foods
  paste_survey(tab, late_survey())
  choose_act(tab, 2)
  expect tallies(tab) == "Pizza 8, Sushi 3, Tacos 3, Pasta 2, Kebab 1, Other 12, (blank) 1"

  for button in ["Regroup the answers to Food", "Reset the question", "Back to the survey"] {
    tab.click(button)
  }

  expect warnings(tab) == [
    "“Food” is left out, since it has 20 different answers, and the field has room for 16.",
    "“Food” will lose its charts, but keeps any regrouping.",
  ]
  tab.click("Take the field")
  expect acts(tab) == ["Hand"] and scoreboard(tab) == "Hand"
}

test "forgetting erases the regrouping, both saved and drafted" {
  set_time_limit(2m)
  tab = with_four_foods()
  tab.press("escape")
  tab.click("Close")
  expect tab.stored(:local, "show")?.contains("counts_as") == true
  for button in ["Forget it", "Forget the survey"] { tab.click(button) }
  expect ["show", "show.unread", "show.replaced"].all(key => tab.stored(:local, key) is none)
  paste_survey(tab, beside_hand("Food", foods()))
  expect acts(tab) == ["Hand"]
}

test "a question that stops fitting keeps its regrouping" {
  set_time_limit(2m)
  tab = with_tidy_foods()
  paste_survey(tab, late_survey())
  tab.reload()
  expect acts(tab) == ["Hand"]
  tab.click("Edit your survey")
  expect warnings(tab)
    == ["“Food” is left out, since it has 17 different answers, and the field has room for 16."]
}

test "a draft's regrouping isn't shown or saved, and waits beside another tab's" {
  (tab, other) = (open_page(), open_page())
  paste_survey(tab, fruit_survey)
  tab.click("Regroup the answers to Fruit")
  count_as(tab, ["Group Apple"], "Pome")
  expect tallies(tab) == "Mango 2, Apple 1, (blank) 1"

  choose_act(other, 3)
  other.click("Regroup the answers to Hand")
  count_as(other, ["Group Left"], "Lefty")
  other.click("Take the field")
  expect tallies(other) == "Mango 2, Apple 1, (blank) 1, Right 3, Lefty 1"
  expect tab.stored(:local, "show")?.contains("Pome") == false

  tab.click("Take the field")
  choose_act(other, 3)
  expect tallies(other) == "Mango 2, Pome 1, (blank) 1, Right 3, Lefty 1"
}

test "the chart's button finds its question in an edited draft, and the example has none" {
  tab = open_page()
  expect tab.count(css("aside button", text: "Regroup")) == 0
  paste_survey(tab, fruit_survey)
  expect tab.count(css("aside button", text: "Regroup")) == 1
  tab.click("Edit your survey")
  tab.type("Survey results", "Age\tPet\tFruit\n7\tDog\tFig")
  for button in ["Close", "Regroup the answers to Fruit"] { tab.click(button) }
  expect tab.texts(css(".groups .heading")) == ["Fig 1"]

  tab.click("Back to the survey")
  tab.type("Survey results", "Age\n7")
  for button in ["Close", "Regroup the answers to Fruit"] { tab.click(button) }
  expect warnings(tab) == [
    "“Fruit” can't be found in the text as you've edited it.",
    "Charts, regrouping and choices will be lost for “Fruit” and “Hand” if the band takes the field. "
      + "To keep them, put the text back.",
  ]
  expect tab.value("Survey results") == "Age\n7"
}

test "a question keeps its chart when its namesake has too many answers, and rows and columns change" {
  rows = List.filled_by(21, i => "{if i % 2 == 0 { "Fun" } else { "Easy" }}\tReason {i + 1}")
  tab = open_page()
  paste_survey(tab, named_survey("Why?\tWhy?", rows[..20]))
  tab.click("Ring")
  paste_survey(tab, beside_hand("Why?\tWhy?", rows))
  expect acts(tab) == ["Why?", "Hand", "Why? × Hand"] and scoreboard(tab) == "Why?"
  expect tab.attribute("Ring", "aria-pressed") == "true" and tallies(tab) == "Fun 11, Easy 10"
}
