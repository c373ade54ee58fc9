// Getting a survey into the form, and from there onto the field.
import test_tabs { css }
import ./helpers {
  acts, cells, chart_at, choose_act, fruit_survey, named_survey, open_page, paste_survey,
  scoreboard, signs, tallies, tallies_of, warnings,
}

with test_tabs

test "a pasted survey is previewed, and then takes the field" {
  tab = open_page()
  tab.click("Play the show")
  tab.click("Paste your survey")
  expect tab.is_disabled("Take the field")
  tab.paste("Survey results", fruit_survey)
  expect tab.texts(css(".preview strong")) == ["4 marchers, 2 questions"]
  expect tab.texts(css(".preview .question"))
    == ["Fruit Mango · Apple · (blank)", "Hand Right · Left"]
  tab.click("Take the field")
  expect acts(tab) == ["Fruit", "Hand", "Fruit × Hand"] and tab.is_visible("Play the show")
  expect signs(tab) == "Mango: 2 · 50%, Apple: 1 · 25%, (blank): 1 · 25%"
  choose_act(tab, 3)
  expect cells(tab) == "1 1 1 0 1 0"
}

test "the example in README.md gives the charts and counts that it says" {
  set_time_limit(2m)
  tab = open_page()
  paste_survey(
    tab,
    "Name,Pet,Hand\nAda,Dog,Left\nBo,Cat,Right\nCy,dog,Right\nDi,Dgo,Right\nEve,,Left\nFlo,Cat,Right\n",
  )
  pets = "Dog 2, Cat 2, Dgo 1, (blank) 1"
  expect acts(tab).size == 3 and chart_at(tab, 1) == "Bars of Pet = {pets}"
  expect chart_at(tab, 2) == "Ring of Hand = Right 4, Left 2"
  expect chart_at(tab, 3) == "Crossed table of Pet × Hand = {pets}, Right 4, Left 2"
  expect cells(tab) == "1 1 2 0 1 0 0 1"

  choose_act(tab, 1)
  for control in ["Regroup the answers to Pet", "Group Dgo"] { tab.click(control) }
  tab.type("Count as", "Dog")
  for button in ["Count them", "Take the field"] { tab.click(button) }
  expect tallies(tab) == "Dog 3, Cat 2, (blank) 1"
}

test "days and degrees of agreement take the field in their own order" {
  tab = open_page()
  paste_survey(tab, named_survey("Day\tMood", [
    "Friday\tAgree",
    "Monday\tStrongly disagree",
    "Friday\tAgree",
    "Wednesday\tNeutral",
    "Any day\tAgree",
  ]))
  expect tallies_of(tab, "Day") == "Monday 1, Wednesday 1, Friday 2, Any day 1"
  expect tallies_of(tab, "Mood") == "Strongly disagree 1, Neutral 1, Agree 3"
}

test "a mistake is explained, and closing keeps both the show and the draft" {
  tab = open_page()
  tab.click("Paste your survey")
  tab.type("Survey results", "a,p\n1,2,3")
  expect tab.has_text(css(".preview"), "Line 2 has more answers")
    and tab.is_disabled("Take the field")
  tab.press("escape")
  expect scoreboard(tab) == "Which pet is the best?" and tab.is_visible("Play the show")
  tab.click("Paste your survey")
  expect tab.value("Survey results") == "a,p\n1,2,3"
}

test "a survey that's being typed isn't replaced by another tab's" {
  (tab, other) = (open_page(), open_page())
  tab.click("Paste your survey")
  tab.type("Survey results", "Pet\nDog")
  paste_survey(other, fruit_survey)
  expect tab.value("Survey results") == "Pet\nDog"
}

type Move = write | close_and_reopen | paste_elsewhere | forget_elsewhere

test "the box has what was typed until the survey is forgotten, and otherwise the survey" {
  set_time_limit(3m)
  moves = [Move.paste_elsewhere, each(Move.all), each(Move.all), Move.paste_elsewhere]
  (tab, other) = (open_page(), open_page())
  var typed: Text? = none, saved = ""
  tab.click("Paste your survey")
  for i, move in moves {
    match move {
      :write => {
        typed = "Pet {i}"
        tab.type("Survey results", "Pet {i}")
      }
      :close_and_reopen => {
        tab.click("Close")
        tab.click(if saved.is_empty() { "Paste your survey" } else { "Edit your survey" })
      }
      :paste_elsewhere => {
        saved = "Age\n{i}"
        paste_survey(other, saved)
      }
      :forget_elsewhere if saved.is_empty() => continue
      :forget_elsewhere => {
        other.click("Forget it")
        other.click("Forget the survey")
        (typed, saved) = (none, "")
      }
    }

    expect tab.value("Survey results") == (typed else saved)
  }
}

test "a file can be opened if it's text, and a lone question can't be crossed" {
  tab = open_page()
  tab.add_file("class.xlsx", "application/zip", [0x50, 0x4b, 0xff, 0xfe])
  tab.add_file("class.csv", "text/csv", "Timestamp,Fruit\n9:00,Fig".bytes)
  tab.click("Paste your survey")
  tab.drop_files("Survey results", ["class.xlsx"])
  expect tab.has_text(css(".preview"), "That file isn't plain text.")
  tab.drop_files("Survey results", ["class.csv"])
  expect warnings(tab) == ["“Timestamp” is left out, since it isn't a question."]
  tab.click("Take the field")
  expect signs(tab) == "Fig: 1 · 100%" and tab.is_disabled("Crossed table")
}
