// What an edit of the survey does to its charts, regrouping and choices.
import test_tabs { BrowserTab, css }
import ./helpers {
  acts, choose_act, count_as, named_survey, open_page, paste_survey, scoreboard, tallies, use_tool,
}

with test_tabs

// Leaves the form open, with this text in it.
fn edit_to(tab: BrowserTab, text: Str) {
  tab.click(
    if tab.is_visible("Edit your survey") { "Edit your survey" } else { "Paste your survey" }
  )
  tab.type("Survey results", text)
}

// A title may be shared, so this goes by position. Name is at 0.
fn regroup_column(tab: BrowserTab, position: Size) { tab.click(css("#regroup-{position}")) }

fn ask(tab: BrowserTab, choice: Str) { use_tool(tab, "Ask about a choice", choice) }

// A chart's shape, title and counts.
fn chart(tab: BrowserTab, number: Int) -> Text {
  choose_act(tab, number)
  shape = tab.texts(css(".segmented [aria-pressed=true]")).join("")
  "{shape} of {scoreboard(tab)} = {tallies(tab)}"
}

test "questions with no headings keep their own work when a column is put before them" {
  set_time_limit(2m)
  rows: List<Text> = ["Dog\tBus", "Dgo\tCar", "Cat\tBus"]
  tab = open_page()
  edit_to(tab, named_survey("\t", rows))
  regroup_column(tab, 1)
  count_as(tab, ["Group Dgo"], "Dog")
  tab.click("Back to the survey")
  regroup_column(tab, 2)
  ask(tab, "Bus")
  tab.click("Take the field")

  paste_survey(
    tab,
    named_survey("Hand\t\t", List.filled_by(3, i => "{helpers.hand(i)}\t{rows[i]}")),
  )
  expect chart(tab, 1) == "Bars of Column 3 = Dog 2, Cat 1"
  expect chart(tab, 2) == "Ring of Column 4 = Bus 2, Car 1"
  expect chart(tab, 3) == "Bars of Column 4: Bus = Bus 2, Not Bus 1"
  expect acts(tab)[3..] == ["Column 4 × Column 4: Bus", "Hand"]
  tab.click("Regroup the answers to Column 4: Bus")
  expect tab.is_visible("Regroup “Column 4”")
}

fn asking_about_fun() -> BrowserTab {
  tab = open_page()
  paste_survey(tab, named_survey("Why?\tWhy?", ["Fun\tNear", "Easy\tCheap", "Fun\tNear"]))
  tab.click("Regroup the answers to Why?")
  ask(tab, "Fun")
  tab.click("Take the field")
  tab
}

test "a choice stays with its own question when namesakes change places and a row is added" {
  set_time_limit(2m)
  tab = asking_about_fun()
  paste_survey(tab, named_survey("Why?\tWhy?", [
    "Near\tFun", "Cheap\tEasy", "Near\tFun", "Near\tFun",
  ]))
  expect chart(tab, 1) == "Bars of Why? = Fun 3, Easy 1"
  expect chart(tab, 4) == "Bars of Why?: Fun = Fun 3, Not Fun 1"
}

test "two questions with the same answers keep their own work when both are reworded" {
  set_time_limit(2m)
  rows: List<Text> = ["Yes\tYes", "No\tNo", "Yes\tYes", "Yes\tYes"]
  tab = open_page()
  edit_to(tab, named_survey("Q1\tQ2", rows))
  for (position, name) in [(1, "Has a bike"), (2, "Can swim")] {
    regroup_column(tab, position)
    count_as(tab, ["Group Yes"], name)
    tab.click("Back to the survey")
  }

  tab.click("Take the field")
  paste_survey(tab, named_survey("Bike?\tSwim?", rows))
  expect acts(tab) == ["Bike?", "Swim?", "Bike? × Swim?"]
  expect chart(tab, 1) == "Bars of Bike? = Has a bike 3, No 1"
  expect chart(tab, 2) == "Ring of Swim? = Can swim 3, No 1"
}
