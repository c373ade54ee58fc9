// What an edit of the survey does to its charts, regrouping and choices.
import test_tabs { BrowserTab, css }
import ./helpers {
  acts, ask, beside_hand, chart_at, choose_act, count_as, edit_to, foods, four_foods, fruit_survey,
  hand, loss_of, named_survey, open_column, open_page, paste_survey, scoreboard, signs, store_show,
  tallies, tallies_of, use_tool, warnings, with_four_foods, with_tidy_foods,
}
import ./rules/regrouping { Alias, Regrouping }

with test_tabs

// A title may be shared, so this goes by position. Name is at 0.
fn regroup_column(tab: BrowserTab, position: Size) { tab.click(css("#regroup-{position}")) }

test "correcting an answer keeps the charts that were chosen" {
  tab = open_page()
  paste_survey(tab, fruit_survey)
  tab.click("Remove Hand")
  paste_survey(tab, fruit_survey.replace("Apple", "Mango"))
  expect acts(tab) == ["Fruit", "Fruit × Hand"]
  expect signs(tab) == "Mango: 3 · 75%, (blank): 1 · 25%"
}

test "so does correcting a question's wording" {
  tab = open_page()
  paste_survey(tab, fruit_survey)
  tab.click("Remove Hand")
  paste_survey(tab, fruit_survey.replace("Fruit", "Fruit?"))
  expect acts(tab) == ["Fruit?", "Fruit? × Hand"]
}

// The columns change places, and there are two more people.
fn late_survey() -> Text {
  late = foods() + ["PIZA", "Kebab"]
  named_survey("Hand\tFood", List.filled_by(late.size, i => "{hand(i)}\t{late[i]}"))
}

test "regrouping outlasts a reload and covers late sheets, until it's reset" {
  set_time_limit(2m)
  tab = with_four_foods()
  tab.click("Take the field")
  tab.reload()
  choose_act(tab, 2)
  expect acts(tab) == ["Hand", "Food", "Food × Hand"] and tallies(tab) == four_foods
  paste_survey(tab, late_survey())
  choose_act(tab, 2)
  expect tallies(tab) == "Pizza 8, Sushi 3, Tacos 3, Pasta 2, Kebab 1, Other 12, (blank) 1"

  for button in ["Regroup the answers to Food", "Reset the question", "Back to the survey"] {
    tab.click(button)
  }

  expect warnings(tab) == [
    "“Food” is left out, since it has 20 different answers, and the field has room for 16.",
    "“Food” will lose its charts, but keeps any regrouping.",
  ]
  tab.click("Take the field")
  expect acts(tab) == ["Hand"] and scoreboard(tab) == "Hand"
}

test "a question that stops fitting keeps its regrouping" {
  set_time_limit(2m)
  tab = with_tidy_foods()
  paste_survey(tab, late_survey())
  tab.reload()
  expect acts(tab) == ["Hand"]
  tab.click("Edit your survey")
  expect warnings(tab)
    == ["“Food” is left out, since it has 17 different answers, and the field has room for 16."]
}

test "questions with no headings keep their own work when a column is put before them" {
  set_time_limit(2m)
  rows: List<Text> = ["Dog\tBus", "Dgo\tCar", "Cat\tBus"]
  tab = open_page()
  edit_to(tab, named_survey("\t", rows))
  regroup_column(tab, 1)
  count_as(tab, ["Group Dgo"], "Dog")
  tab.click("Back to the survey")
  regroup_column(tab, 2)
  ask(tab, "Bus")
  tab.click("Take the field")

  paste_survey(tab, named_survey("Hand\t\t", List.filled_by(3, i => "{hand(i)}\t{rows[i]}")))
  expect chart_at(tab, 1) == "Bars of Column 3 = Dog 2, Cat 1"
  expect chart_at(tab, 2) == "Ring of Column 4 = Bus 2, Car 1"
  expect chart_at(tab, 3) == "Bars of Column 4: Bus = Bus 2, Not Bus 1"
  expect acts(tab)[3..] == ["Column 4 × Column 4: Bus", "Hand"]
  tab.click("Regroup the answers to Column 4: Bus")
  expect tab.is_visible("Regroup “Column 4”")
}

fn asking_about_fun() -> BrowserTab {
  tab = open_page()
  paste_survey(tab, named_survey("Why?\tWhy?", ["Fun\tNear", "Easy\tCheap", "Fun\tNear"]))
  tab.click("Regroup the answers to Why?")
  ask(tab, "Fun")
  tab.click("Take the field")
  tab
}

test "a choice stays with its own question when namesakes change places and a row is added" {
  set_time_limit(2m)
  tab = asking_about_fun()
  paste_survey(tab, named_survey("Why?\tWhy?", [
    "Near\tFun", "Cheap\tEasy", "Near\tFun", "Near\tFun",
  ]))
  expect chart_at(tab, 1) == "Bars of Why? = Fun 3, Easy 1"
  expect chart_at(tab, 4) == "Bars of Why?: Fun = Fun 3, Not Fun 1"
}

test "two questions with the same answers keep their own work when both are reworded" {
  set_time_limit(2m)
  rows: List<Text> = ["Yes\tYes", "No\tNo", "Yes\tYes", "Yes\tYes"]
  tab = open_page()
  edit_to(tab, named_survey("Q1\tQ2", rows))
  for (position, name) in [(1, "Has a bike"), (2, "Can swim")] {
    regroup_column(tab, position)
    count_as(tab, ["Group Yes"], name)
    tab.click("Back to the survey")
  }

  tab.click("Take the field")
  paste_survey(tab, named_survey("Bike?\tSwim?", rows))
  expect acts(tab) == ["Bike?", "Swim?", "Bike? × Swim?"]
  expect chart_at(tab, 1) == "Bars of Bike? = Has a bike 3, No 1"
  expect chart_at(tab, 2) == "Ring of Swim? = Can swim 3, No 1"
}

test "a late row that's the first to answer one question leaves the others their work" {
  set_time_limit(2m)
  headings = "Why?\tWhy?\tComments"
  rows: List<Text> = ["Fun\tNear\t", "Funn\tCheap\t", "Fun, Easy\tNear\t"]
  tab = open_page()
  edit_to(tab, named_survey(headings, rows))
  regroup_column(tab, 1)
  count_as(tab, ["Group Funn"], "Fun")
  ask(tab, "Easy")
  for button in ["Take the field", "Ring"] { tab.click(button) }

  edit_to(tab, named_survey(headings, rows + ["Fun\tNear\tThanks"]))
  expect warnings(tab) == []
  tab.click("Take the field")
  expect chart_at(tab, 1) == "Ring of Why? = Fun 3, Fun, Easy 1"
  expect chart_at(tab, 3) == "Bars of Why?: Easy = Easy 1, Not Easy 3"
}

test "a question keeps its work when its mended heading matches another, and a row is added" {
  set_time_limit(2m)
  rows: List<Text> = ["Fun\tNear", "Easy\tNaer", "Fun\tCheap"]
  tab = open_page()
  edit_to(tab, named_survey("Why?\tWyh?", rows))
  regroup_column(tab, 2)
  count_as(tab, ["Group Naer"], "Near")
  ask(tab, "Cheap")
  tab.click("Take the field")
  choose_act(tab, 2)
  tab.click("Bars")

  paste_survey(tab, named_survey("Why?\tWhy?", rows + ["Fun\tNaer"]))
  expect chart_at(tab, 2) == "Bars of Why? = Near 3, Cheap 1"
  expect chart_at(tab, 3) == "Bars of Why?: Cheap = Cheap 1, Not Cheap 3"
}

test "namesakes keep their order when a row is deleted" {
  set_time_limit(2m)
  tab = asking_about_fun()
  edit_to(tab, "Name\tWhy?\tWhy?\nP2\tEasy\tCheap\nP3\tFun\tNear")
  expect warnings(tab) == []
  tab.click("Take the field")
  expect chart_at(tab, 4) == "Bars of Why?: Fun = Fun 1, Not Fun 1"
}

test "a question keeps its chart when its namesake has too many answers, and rows and columns change" {
  rows = List.filled_by(21, i => "{if i % 2 == 0 { "Fun" } else { "Easy" }}\tReason {i + 1}")
  tab = open_page()
  paste_survey(tab, named_survey("Why?\tWhy?", rows[..20]))
  tab.click("Ring")
  paste_survey(tab, beside_hand("Why?\tWhy?", rows))
  expect acts(tab) == ["Why?", "Hand", "Why? × Hand"] and scoreboard(tab) == "Why?"
  expect tab.attribute("Ring", "aria-pressed") == "true" and tallies(tab) == "Fun 11, Easy 10"
}

test "the preview names the questions whose work would be lost, until the text is put back" {
  set_time_limit(2m)
  pets = named_survey("Pet\tHand", ["Dog\tLeft", "Dgo\tRight", "Cat\tLeft"])
  tab = open_page()
  edit_to(tab, pets)
  expect warnings(tab) == []
  tab.click("Regroup Pet")
  count_as(tab, ["Group Dgo"], "Dog")
  tab.click("Take the field")

  edit_to(tab, named_survey("Age", ["11", "12", "11"]))
  expect warnings(tab) == [loss_of("“Pet” and “Hand”")] and not tab.is_disabled("Take the field")
  tab.type("Survey results", named_survey("Pet\tHand", ["\tLeft", "\tRight", "\tLeft"]))
  expect warnings(tab) == [loss_of("“Pet”"), "“Pet” is left out, since nobody answered it."]
  tab.type("Survey results", pets)
  expect warnings(tab) == []
  tab.click("Take the field")
  expect chart_at(tab, 1) == "Bars of Pet = Dog 2, Cat 1"
}

test "one warning names all the lost questions, in the preview and in Regroup" {
  set_time_limit(2m)
  tab = open_page()
  paste_survey(tab, named_survey("Pet\tHand\tAge", ["Dog\tLeft\t11", "Cat\tRight\t12"]))
  edit_to(tab, named_survey("Lunch", ["Soup", "Pie"]))
  expect warnings(tab) == [loss_of("“Pet”, “Hand” and “Age”")]
  tab.click("Regroup Lunch")
  expect warnings(tab) == [loss_of("“Pet”, “Hand” and “Age”")]
}

test "a heading and its answers can both change if the band takes the field in between" {
  set_time_limit(2m)
  tab = open_column("Pte", ["Dog", "Dgo", "Cat"])
  count_as(tab, ["Group Dgo"], "Dog")
  tab.click("Take the field")
  edit_to(tab, named_survey("Pet", ["Dog", "Dgo", "Fish"]))
  expect warnings(tab) == [loss_of("“Pte”")]
  tab.type("Survey results", named_survey("Pet", ["Dog", "Dgo", "Cat"]))
  expect warnings(tab) == []
  tab.click("Take the field")

  edit_to(tab, named_survey("Pet", ["Dog", "Dgo", "Fish"]))
  expect warnings(tab) == []
  tab.click("Take the field")
  expect tallies_of(tab, "Pet") == "Dog 2, Fish 1"
}

test "a drafted regrouping is warned of over the example too, and comes back with its question" {
  set_time_limit(2m)
  tab = open_column("Pet", ["Dog", "Dgo", "Cat"])
  count_as(tab, ["Group Dgo"], "Dog")
  tab.click("Back to the survey")
  tab.type("Survey results", named_survey("Hand", ["Left", "Right"]))
  expect warnings(tab) == [loss_of("“Pet”")]
  tab.type("Survey results", named_survey("Hand\tPet", ["Left\tDog", "Right\tDgo", "Left\tCat"]))
  expect warnings(tab) == []
  tab.click("Take the field")
  expect tallies_of(tab, "Pet") == "Dog 2, Cat 1"
}

test "namesakes that can't be told apart are both warned of, and neither's work is kept" {
  set_time_limit(2m)
  tab = asking_about_fun()
  edit_to(tab, "Name\tWhy?\nP2\tEasy\nP3\tFun")
  expect warnings(tab) == [loss_of("“Why?” and “Why?”")]
  tab.click("Take the field")
  expect acts(tab) == ["Why?"] and chart_at(tab, 1) == "Bars of Why? = Easy 1, Fun 1"
}

test "the chart's button finds its question in an edited draft, and the example has none" {
  tab = open_page()
  expect tab.count(css("aside button", text: "Regroup")) == 0
  paste_survey(tab, fruit_survey)
  expect tab.count(css("aside button", text: "Regroup")) == 1
  tab.click("Edit your survey")
  tab.type("Survey results", "Age\tPet\tFruit\n7\tDog\tFig")
  for button in ["Close", "Regroup the answers to Fruit"] { tab.click(button) }
  expect tab.texts(css(".groups .heading")) == ["Fig 1"]

  tab.click("Back to the survey")
  tab.type("Survey results", "Age\n7")
  for button in ["Close", "Regroup the answers to Fruit"] { tab.click(button) }
  expect warnings(tab)
    == ["“Fruit” can't be found in the text as you've edited it.", loss_of("“Fruit” and “Hand”")]
  expect tab.value("Survey results") == "Age\n7"
}

// Each of these has just the kind of work that it's named for.
const workers: List<Text> = ["Charted", "Joined", "Cut", "Ordered", "Asked", "Drafted", "Idle"]

type Fate = deleted | emptied | rewritten

// Hand is always there, and nobody's answers are another question's.
fn workers_survey(fate: Fate, victims: [Text]) -> Text {
  left = workers.filter(it => fate != :deleted or not victims.has(it))
  headings = left.map(it => if fate == :rewritten and victims.has(it) { "New" } else { it })
  rows = List.filled_by(2, who => left.map(it => {
    if not victims.has(it) { "{it} {who}" } else if fate == :emptied { "" } else { "New {who}" }
  }))

  named_survey((["Hand"] + headings).join("\t"), rows.map(row => (["Left"] + row).join("\t")))
}

fn with_every_kind_of_work() -> BrowserTab {
  // Name, Hand and Charted come first.
  regroupings = List.filled(3, Regrouping {}) + [
    Regrouping { aliases: [Alias { written: "Joined 0", counts_as: "Joined 1" }] },
    Regrouping { cuts: [5_000_000] },
    Regrouping { order: ["Ordered 1"] },
    Regrouping { choices: ["Asked 0"] },
  ]
  tab = open_page()
  store_show(tab, workers_survey(:deleted, []), charts: [:crossed(0, 1)], regroupings: regroupings)
  tab.reload()
  for button in ["Edit your survey", "Regroup Drafted"] { tab.click(button) }
  count_as(tab, ["Group Drafted 0"], "Drafted 1")
  tab.click("Back to the survey")
  tab
}

fn warned_of(tab: BrowserTab) -> List<Text> {
  losses = warnings(tab).filter(it => it.contains("will be lost"))
  expect losses.size <= 1
  workers.filter(name => losses.any(it => it.contains("“{name}”")))
}

test "however a question with any work goes, it's named wherever the band can take the field" {
  set_time_limit(3m)
  fate = each(Fate.all)
  tab = with_every_kind_of_work()
  for victims in workers.map(it => List.filled(1, it)) + [workers, []] {
    tab.type("Survey results", workers_survey(fate, victims))
    expect warned_of(tab) == victims.filter(it => it != "Idle")
    tab.click("Regroup Hand")
    expect warned_of(tab) == victims.filter(it => it != "Idle")
    tab.click("Back to the survey")
  }
}

fn crowded(people: Size) -> Text {
  named_survey("Food\tGame", List.filled_by(people, i => "Food {i}\tGame {i}"))
}

test "charts that stop fitting are warned of in another question's Regroup" {
  set_time_limit(2m)
  tab = open_page()
  paste_survey(tab, crowded(16))

  // The preview has nothing to chart until Game fits.
  edit_to(tab, crowded(17))
  tab.click("Regroup Game")
  use_tool(tab, "Keep the largest", "2")
  expect warnings(tab) == ["“Food” will lose its charts, but keeps any regrouping."]
}

test "nothing is said of the example's charts, even for a question that it shares" {
  tab = open_page()
  edit_to(tab, beside_hand("Which pet is the best?", foods()))
  expect warnings(tab) == [
    "“Which pet is the best?” is left out, since it has 19 different answers, and the field has room for 16.",
  ]
}
