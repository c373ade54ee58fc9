// The tools of Regroup, as the student uses them.
import test_tabs { BrowserTab, css }
import ./helpers {
  beside_hand, cells, count_as, edit_to, foods, named_survey, open_column, open_page, paste_survey,
  refusal, signs, tallies, use_tool,
}

with test_tabs

fn groups(tab: BrowserTab) -> Text { tab.texts(css(".groups .heading")).join(", ") }

const pets: List<Text> = ["Dog", "dog", "Dog", "Cat", "Fish", ""]

test "answers are listed in their groups, and can be counted as others, undone and reset" {
  tab = open_column("Pet", pets)
  count_as(tab, ["Group Dog"], "Cat")
  expect tab.texts(css(".written label")) == ["Dog ×3", "Cat ×1"]
  count_as(tab, ["Answer Cat"], "Fish")
  expect groups(tab) == "Cat 3, Fish 2, (blank) 1"
  tab.click("Undo Dog")
  expect groups(tab) == "Dog 3, Fish 2, (blank) 1" and tab.is_focused("Group Dog")
  count_as(tab, ["Group Fish"], "Carp")
  expect groups(tab) == "Dog 3, Carp 2, (blank) 1"
  tab.click("Reset the question")
  expect groups(tab) == "Dog 3, Cat 1, Fish 1, (blank) 1"
  expect tab.count(css(".groups input")) == 3
}

test "a refusal says why, and leaves the groups and the ticks as they were" {
  tab = open_column("Pet", pets)
  use_tool(tab, "Count as", "Cat")
  expect refusal(tab) == "Tick the answers or groups first."
  tab.click("Group Fish")
  for (tool, typed, why) in [
    ("Count as", "", "Type what they should count as."),
    ("Count as", "(Blank)", "“(blank)” is only for people who wrote nothing."),
    ("Count as", "  ", "Type what they should count as."),
    ("Drop a unit", "cm", "No answer is a number with “cm” before or after it."),
    ("Keep the largest", "16", "Type a whole number from 1 to 15."),
    ("Own ranges", "150 145", "Each number has to be larger than the one before."),
    ("Own ranges", "ten", "“ten” isn't a number. Type numbers with spaces between them."),
  ] {
    use_tool(tab, tool, typed)
    expect refusal(tab) == why and groups(tab) == "Dog 3, Cat 1, Fish 1, (blank) 1"
  }

  use_tool(tab, "Count as", "Cat")
  expect refusal(tab) == "" and groups(tab) == "Dog 3, Cat 2, (blank) 1"
  expect tab.value("Count as") == ""
}

test "heights lose their unit and are cut, and the field shows the cuts that are in force" {
  tab = open_column("Height", List.filled_by(20, i => "{140 + i} cm") + ["149CM", "1.52", "tall"])
  use_tool(tab, "Drop a unit", "cm")
  count_as(tab, ["Answer 1.52"], "152")
  expect groups(tab) == "140 to 144 5, 145 to 149 6, 150 to 154 6, 155 to 159 5, tall 1"
  use_tool(tab, "Own ranges", "145 150 151 200")
  expect groups(tab) == "Under 145 5, 145 to 149 6, 150 1, 151 to 199 10, tall 1"
  for button in ["Back to the survey", "Regroup Height"] { tab.click(button) }
  expect tab.value("Own ranges") == "145 150 151 200"
  tab.click("Reset the question")
  expect tab.value("Own ranges") == "" and tab.has_text(css(".fit"), "It has 23 groups")
}

test "a survey whose only question has too many answers takes the field once that fits" {
  tab = open_column("Food", foods())
  count_as(tab, ["Group piza", "Group Pizza!"], "Pizza")
  expect tab.has_text(css(".fit"), "It has 17 groups") and tab.is_disabled("Take the field")
  count_as(tab, ["Group taco"], "Tacos")
  count_as(tab, ["Group icecream"], "Ice cream")
  use_tool(tab, "Keep the largest", "4")
  expect groups(tab) == "Pizza 7, Sushi 3, Tacos 3, Pasta 2, Other 12, (blank) 1"
  tab.click("Take the field")
  expect signs(tab).starts_with("Pizza: 7 · 25%, Sushi: 3 · 11%")
}

fn tab_to(tab: BrowserTab, target: Str) {
  for _ in 0..40 {
    if tab.is_focused(target) { return }
    tab.press("tab")
  }

  panic("Tab never reaches it")
}

fn move_by_keys(tab: BrowserTab, label: Str, arrows: [Str]) {
  tab_to(tab, "Move {label}")
  for key in ["space"] + arrows + ["space"] { tab.press(key) }
}

test "groups are ordered and renamed by keyboard alone, and every shape follows the order" {
  set_time_limit(3m)
  times: List<Text> = [
    "1-2 hours", "1-2 hours", "30-60 minutes", "30-60 minutes", "30-60 minutes",
    "Less than 30 minutes", "More than 2 hours", "",
  ]
  tab = open_page()
  edit_to(tab, beside_hand("Homework", times))
  tab_to(tab, "Regroup Homework")
  tab.press("enter")
  move_by_keys(tab, "1-2 hours", ["down"])
  move_by_keys(tab, "Less than 30 minutes", ["up", "up"])
  tab_to(tab, "Group Less than 30 minutes")
  for key in ["space", "enter"] { tab.press(key) }
  expect tab.is_focused("Count as")
  use_tool(tab, "Count as", "Under half an hour")
  tab.press("escape")
  expect tab.is_focused("Regroup Homework")

  tab.type("Survey results", beside_hand("Homework", times + ["None", "None"]))
  tab.click("Take the field")
  ordered = "Under half an hour: 1 · 10%, 30-60 minutes: 3 · 30%, 1-2 hours: 2 · 20%, "
    + "More than 2 hours: 1 · 10%, None: 2 · 20%, (blank): 1 · 10%"
  hands = "Left: 5 · 50%, Right: 5 · 50%"
  tab.resize(1920, 1080)
  for shape in ["Bars", "Ring"] {
    tab.click(shape)
    expect signs(tab) == ordered
  }

  tab.click("Crossed table")
  expect signs(tab) == "{ordered}, {hands}" and cells(tab) == "0 1 2 1 1 1 1 0 1 1 0 1"
  tab.type("Question", "Hand")
  expect signs(tab) == "{hands}, {ordered}" and cells(tab) == "0 2 1 1 1 0 1 1 1 0 1 1"
}

test "Escape puts a lifted group back, and stays in Regroup" {
  tab = open_column("Pet", pets)
  tab_to(tab, "Move Dog")
  for key in ["space", "down", "escape"] { tab.press(key) }
  expect groups(tab) == "Dog 3, Cat 1, Fish 1, (blank) 1"
}

test "regrouping at random breaks nothing" {
  set_time_limit(3m)
  tab = open_column("Any", pets + ["5 cm", "7", "9.5", "Other"])
  tab.run_random_steps(40)
  tab.visit("/")
  expect tab.count(css(".scoreboard")) == 1
}

test "six hundred different answers can be regrouped in a window of 1280 by 800" {
  set_time_limit(3m)
  words = List.filled_by(600, i => "Word {i + 1}")
  tab = open_column("Word", words)
  tab.resize(1280, 800)
  for control in ["Take the field", "Count as", "Keep them", "Reset the question", "Group Word 1"] {
    box = tab.bounding_box(control)
    expect 0.0 <= box.y and box.y + box.height <= 800.0 and box.x + box.width <= 1280.0
  }

  use_tool(tab, "Keep the largest", "15")
  expect groups(tab) == "{words[..15].map(word => "{word} 1").join(", ")}, Other 585"
}

test "a late number stands in order on the field, though a word was dragged in front" {
  set_time_limit(2m)
  answers: List<Text> = ["1", "2", "4", "No idea"]
  tab = open_column("Pets", answers)
  move_by_keys(tab, "No idea", ["up", "up", "up"])
  tab.click("Take the field")
  paste_survey(tab, named_survey("Pets", answers + ["5", "3", "0"]))
  expect tallies(tab) == "No idea 1, 0 1, 1 1, 2 1, 3 1, 4 1, 5 1"
}
