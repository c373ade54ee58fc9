import test_tabs
import ./helpers { acts, fruit_survey, open_page, paste_survey, scoreboard, store_show, tallies }

with test_tabs

test "the survey and each change to its show are there after a reload" {
  tab = open_page()
  paste_survey(tab, fruit_survey)
  for button in ["Crossed table", "Remove Hand", "Add a chart"] {
    tab.click(button)
    before = acts(tab)
    tab.reload()
    expect acts(tab) == before
  }

  expect acts(tab) == ["Fruit × Hand", "Fruit × Hand", "Fruit"]
  tab.click("Edit your survey")
  expect tab.value("Survey results") == fruit_survey
}

test "a forgotten survey is gone from storage and from every tab" {
  (tab, other) = (open_page(), open_page())
  paste_survey(tab, fruit_survey)
  expect scoreboard(other) == "Fruit"
  tab.click("Forget it")
  tab.click("Cancel")
  expect tab.stored(:local, "show")?.contains("Mango") == true

  tab.click("Forget it")
  tab.click("Forget the survey")
  expect scoreboard(tab) == "Which pet is the best?" and scoreboard(other) == scoreboard(tab)
  other.click("Add a chart")
  expect tab.stored(:local, "show")?.contains("Mango") == false
  tab.click("Paste your survey")
  expect tab.value("Survey results") == ""
}

test "damaged storage falls back to the example" {
  tab = open_page()
  tab.store(:local, "show", each("nonsense", `{"pasted":"no rows"}`))
  tab.reload()
  expect acts(tab).size == 7 and tab.is_visible("Paste your survey")
}

test "forgetting erases the copies that storage keeps, and works when it's full" {
  tab = open_page()
  tab.store(:local, "show", each(`{"pasted":"Pet\nRex"`, `{"pasted":"Pet\nRex","later":1}`))
  tab.reload()
  paste_survey(tab, fruit_survey)
  keys = ["show", "show.unread", "show.replaced"]
  expect keys.count(key => tab.stored(:local, key) is not none) == 2

  tab.set_storage_full(each(false, true))
  tab.click("Forget it")
  tab.click("Forget the survey")
  left = keys.map(key => tab.stored(:local, key) else "").join("")
  expect not left.contains("Rex") and not left.contains("Mango")
  expect acts(tab).size == 7
}

test "a saved survey that this version can't read isn't saved over" {
  tab = open_page()
  tab.store(:local, "show", `{"pasted":"Username\nal@example.com"}`)
  tab.reload()
  tab.click("Add a chart")
  expect tab.stored(:local, "show")?.contains("al@example.com") == true
}

test "saved text outlasts every change of the show, readable or not, until it's forgotten" {
  text = each("Pet\nRex", "Rex", "Name\nRex", "Pet,Age\nRex,1,2", "Pet\n\"Rex")
  tab = open_page()
  store_show(tab, text)
  tab.reload()
  for button in ["Ring", "Remove {acts(tab)[0]}", "Add a chart"] { tab.click(button) }
  tab.reload()
  tab.click(if text == "Pet\nRex" { "Edit your survey" } else { "Paste your survey" })
  expect tab.value("Survey results") == text

  for button in ["Close", "Forget it", "Forget the survey"] { tab.click(button) }
  expect tab.stored(:local, "show") is none
}
