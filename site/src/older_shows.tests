// Shows that earlier versions of the page saved. Their JSON is spelled out here, so that it doesn't
// change along with the page's own types.
import json
import test_tabs { BrowserTab }
import ./helpers {
  acts, ask, beside_hand, clubs, foods, loss_of, open_page, paste_survey, scoreboard, tallies,
  tallies_of, tidy_foods, warnings,
}

with test_tabs

fn open_saved(stored: Str) -> BrowserTab {
  tab = open_page()
  tab.store(:local, "show", stored)
  tab.reload()
  tab
}

test "a show that was saved before there was regrouping stays on the same question" {
  tab = open_saved(
    json.fill(`{"pasted": ?, "charts": [{"ring": 0}]}`, beside_hand("Food", foods()))
  )
  expect acts(tab) == ["Hand"] and tab.attribute("Ring", "aria-pressed") == "true"
  tab.click("Edit your survey")
  tidy_foods(tab)
  tab.click("Take the field")
  tab.reload()
  expect acts(tab)[..2] == ["Hand", "Food"] and scoreboard(tab) == "Hand"
  expect tab.attribute("Ring", "aria-pressed") == "true"
}

test "a show that was saved before there were choices stays on the same questions" {
  tab = open_saved(
    json.fill(
      `{"pasted": ?, "charts": [{"ring": 1}, {"bars": 0}], "regroupings": [{"aliases": [], "cuts": [], "order": []}, {"aliases": [], "cuts": [], "order": ["Music"]}]}`,
      beside_hand("Clubs", clubs),
    )
  )
  expect acts(tab) == ["Hand", "Clubs"] and tallies_of(tab, "Clubs").starts_with("Music 1")
  tab.click("Regroup the answers to Clubs")
  ask(tab, "Reading")
  tab.click("Take the field")
  tab.reload()
  expect acts(tab)[..3] == ["Hand", "Clubs", "Clubs: Reading"]
}

const puppies =
  "Would you rather have $1,000 or a puppy?\nPuppy\nPuppy\n$1,000\nPuppy\nPuppy\nPuppy"

test "a show that was saved with its heading cut at a number stays so, until it's pasted again" {
  set_time_limit(2m)
  tab = open_saved(json.fill(`{"pasted": ?, "charts": [{"ring": 1}, {"bars": 0}]}`, "{puppies}"))
  for buttons in [["Bars", "Ring"], ["Regroup the answers to 000 or a puppy?", "Take the field"]] {
    tab.reload()
    for button in buttons { tab.click(button) }
    expect acts(tab) == ["000 or a puppy?", "Would you rather have $1"]
    expect tallies(tab) == "000 1, (blank) 5"
  }

  paste_survey(tab, puppies)
  tab.reload()
  expect acts(tab) == ["Would you rather have $1,000 or a puppy?"]
  expect tallies(tab) == "Puppy 5, $1,000 1"
}

test "deleting the line that names its separator makes it one question, with a warning" {
  set_time_limit(2m)
  pasted: Text = "Over $1,000?\nYes\nNo\nNo, never\nYes"
  tab = open_saved(json.fill(`{"pasted": ?, "charts": [{"bars": 0}]}`, pasted))
  expect scoreboard(tab) == "Over $1" and tallies(tab) == "Yes 2, No 2"
  tab.click("Edit your survey")
  expect tab.value("Survey results") == "sep=,\n{pasted}"
  tab.type("Survey results", pasted)
  expect warnings(tab) == [loss_of("“Over $1”")]
  tab.click("Take the field")
  tab.reload()
  expect acts(tab) == ["Over $1,000?"] and tallies(tab) == "Yes 2, No 1, No, never 1"
}
