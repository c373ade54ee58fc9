// Asking about one choice of a tick-all question, from the form to the field.
import test_tabs { BrowserTab, css }
import ./helpers {
  acts, ask, beside_hand, cells, chart_at, choose_act, clubs, count_as, go_to, hand, named_survey,
  open_column, open_page, paste_survey, refusal, scoreboard, tallies, tallies_of, use_tool,
}

with test_tabs

fn listed(tab: BrowserTab) -> List<Text> { tab.texts(css(".choices b")) }

const own_charts: List<Text> = ["Clubs", "Hand", "Clubs × Hand"]

// Hand's ring is showing, and P4 has the plume.
fn with_two_choices() -> BrowserTab {
  tab = open_page()
  paste_survey(tab, beside_hand("Clubs", clubs))
  go_to(tab, "Hand")
  expect acts(tab) == own_charts
  for button in ["Find by name", "P4", "Edit your survey", "Regroup Clubs"] { tab.click(button) }
  for choice in ["Sports", "Music"] { ask(tab, choice) }
  tab.click("Take the field")
  tab
}

test "each choice is charted after the charts that were there, which stay as they were" {
  set_time_limit(2m)
  tab = with_two_choices()
  expect scoreboard(tab) == "Hand" and tab.attribute("Ring", "aria-pressed") == "true"
  expect acts(tab) == own_charts + ["Clubs: Sports", "Clubs: Music", "Clubs: Sports × Clubs: Music"]
  go_to(tab, "Clubs")
  expect tab.texts(css(".sign .figures b")).join("") == "111111111"
  expect tallies_of(tab, "Clubs: Sports") == "Sports 4, Not Sports 5"
  expect tab.texts(css(".whereabouts")) == ["P4 is in Not Sports."]
  expect tallies_of(tab, "Clubs: Music") == "Music 4, Not Music 5"

  tab.click("Edit your survey")
  expect tab.value("Survey results") == beside_hand("Clubs", clubs)
  expect tab.texts(css(".preview .choice"))
    == ["Clubs: Sports Sports · Not Sports", "Clubs: Music Music · Not Music"]
}

test "choices can be crossed, and go by what was written, whatever it counts as" {
  set_time_limit(2m)
  tab = with_two_choices()
  go_to(tab, "Clubs: Sports")
  tab.click("Crossed table")
  expect scoreboard(tab) == "Clubs: Sports × Clubs: Music" and cells(tab) == "1 3 3 2"
  tab.click("Regroup the answers to Clubs: Music")
  count_as(tab, ["Group Sports day"], "Sports")
  count_as(tab, ["Answer sports"], "Other")
  tab.click("Take the field")
  expect tallies(tab) == "Sports 4, Not Sports 5, Music 4, Not Music 5" and cells(tab) == "1 3 3 2"
}

test "a choice's chart opens its question, where choices are refused, removed and reset" {
  set_time_limit(2m)
  tab = with_two_choices()
  go_to(tab, "Clubs: Sports")
  tab.click("Regroup the answers to Clubs: Sports")
  expect tab.is_visible("Regroup “Clubs”")
  for (typed, why) in [
    ("", "Type one of the choices that people ticked."),
    ("  ", "Type one of the choices that people ticked."),
    ("Sport", "Nobody ticked “Sport”. Type the whole choice."),
    ("Chess", "Nobody ticked “Chess”. Type the whole choice."),
    (" SPORTS ", "You've already asked about “Sports”."),
  ] {
    ask(tab, typed)
    expect refusal(tab) == why and listed(tab) == ["Sports", "Music"]
  }

  tab.click("Remove Sports")
  expect listed(tab) == ["Music"] and refusal(tab) == "" and tab.is_focused("Ask about a choice")
  tab.click("Take the field")
  expect acts(tab) == own_charts + ["Clubs: Music"] and scoreboard(tab) == "Clubs"
  expect tallies_of(tab, "Clubs: Music") == "Music 4, Not Music 5"
  for button in ["Regroup the answers to Clubs: Music", "Reset the question", "Take the field"] {
    tab.click(button)
  }

  expect acts(tab) == own_charts and tab.is_visible("Following P4")
}

test "a choice that's removed and asked about again keeps its chart, under its new spelling" {
  set_time_limit(2m)
  tab = open_column("Clubs", ["Art, Golf", "Golf", "Chess"])
  ask(tab, "Golf")
  tab.click("Take the field")
  go_to(tab, "Clubs: Golf")
  expect tab.attribute("Ring", "aria-pressed") == "true"
  for button in ["Bars", "Regroup the answers to Clubs: Golf", "Remove Golf"] { tab.click(button) }
  ask(tab, "GOLF")
  tab.click("Take the field")
  expect acts(tab).size == 3 and chart_at(tab, 2) == "Bars of Clubs: GOLF = GOLF 2, Not GOLF 1"
}

test "choices outlast a reload and edits of the survey, until it's forgotten" {
  set_time_limit(2m)
  tab = with_two_choices()
  go_to(tab, "Clubs: Sports")
  tab.click("Ring")
  charts = acts(tab)
  tab.reload()
  expect acts(tab) == charts and tallies_of(tab, "Clubs: Sports") == "Sports 4, Not Sports 5"

  late = clubs + ["Chess; sports", "Sports"]
  rows = List.filled_by(late.size, i => "{hand(i)}\t{late[i]}")
  paste_survey(tab, named_survey("Hand\tClubs", rows))
  expect acts(tab) == charts and tallies_of(tab, "Clubs: Sports") == "Sports 6, Not Sports 5"
  expect tab.attribute("Ring", "aria-pressed") == "true"
  paste_survey(tab, named_survey("Hand\tClubs", rows[..2]))
  expect acts(tab) == charts and tallies_of(tab, "Clubs: Music") == "Not Music 2"

  expect tab.stored(:local, "show")?.contains("Music") == true
  for button in ["Forget it", "Forget the survey"] { tab.click(button) }
  expect ["show", "show.unread", "show.replaced"].all(key => tab.stored(:local, key) is none)
  paste_survey(tab, beside_hand("Clubs", clubs))
  expect acts(tab) == own_charts
}

test "a choice takes the field even if its question has too many answers, and isn't saved before" {
  names = ["Art", "Band", "Chess", "Drama", "Golf"]
  tab = open_column("Clubs", List.filled_by(20, row => {
    List.filled_by(5, i => i).filter(i => ((row + 1) >> i) % 2 == 1).map(i => names[i]).join(", ")
  }))

  expect tab.is_disabled("Take the field")
  ask(tab, "Golf")
  expect tab.stored(:local, "show") is none
  tab.click("Take the field")
  expect acts(tab) == ["Clubs: Golf"] and tallies(tab) == "Golf 5, Not Golf 15"
  tab.click("Regroup the answers to Clubs: Golf")
  expect tab.texts(css(".fit p")) == ["It has 20 groups, and the field has room for 16."]
}

test "sixteen choices are listed in a window of 1280 by 800, and a seventeenth is refused" {
  set_time_limit(2m)
  written = List.filled_by(20, i => "Club {i + 1}")
  tab = open_column("Clubs", written)
  for choice in written[..17] { ask(tab, choice) }
  expect listed(tab) == written[..16]
  expect refusal(tab) == "You can ask about up to 16 choices of one question."
  tab.resize(1280, 800)
  for control in ["Take the field", "Ask", "Reset the question", "Remove Club 16"] {
    box = tab.bounding_box(control)
    expect 0.0 <= box.y and box.y + box.height <= 800.0
  }
}
