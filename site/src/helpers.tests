// Ways to use and read the page that its tests share.
import json { Json }
import test_tabs { BrowserTab, TestColor, css, open_blank_tab, wait }
import ./rules/chart { Chart }
import ./rules/regrouping { Regrouping }

// Drawing few frames keeps the tests quick.
pub fn open_page() -> BrowserTab {
  tab = open_blank_tab()
  tab.set_frame_rate(5)
  tab.visit("/")
  tab
}

pub fn scoreboard(tab: BrowserTab) -> Text { tab.texts(css(".scoreboard")).join("") }

// The colon is an element of its own, so `texts` puts a space before it.
pub fn signs(tab: BrowserTab) -> Text {
  tab.texts(css(".sign:not(.cell)")).join(", ").replace(" : ", ": ")
}

pub fn tallies(tab: BrowserTab) -> Text {
  counts = tab.texts(css(".sign .figures b"))
  keyed = tab.texts(css(".key .words"))
  letters = tab.texts(css(".key .letter"))
  labels = tab.texts(css(".sign :is(.words, .letter)"))
    .map(shown => if letters.find(shown) is some(i) { keyed[i] } else { shown })
  List.filled_by(labels.size, i => "{labels[i]} {counts[i]}").join(", ")
}

pub fn cells(tab: BrowserTab) -> Text { tab.texts(css(".cell b")).join(" ") }
pub fn acts(tab: BrowserTab) -> List<Text> { tab.texts(css(".act .go")) }

pub fn choose_act(tab: BrowserTab, number: Int) {
  tab.click(css(".acts li:nth-of-type({number}) .go"))
}

pub fn go_to(tab: BrowserTab, title: Str) {
  choose_act(tab, (acts(tab).find(title) else panic("no chart has that title")) + 1)
}

pub fn tallies_of(tab: BrowserTab, title: Str) -> Text {
  go_to(tab, title)
  tallies(tab)
}

// A chart's shape, title and counts.
pub fn chart_at(tab: BrowserTab, number: Int) -> Text {
  choose_act(tab, number)
  shape = tab.texts(css(".segmented [aria-pressed=true]")).join("")
  "{shape} of {scoreboard(tab)} = {tallies(tab)}"
}

// The color of the band's canvas at a point of the camera's picture, which is 1600 by 900.
pub fn paint_at(tab: BrowserTab, x: F64, y: F64) -> TestColor {
  scale = tab.bounding_box(css("#band")).width / 1600.0
  tab.color_at(css("#band"), x * scale, y * scale)
}

pub const fruit_survey =
  "Name\tFruit\tHand\nAda\tMango\tLeft\nBo\tApple\tRight\nCy\t\tRight\nDi\t mango\tRight\n"

// Opens the form and leaves it open, with this text in it.
pub fn edit_to(tab: BrowserTab, text: Str) {
  tab.click(
    if tab.is_visible("Edit your survey") { "Edit your survey" } else { "Paste your survey" }
  )
  tab.type("Survey results", "")
  tab.paste("Survey results", text)
}

pub fn paste_survey(tab: BrowserTab, text: Str) {
  edit_to(tab, text)
  tab.click("Take the field")
}

// A fresh page, with Regroup open for a survey's only question.
pub fn open_column(heading: Str, answers: [Text]) -> BrowserTab {
  tab = open_page()
  edit_to(tab, named_survey(heading, answers))
  tab.click("Regroup {heading}")
  tab
}

// The form's warnings, whether it shows the preview or Regroup.
pub fn warnings(tab: BrowserTab) -> List<Text> { tab.texts(css("dialog .warning")) }

pub fn loss_of(names: Str) -> Text {
  "Charts, regrouping and choices will be lost for {names} if the band takes the field. "
    + "To keep them, put the text back."
}

data Stored { pasted: Text, charts: List<Chart>?, regroupings: List<Regrouping> }
Stored is Json

// Saves a show as another tab would, which is quicker than making it with the controls.
pub fn store_show(
  tab: BrowserTab,
  pasted: Str,
  charts: List<Chart>? = none,
  regroupings: [Regrouping] = [],
) {
  tab.store(:local, "show", json.encode(Stored { pasted, charts, regroupings }))
}

pub fn point_at_field(tab: BrowserTab, x: F64, y: F64) {
  scale = tab.bounding_box(css("#band")).width / 1600.0
  tab.point_at(css("#band"), x * scale, y * scale)
}

pub fn click_field(tab: BrowserTab, x: F64, y: F64) {
  point_at_field(tab, x, y)
  tab.pointer_down()
  tab.pointer_up()
}

pub fn expect_clear_signs(tab: BrowserTab) {
  stage = tab.bounding_box(css("#band"))
  boxes = tab.bounding_boxes(css(".sign:not(.cell), .scoreboard"))
  for i, box in boxes {
    expect not boxes[..i].any(other => other.overlaps(box))
    expect stage.x <= box.x and box.x + box.width <= stage.x + stage.width
    expect box.y + box.height <= stage.y + stage.height
  }
}

// Copied cells, with P1, P2 and so on in a first column of names.
pub fn named_survey(headings: Str, rows: [Text]) -> Text {
  "Name\t{headings}\n" + List.filled_by(rows.size, i => "P{i + 1}\t{rows[i]}\n").join("")
}

pub fn hand(row: Int) -> Text {
  if row % 2 == 0 { "Left" } else { "Right" }
}

pub fn foods() -> List<Text> {
  text = "Pizza,pizza,Pizza,piza,Pizza!,Sushi,sushi,Tacos,taco,Pasta,Burgers,Ice cream,icecream,"
    + "Ramen,Curry,Fries,Steak,Dumplings,Mango,Salad,Nachos,Pho,Pizza,Sushi,Tacos,Pasta,Pizza,"
  text.split(',').list().map(food => "{food}")
}

pub const clubs: List<Text> = [
  "Sports, Reading", "sports", "Reading;Music", "Esports, Music", "Music,  SPORTS, Reading",
  "Sports, Sports", "Sports day", "Reading", "Music",
]

pub fn beside_hand(heading: Str, cells: [Text]) -> Text {
  named_survey("{heading}\tHand", List.filled_by(cells.size, i => "{cells[i]}\t{hand(i)}"))
}

pub fn use_tool(tab: BrowserTab, tool: Str, typed: Str) {
  tab.type(tool, typed)
  tab.press_in(tool, "enter")
}

pub fn ask(tab: BrowserTab, choice: Str) { use_tool(tab, "Ask about a choice", choice) }
pub fn refusal(tab: BrowserTab) -> Text { tab.texts(css(".tool [role=alert]")).join("") }

// Each of `boxes` is the label of a tick box, such as "Group Dog" or "Answer dog".
pub fn count_as(tab: BrowserTab, boxes: [Str], name: Str) {
  for box in boxes { tab.click(box) }
  use_tool(tab, "Count as", name)
}

// Makes the foods fit, starting with the survey's form open.
pub fn tidy_foods(tab: BrowserTab) {
  tab.click("Regroup Food")
  count_as(tab, ["Group piza", "Group Pizza!"], "Pizza")
  count_as(tab, ["Group taco"], "Tacos")
}

// Only Hand is charted at first, and P4 has the plume.
pub fn with_tidy_foods() -> BrowserTab {
  tab = open_page()
  paste_survey(tab, beside_hand("Food", foods()))
  expect acts(tab) == ["Hand"]
  for button in ["Find by name", "P4", "Edit your survey"] { tab.click(button) }
  tidy_foods(tab)
  tab.click("Take the field")
  tab
}

// This leaves Regroup open, over Food's bars.
pub fn with_four_foods() -> BrowserTab {
  tab = with_tidy_foods()
  choose_act(tab, 2)
  wait(4s)
  tab.click("Regroup the answers to Food")
  count_as(tab, ["Group icecream"], "Ice cream")
  use_tool(tab, "Keep the largest", "4")
  tab
}

pub const four_foods = "Pizza 7, Sushi 3, Tacos 3, Pasta 2, Other 12, (blank) 1"
