// What the audience can read of the answers, on the signs or in a key.
import test_tabs { BoundingBox, BrowserTab, css }
import ./helpers { open_page, paste_survey }

with test_tabs

fn boxes(tab: BrowserTab, selector: Str) -> List<BoundingBox> {
  if tab.count(css(selector)) == 0 { [] } else { tab.bounding_boxes(css(selector)) }
}

// A line of text may stand a pixel taller than the space that it's given.
fn holds(outer: BoundingBox, inner: BoundingBox) -> Bool {
  outer.x - 1.5 <= inner.x
    and inner.x + inner.width <= outer.x + outer.width + 1.5
    and outer.y - 1.5 <= inner.y
    and inner.y + inner.height <= outer.y + outer.height + 1.5
}

fn expect_whole_signs(tab: BrowserTab) {
  rooms = boxes(tab, ".sign .answer")
  for i, words in boxes(tab, ".sign .words") { expect holds(rooms[i], words) }
}

// Each sign's answer, which is looked up in the key if the sign has a letter.
fn answers(tab: BrowserTab) -> List<Text> {
  expect_whole_signs(tab)
  (letters, keyed) = (tab.texts(css(".key .letter")), tab.texts(css(".key .words")))
  expect tab.texts(css(".sign .letter")) == letters
  tab.texts(css(".sign :is(.words, .letter)"))
    .map(shown => if letters.find(shown) is some(i) { keyed[i] } else { shown })
}

const journeys: List<Text> = [
  "I usually walk to school with my friends",
  "I usually walk to school with my parents",
  "I usually walk to school on my own",
  "I usually ride to school on the bus",
  "I usually ride to school on my bike",
  "I usually ride to school in a car",
]

const years: List<Text> = ["7", "8", "9", "10"]

fn open_journeys() -> BrowserTab {
  rows = List.filled_by(24, i => "{journeys[i % 6]}\t{years[i % 4]}")
  tab = open_page()
  paste_survey(tab, "How do you get to school?\tYear\n{rows.join("\n")}")
  tab
}

fn counts(tab: BrowserTab) -> Text { tab.texts(css(".sign .figures b")).join(" ") }

test "six long answers that start alike can be read in full in every shape" {
  tab = open_journeys()
  for shape in ["Bars", "Ring"] {
    tab.click(shape)
    expect answers(tab) == journeys and counts(tab) == "4 4 4 4 4 4"
  }

  tab.click("Crossed table")
  expect answers(tab) == journeys + years and counts(tab) == "4 4 4 4 4 4 6 6 6 6"
  tab.type("Question", "Year")
  expect answers(tab) == years + journeys and counts(tab) == "6 6 6 6 4 4 4 4 4 4"
}
