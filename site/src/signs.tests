// What the audience can read of the answers, on the signs or in a key.
import test_tabs { BoundingBox, BrowserTab, css }
import unicode
import ./drawing/camera
import ./formations/layout { Place }
import ./helpers {
  cells, expect_clear_signs, go_to, hand, named_survey, open_page, paste_survey, store_show,
  tallies_of,
}
import ./rules/chart { Chart }
import ./rules/survey { Survey }

with test_tabs

fn boxes(tab: BrowserTab, selector: Str) -> List<BoundingBox> {
  if tab.count(css(selector)) == 0 { [] } else { tab.bounding_boxes(css(selector)) }
}

// A line of text may stand a pixel taller than the space that it's given.
fn holds(outer: BoundingBox, inner: BoundingBox) -> Bool {
  outer.x - 1.5 <= inner.x
    and inner.x + inner.width <= outer.x + outer.width + 1.5
    and outer.y - 1.5 <= inner.y
    and inner.y + inner.height <= outer.y + outer.height + 1.5
}

fn expect_whole_signs(tab: BrowserTab) {
  rooms = boxes(tab, ".sign .answer")
  for i, words in boxes(tab, ".sign .words") { expect holds(rooms[i], words) }
}

// Each sign's answer, which is looked up in the key if the sign has a letter.
fn answers(tab: BrowserTab) -> List<Text> {
  expect_whole_signs(tab)
  (letters, keyed) = (tab.texts(css(".key .letter")), tab.texts(css(".key .words")))
  expect tab.texts(css(".sign .letter")) == letters
  tab.texts(css(".sign :is(.words, .letter)"))
    .map(shown => if letters.find(shown) is some(i) { keyed[i] } else { shown })
}

const journeys: List<Text> = [
  "I usually walk to school with my friends",
  "I usually walk to school with my parents",
  "I usually walk to school on my own",
  "I usually ride to school on the bus",
  "I usually ride to school on my bike",
  "I usually ride to school in a car",
]

const years: List<Text> = ["7", "8", "9", "10"]

fn open_journeys() -> BrowserTab {
  rows = List.filled_by(24, i => "{journeys[i % 6]}\t{years[i % 4]}")
  tab = open_page()
  paste_survey(tab, "How do you get to school?\tYear\n{rows.join("\n")}")
  tab
}

fn counts(tab: BrowserTab) -> Text { tab.texts(css(".sign .figures b")).join(" ") }

test "six long answers that start alike can be read in full in every shape" {
  set_time_limit(3m)
  tab = open_journeys()
  for shape in ["Bars", "Ring"] {
    tab.click(shape)
    expect answers(tab) == journeys and counts(tab) == "4 4 4 4 4 4"
  }

  tab.click("Crossed table")
  expect answers(tab) == journeys + years and counts(tab) == "4 4 4 4 4 4 6 6 6 6"
  tab.type("Question", "Year")
  expect answers(tab) == years + journeys and counts(tab) == "6 6 6 6 4 4 4 4 4 4"
}

const charts: List<Chart> = [:bars(0), :ring(0), :crossed(0, 1)]
const prose = "I usually walk to school with my friends and "

// Each answer is `filler`, over and over, until a last character that tells it from the others.
// Most people give the first answer, which crowds the other signs to one side of the ring.
fn survey_of(lengths: [Int], filler: Str, has_blank: Bool, people: Int = 60) -> Text {
  written = List.filled_by(
    lengths.size,
    i => "{unicode.first_graphemes(filler.repeat(lengths[i]), lengths[i] - 1)}{i.hex(1)}",
  )
  rows =
    List.filled_by(people, i => "{written.get(i) else written[0]}\t{written[i % written.size]}\n")
  "Lopsided\tEven\n{rows.join("")}{if has_blank { "\t" } else { "" }}"
}

// Steps through the charts, first on the page and then presenting.
fn look_at_each(tab: BrowserTab, pasted: Str, look: fn(Survey, Chart)) {
  store_show(tab, pasted, charts: charts)
  for _ in 0..2 {
    for shown in charts {
      look(survey.read(pasted), shown)
      tab.press("right")
    }

    for key in ["left", "left", "left", "f"] { tab.press(key) }
  }
}

fn expect_every_answer(tab: BrowserTab, asked: Survey, shown: Chart) {
  expect answers(tab)
    == shown.questions().flat_map(i => asked.questions[i].answers.map(it => it.label()))
  letters = tab.texts(css(".sign .letter"))
  expect Set.of(letters).size == letters.size
  expect_clear_signs(tab)
  expect_counts_apart(tab)
}

// A count has a panel that fills one end of its sign, and is spoken after a colon.
fn expect_counts_apart(tab: BrowserTab) {
  (panels, names) = (boxes(tab, ".figures"), boxes(tab, ".sign :is(.answer, .letter)"))
  for i, sign in boxes(tab, ".sign:not(.cell)") {
    corner = BoundingBox {
      x: sign.x + sign.width,
      y: sign.y + sign.height,
      width: 0.0,
      height: 0.0,
    }

    expect holds(sign, panels[i]) and holds(panels[i], corner) and not panels[i].overlaps(names[i])
  }

  expect tab.texts(css(".sign:not(.cell)")).all(text => text.contains(": "))
}

fn expect_no_spot_covered(tab: BrowserTab, asked: Survey, shown: Chart) {
  (stage, covers) = (tab.bounding_box(css("#band")), boxes(tab, ".sign, .key"))
  scale = stage.width / camera.width
  expect (stage.height - scale * camera.height).abs() < 1.0
  for plot in shown.lay_out(asked, shown.grouping(asked).counts()).plots {
    for spot in plot.spots {
      feet = camera.project(Place.of(spot))
      (x, y) = (stage.x + scale * feet.x, stage.y + scale * feet.y)
      expect not covers.any(cover => holds(cover, BoundingBox { x, y, width: 0.0, height: 0.0 }))
    }
  }
}

// Nobody has to scroll to read the nth key, and its text isn't tiny.
fn expect_key_in_sight(tab: BrowserTab, nth: Int, width: Int, height: Int) {
  screen = BoundingBox { x: 0.0, y: 0.0, width: F64(width), height: F64(height) }
  key = tab.bounding_box(css(".key:nth-of-type({nth})"))
  expect holds(screen, key) and not key.overlaps(tab.bounding_box(css("#band")))
  entries = boxes(tab, ".key:nth-of-type({nth}) .words")
  for i, words in entries {
    expect holds(key, words) and words.height >= 13.0
    expect not entries[..i].any(other => other.overlaps(words))
  }
}

fn expect_readable(pasted: Str, width: Int, height: Int) {
  tab = open_page()
  tab.resize(width, height)
  look_at_each(tab, pasted, (asked, shown) => {
    expect_every_answer(tab, asked, shown)
    expect_no_spot_covered(tab, asked, shown)
    for nth in 1..=tab.count(css(".key")) { expect_key_in_sight(tab, nth, width, height) }
  })
}

test "up to eight answers of mixed lengths can be read, and cover nothing" {
  set_time_limit(3m)
  signs = each(1..=9)
  count = min(signs, 8)
  lengths = List.filled_by(count, i => 60 - 56 * i / count)
  expect_readable(survey_of(lengths, prose, signs > count), 1280, 800)
}

test "so can eight of sixty characters, however wide those are" {
  set_time_limit(3m)
  expect_readable(survey_of(List.filled(8, 60), each(prose, "W", "🐶"), true), 1280, 800)
}

test "so can they above and below the caption for a plumed person" {
  set_time_limit(3m)
  pasted = survey_of(List.filled(8, 60), each(prose, "W"), true)
  tab = open_page()
  paste_survey(tab, pasted)
  tab.click("Pick at random")
  look_at_each(tab, pasted, (asked, shown) => {
    expect_every_answer(tab, asked, shown)
    expect_no_spot_covered(tab, asked, shown)
    for nth in 1..=tab.count(css(".key")) { expect_key_in_sight(tab, nth, 1280, 800) }
  })
}

test "so can they in a window of another shape" {
  set_time_limit(3m)
  (width, height) = each((1920, 800), (1280, 1400), (2560, 1440))
  expect_readable(survey_of(List.filled(8, 60), "W", false), width, height)
}

test "so can they with the smallest band or the largest" {
  set_time_limit(5m)
  (lengths, people) = each((List.filled(5, 50), 5), (List.filled(4, 40), 599))
  expect_readable(survey_of(lengths, prose, people > 5, people), 1280, 800)
}

test "so can they when they're crossed with a question that's past those limits" {
  set_time_limit(3m)
  rows = List.filled_by(16, i => "{prose.repeat(5)}{i}\t{"W".repeat(59)}{i % 8}")
  tab = open_page()
  paste_survey(tab, "Essay\tSentence\n{rows.join("\n")}")
  tab.click("Crossed table")
  expect_key_in_sight(tab, 2, 1280, 800)
  tab.type("Question", "Sentence")
  expect_key_in_sight(tab, 1, 1280, 800)
}

test "a letter has its sign's color in the key, and both go when the answers fit" {
  set_time_limit(3m)
  tab = open_journeys()
  tab.click("Crossed table")
  for selector in [".sign:nth-child(2)", ".key li:nth-child(2) .letter"] {
    expect tab.attribute(css(selector), "style")?.contains("rgb(255, 207, 64)") == true
  }

  tab.click("Next chart")
  expect tab.texts(css(".sign .words")) == years and tab.count(css(".key, .letter")) == 0
}

test "past those limits, no two signs read the same" {
  set_time_limit(3m)
  (count, length) = each((2, 400), (9, 30), (16, 200))
  tab = open_page()
  look_at_each(
    tab,
    survey_of(List.filled(count, length), prose, true),
    (asked, shown) => expect_every_answer(tab, asked, shown),
  )
}

test "nor do they once the window shrinks to a phone's" {
  set_time_limit(3m)
  tab = open_journeys()
  tab.click(each("Bars", "Ring"))
  tab.resize(390, 800)
  expect answers(tab) == journeys and not tab.overflows_horizontally(css("html"))
  expect_clear_signs(tab)
}

test "a count doesn't run on from an answer that ends in a number" {
  tab = open_page()
  paste_survey(tab, "Score\n0 to under 50\n")
  tab.click("Ring")
  expect helpers.signs(tab) == "0 to under 50: 1 · 100%"
}

test "a table with nine columns has no counts in its cells, but its signs have theirs" {
  set_time_limit(2m)
  rows = List.filled_by(8, i => "{hand(i)}\t{"ABCDEFGH"[i..=i]}")
  tab = open_page()
  paste_survey(tab, named_survey("Hand\tClub", rows))
  go_to(tab, "Hand × Club")
  expect cells(tab) == "1 0 1 0 1 0 1 0 0 1 0 1 0 1 0 1"

  paste_survey(tab, named_survey("Hand\tClub", rows + ["Left\t"]))
  expect tallies_of(tab, "Hand × Club")
    == "Left 5, Right 4, A 1, B 1, C 1, D 1, E 1, F 1, G 1, H 1, (blank) 1"
  expect cells(tab) == ""
}
