// How pasted text is split into people and their answers. These read it as a whole survey, since
// that's what a wrong guess would spoil.
import ./sheets
import ./survey { Position, read, titles }

fn first_cells(text: Str) -> List<Text> { read(text).questions[0].cells }

test "tabs, commas and semicolons all separate cells" {
  for text in [
    "Name\tPet\nAl\tDog, big\n",
    "\u{feff}Name,Pet\r\nAl, \"Dog, big\"\r\n",
    "\nName;Pet\rAl;Dog, big",
  ] {
    expect read(text).names == ["Al"] and first_cells(text) == ["Dog, big"]
  }
}

test "an empty cell before a quoted one keeps its place" {
  expect read("A\tB\tC\nx\t\t\"y\"\n\t\"z\"\t").questions.map(it => it.cells.join("|"))
    == ["x|", "|z", "y|"]
}

test "the first heading can have a line break in it" {
  expect titles("\"Which pet?\nPick one\",Lunch\nDog,Soup") == ["Which pet?\nPick one", "Lunch"]
  expect titles("\"Cats, dogs?\nPick one\"\nCats, I think") == ["Cats, dogs?\nPick one"]
}

test "a single column keeps its commas, and its empty lines are blanks" {
  expect titles("Cats, dogs or fish?\nCats\nFish") == ["Cats, dogs or fish?"]
  expect first_cells("Pet\nDog, cat\n\nFish\n") == ["Dog, cat", "", "Fish"]
}

test "one answer with a comma doesn't cut a lone question in two" {
  text = "Cats, dogs or fish?\nCats\nDogs\n\nCats, I think"
  expect titles(text) == ["Cats, dogs or fish?"]
  expect first_cells(text) == ["Cats", "Dogs", "", "Cats, I think"]
}

test "nor does it when the heading's comma is inside a number" {
  puppy =
    read("Would you rather have $1,000 or a puppy?\nPuppy\nPuppy\n$1,000\nPuppy\nPuppy\nPuppy")
  expect puppy.questions.map(it => it.title) == ["Would you rather have $1,000 or a puppy?"]
  expect puppy.questions[0].labels() == ["Puppy", "$1,000"]
    and puppy.questions[0].counts() == [5, 1]
  expect titles("Do you walk 10,000 steps a day?\nYes\nNo\nYes\nNo, never")
    == ["Do you walk 10,000 steps a day?"]
}

test "typed rows may stop short, even if most do" {
  survey = read("Name,Pet\nAda,Dog\nBo\nCy")
  expect survey.names == ["Ada", "Bo", "Cy"] and survey.questions.map(it => it.title) == ["Pet"]
  expect survey.questions[0].answers == [:given("Dog"), :blank]
  expect survey.questions[0].counts() == [1, 2]
}

test "ticked choices don't hide the semicolons between cells" {
  expect first_cells("Name;Cats, dogs, or fish?\nAl;Cats, Dogs\nBo;Dogs, Fish")
    == ["Cats, Dogs", "Dogs, Fish"]
}

test "short rows and rows of empty cells are people, and empty lines aren't" {
  survey = read("Pet,Lunch\nDog,Soup\n\nCat\n,\nDog,Soup,,\n\n")
  expect survey.questions[1].cells == ["Soup", "", "", "Soup"]
  expect survey.notes == ["1 empty row will march as blank. Delete any that isn't a person."]
}

test "people who are run together by stray quotes don't go missing in silence" {
  survey = read("Name,Pet\nJo,Cat\nAl,\"Rex\nBo,Cat\nCy,Fish 2\"")
  expect survey.names == ["Jo", "Al"]
  expect survey.notes == [
    "A cell has several lines on sheet 2. If they're different people, take out the quotation marks around them.",
  ]
}

test "two people who write ditto marks are still two people" {
  survey = read("Name\tPet\nAl\tDog\nBo\t\"\nCy\t\"\nDi\tCat")
  expect survey.names == ["Al", "Bo", "Cy", "Di"]
  expect survey.questions[0].cells == ["Dog", "\"", "\"", "Cat"]
}

test "ditto marks that could be a quoted cell are warned of" {
  expect read("Pet\nDog\n\"\nCat\n\"").notes.any(note => note.contains("several lines on sheet 2"))
}

test "text that isn't a survey is refused" {
  expect read("") fails sheets.Problem.no_sheets
  expect read("Pet,Lunch\n") fails sheets.Problem.no_sheets
  expect read("Name\nAl") fails sheets.Problem.no_questions(_)
  expect read("Name,Pet\nAl,Dog\nJo,Dog,big") fails sheets.Problem.extra_cells(3)
  expect read("Name,Pet\nAl,\"Dog\nJo,Cat") fails sheets.Problem.bad_quotes(2)
  expect read("Pet\n{"Dog\n".repeat(601)}") fails sheets.Problem.too_many_sheets
  expect read("Pet\n{"Dog\n".repeat(600)}").names.size == 600
}

table Cell  | text: Str {
  empty     | ""
  plain     | "Dog"
  comma     | "a, b"
  semicolon | "a;b"
  quote     | "12\" sub"
  two_lines | "a\nb"
}

test "every row that's written is read back as one respondent" (
  rows: List<(Cell, Cell)>,
  has_tabs: Bool,
) {
  var writer = csv.Writer.for_programs(if has_tabs { '\t' } else { ',' })
  writer.write_row(["First", "Second"])
  writer.write_row(["x", "y"])
  for (first, second) in rows { writer.write_row([first.text, second.text]) }

  survey = read(writer.take_text())
  expect survey.questions[0].cells[1..].join("|") == rows.map(row => row.0.text).join("|")
  expect survey.questions[1].cells[1..].join("|") == rows.map(row => row.1.text).join("|")
}

table Heading | text: Str {
  plain       | "Pet"
  comma       | "Cats, dogs or fish?"
  semicolon   | "Pick one; be honest"
  quote       | "Your \"best\" pet"
  two_lines   | "Which pet?\nPick one"
}

// Writes cells as a spreadsheet does, without the library that reads them.
fn spell_row(cells: [Text], separator: Str) -> Text {
  cells
    .map(cell => if cell.contains(separator) or cell.has('"') or cell.has('\n') {
      "\"{cell.replace("\"", "\"\"")}\""
    } else {
      cell
    })
    .join(separator)
}

test "each name keeps its own answers, however the file is written" (
  headings: (Heading, Heading),
  more: List<(Cell, Cell)>,
  name_column: Position,
) {
  answers = more + [(Cell.plain, Cell.plain)]
  var rows: List<List<Text>> = [[headings.0.text, "Email", headings.1.text]]
  for (first, second) in answers { rows.push([first.text, "a@example.com", second.text]) }
  for i in 0..rows.size {
    rows[i].insert(name_column, if i == 0 { "Name" } else { "Pupil {i}" })
  }

  for separator in ["\t", ",", ";"] {
    for ending in ["\n", "\r\n", "\r"] {
      survey = read(rows.map(row => spell_row(row, separator)).join(ending))
      expect survey.names == List.filled_by(answers.size, i => "Pupil {i + 1}")
      expect survey.questions.map(it => it.title) == [headings.0.text, headings.1.text]
      expect survey.questions[0].cells == answers.map(it => "{it.0.text}")
      expect survey.questions[1].cells == answers.map(it => "{it.1.text}")
    }
  }
}

// These are a third of a band, which has at most 600.
type OddCells = List<Cell> where it.size < 200

test "a lone column in which most answers are plain is one question, with everyone in it" (
  heading: Heading,
  odd: OddCells,
) {
  cells = odd.flat_map(cell => [cell, Cell.plain, Cell.plain]).map(it => "{it.text}") + ["Cat"]
  for separator in ["\t", ",", ";"] {
    text = (["{heading.text}"] + cells).map(cell => spell_row([cell], separator)).join("\n")
    expect titles(text) == [heading.text] and first_cells(text) == cells
  }
}

table Beside | text: Str {
  letter     | "a"
  zero       | "0"
  nine       | "9"
  space      | " "
}

type Answers = Size where it <= 6

test "a heading's mark parts two columns just when enough of the answers have one" (
  left: Beside,
  right: Beside,
  marked: Answers,
  plain: Answers,
  is_semicolon: Bool,
) {
  mark = if is_semicolon { ";" } else { "," }
  heading = "Is {left.text}{mark}{right.text} it?"
  rows = List.filled(marked, "No{mark} never") + List.filled(plain, "Yes") + ["", "Yes"]
  is_in_number = mark == "," and left is :zero | :nine and right is :zero | :nine
  is_split = marked > 0 and (marked >= plain + 1 or not (right == :space or is_in_number))

  found = sheets.read("{heading}\n{rows.join("\n")}")
  expect found.headings.size == if is_split { 2 } else { 1 }
  if not is_split {
    expect found.headings == [heading] and found.column(0) == rows
  }
}

type Ticks = Int where 1 <= it <= 4

test "the separator is the mark that every row has equally many of" (
  heading: Ticks,
  more: List<Ticks>,
) {
  for (separator, other) in [(";", ", "), (",", ";"), (",", " | ")] {
    cells = ([heading] + more + [2, 3]).map(ticks => List.filled(ticks, "Dog").join(other))
    text = cells.map(cell => "{cell}{separator}Soup").join("\n")
    expect titles(text) == [cells[0], "Soup"] and first_cells(text) == cells[1..]
  }
}

table Scrawl | text: Str {
  plain      | "Dog"
  ditto      | "\""
  opened     | "\"Rex"
  inches     | "12\""
  title      | "\"Up\""
  sequel     | "\"Up\" 2"
  spaced     | " \"Rex "
}

fn without_quotes(cell: Str) -> Text { cell.replace("\"", "").trim() }

test "copied cells keep their rows and columns, whatever quotation marks people typed" (
  more: List<(Scrawl, Scrawl)>,
) {
  people = more + [(Scrawl.plain, Scrawl.plain)]
  survey = read("Pet\tFilm\n" + people.map(it => "{it.0.text}\t{it.1.text}").join("\n"))
  expect survey.questions[0].cells.map(cell => without_quotes(cell))
    == people.map(it => without_quotes(it.0.text))
  expect survey.questions[1].cells.map(cell => without_quotes(cell))
    == people.map(it => without_quotes(it.1.text))
}

test "copied columns may have two lines in every cell, as a bilingual survey's do" {
  cells = List.filled_by(3, _ => "{each("Dog", "Dog\nChien")}")
  survey = read("{spell_row(cells, "\t")}\n".repeat(2))
  expect survey.source.headings == cells and survey.source.rows == [cells]
}

test "there's a marcher for each line below the first, or else a warning" (
  heading: Scrawl,
  more: List<Scrawl>,
) {
  cells = [heading] + more + [Scrawl.plain, Scrawl.plain]
  for start in ["", "Al,", "Al;"] {
    survey = read(cells.map(cell => "{start}{cell.text}").join("\n")) catch problem {
      expect problem is :bad_quotes(_)
      continue
    }

    expect (survey.names.size == cells.size - 1)
      != survey.notes.any(note => note.contains("several lines"))
  }
}

test "any text is read or refused without a panic" (text: Text) {
  _ = read("A,B\n{text}") catch _ { return }
  _ = read(text) catch _ { return }
}

test "a first line of sep=; only gives the separator" {
  text = "sep=;\nName;Pet;Age\nAda;Dog;11\nBo;Cat;12"
  expect read(text).names == ["Ada", "Bo"] and titles(text) == ["Pet", "Age"]
}

test "a file that names its separator is split there and nowhere else" (
  heading: Heading,
  more: List<Cell>,
) {
  column = ["{heading.text}"] + more.map(it => "{it.text}") + ["a, b;c\td"]
  for separator in [";", ","] {
    for width in 1..=2 {
      rows = column.map(cell => List.filled(width, cell))
      lines = ["sep={separator}"] + rows.map(row => spell_row(row, separator))
      for text in [lines.join("\n"), "\u{feff}" + lines.join("\r\n"), "\n" + lines.join("\r")] {
        found = read(text).source
        expect found.headings == rows[0] and found.rows == rows[1..]
      }
    }
  }
}

test "the sep= line still counts when a mistake's line is given, and only comes first" {
  expect read("sep=;\nName;Pet\nAl;Dog;big") fails sheets.Problem.extra_cells(3)
  expect read("sep=,") fails sheets.Problem.no_sheets
  expect first_cells("Code\nsep=;") == ["sep=;"] and titles("sep=;Pet\nYes;Dog") == ["sep=", "Pet"]
}

test "a tab inside a quoted heading is part of the heading" {
  survey = read("Name,\"Best\tpet\"\nAda,Dog\nBo,Cat")
  expect survey.names == ["Ada", "Bo"] and survey.questions.map(it => it.title) == ["Best\tpet"]
  expect survey.questions[0].answers == [:given("Dog"), :given("Cat")]
  expect survey.questions[0].counts() == [1, 1]
}

table Tabbed | text: Str {
  plain      | "Pet"
  tab        | "Best\tpet"
  tabs       | "a,\tb;\tc"
  quotes     | "\"Best\"\t\"pet\""
  two_lines  | "Which pet?\nPick\tone"
}

type Width = Int where 1 <= it <= 3

test "a tab between quotes never splits a cell, wherever it is" (
  heading: (Tabbed, Tabbed, Tabbed),
  first: (Tabbed, Tabbed, Tabbed),
  width: Width,
) {
  // If the rows are alike then every line has as many tabs, as copied cells do.
  for drawn in [[heading, first], [heading, heading]] {
    for separator in [",", ", ", ";", "|", "\t"] {
      var rows = drawn.map(row => [row.0, row.1, row.2][..width].map(cell => "{cell.text}"))

      // A short row keeps these from being copied cells, in which quotes never join two.
      if separator == "\t" { rows.push(["Dog"]) }
      lines = rows.map(row => row.map(cell => spell_row([cell], "\t")).join(separator))
      found = read(lines.join("\n")).source
      expect found.headings == rows[0] and found.rows == rows[1..]
    }
  }
}

test "nor does a semicolon, even if every row has one" {
  expect first_cells("Name,\"Pets; tick any\"\nAda,\"Dog;Cat\"") == ["Dog;Cat"]
}

test "stray quotes in copied headings don't hide the tab between them" {
  expect titles("Say, \"hi\tHeight in \"\nHi\t60") == ["Say, \"hi", "Height in \""]
}
