// Splits pasted text into its headings, and a row of cells for each answer sheet.
import csv
import unicode

// A larger band would be too small to see.
pub const most_sheets = 600

pub type Problem =
  | no_sheets
  | too_many_sheets
  | extra_cells(line: Int)
  | bad_quotes(line: Int)
  | no_questions(notes: List<Text>)

pub fn Problem.advice(self) -> Text {
  match self {
    :no_sheets => "Put the questions on the first line, and then a line for each person."
    :too_many_sheets => "The field has room for {most_sheets} marchers, and this has more."
    :extra_cells(line) => "Line {line} has more answers than the first line has questions. If an answer has a comma in it, put it in \"quotes\"."
    :bad_quotes(line) => "The quotation marks on line {line} don't pair up."
    :no_questions(notes) => "There's no question to chart. {notes.join(" ")}".trim()
  }
}

pub type Sheets { pub readonly headings: List<Text>, pub readonly rows: List<List<Text>> }
  claim @rows.size > 0

// A row that stops short has left its last questions blank.
pub fn Sheets.column(self, position: Size) -> List<Text> {
  @rows.map(row => row.get(position) else "")
}

pub fn read(pasted: Str) -> Sheets {
  text = (pasted.strip_prefix("\u{feff}") else pasted).replace("\r\n", "\n").replace("\r", "\n")
  split(text, separator_of(text)) catch csv.ParseError(error) {
    fail Problem.bad_quotes(error.line)
  }
}

fn split(text: Str, separator: csv.Separator) -> Sheets {
  repaired =
    csv.repair(text, separator, csv.Leniency { quotes: :allow_stray, trim_around_quotes: true })
  var reader = csv.reader_with_blank_lines(repaired, separator)
  var headings = List<Text>(), rows = List<List<Text>>()
  while reader.next() {
    cells: List<Text> = reader.row.map(cell => unicode.trim(cell))
    last_filled = cells.find_last_where(cell => not cell.is_empty())
    if headings.is_empty() {
      if last_filled is not none { headings = with_titles(cells) }
      continue
    }

    // An empty line is somebody's blank only if there's a single question.
    if cells == [""] and headings.size > 1 { continue }
    if (last_filled else 0) >= headings.size { fail Problem.extra_cells(reader.line) }
    if rows.size == most_sheets { fail Problem.too_many_sheets }
    rows.push(cells)
  }

  if rows.is_empty() { fail Problem.no_sheets }
  Sheets { headings, rows }
}

// Cells that are copied from a spreadsheet have tabs between them. A single column is read that way
// too, so that "Cats, dogs or fish?" stays in one piece.
fn separator_of(text: Str) -> csv.Separator {
  lines = text.lines().filter(line => not line.is_blank())
  first = lines.first() else return '\t'
  guess = csv.guess_separator(text)
  is_split = first.has(guess) and lines[1..].any(line => line.has(guess))
  if is_split and not first.has('\t') { guess } else { '\t' }
}

fn with_titles(headings: [Text]) -> List<Text> {
  List.filled_by(headings.size, i => if headings[i].is_empty() {
    "Column {i + 1}"
  } else {
    headings[i]
  })
}
