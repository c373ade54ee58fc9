// Reads pasted text as its headings, and a row of cells for each answer sheet.
import csv
import unicode
import ./splitting

// A larger band would be too small to see.
pub const most_sheets = 600

pub type Problem =
  | no_sheets
  | too_many_sheets
  | extra_cells(line: Int)
  | bad_quotes(line: Int)
  | no_questions(notes: List<Text>)

pub fn Problem.advice(self) -> Text {
  match self {
    :no_sheets => "Put the questions on the first line, and then a line for each person."
    :too_many_sheets => "The field has room for {most_sheets} marchers, and this has more."
    :extra_cells(line) => "Line {line} has more answers than the first line has questions. If an answer has a comma in it, put it in \"quotes\"."
    :bad_quotes(line) => "The quotation marks on line {line} don't pair up."
    :no_questions(notes) => "There's no question to chart. {notes.join(" ")}".trim()
  }
}

// `run_on` names the rows that take up several lines, such as "sheet 2".
pub type Sheets {
  pub readonly headings: List<Text>,
  pub readonly rows: List<List<Text>>,
  pub readonly run_on: List<Text>,
}
  claim @rows.size > 0

// What the page calls a column, whose heading may be empty.
pub fn Sheets.title(self, position: Size) -> Text {
  claim @headings[position].is_empty() or result == @headings[position]

  if @headings[position].is_empty() { "Column {position + 1}" } else { @headings[position] }
}

// A row that stops short has left its last questions blank.
pub fn Sheets.column(self, position: Size) -> List<Text> {
  claim @is_column(result, position)

  @rows.map(row => row.get(position) else "")
}

pub fn read(pasted: Str) -> Sheets {
  claim if succeeds { result.are_all_of(records_in(pasted)) }

  from_records(records_in(pasted))
}

// A line of the text, or several if a quoted cell has line breaks in it. Its cells are trimmed.
data Record { line: Int, cells: List<Text>, runs_on: Bool }

fn records_in(pasted: Str) -> List<Record> {
  claim if succeeds {
    (strict, separator) = splitting.as_strict_csv(pasted)
    are_records_of(result, strict, separator)
  }

  (strict, separator) = splitting.as_strict_csv(pasted)
  split(strict, separator) catch csv.ParseError(error) { fail Problem.bad_quotes(error.line) }
}

fn split(text: Str, separator: csv.Separator) -> List<Record> {
  claim if succeeds { are_records_of(result, text, separator) }

  var reader = csv.reader_with_blank_lines(text, separator), records = List<Record>()
  while reader.next() {
    invariant reader.remaining() == csv.after_records(text, separator, true, records.size)

    records.push(Record {
      line: reader.line,
      cells: reader.row.map(cell => unicode.trim(cell)),
      runs_on: reader.row.any(cell => cell.has('\n')),
    })
  }

  records
}

fn from_records(records: [Record]) -> Sheets {
  claim if succeeds { result.are_all_of(records) }

  // Text is refused only if it has nobody, too many people, or an answer under no heading.
  claim succeeds
    == (heading_position(records) is some(top)
      and 1 <= people_below(records, top).size <= 600
      and every person in people_below(records, top) {
        every column in records[top].cells.size..person.cells.size {
          person.cells[column].is_empty()
        }
      })

  top = records.find_where(record => record.cells.any(cell => not cell.is_empty()))
    else fail Problem.no_sheets
  headings = records[top].cells

  // An empty line is somebody's blank only if there's a single question.
  people = records[top + 1..].filter(record => headings.size == 1 or record.cells != [""])
  if people.is_empty() { fail Problem.no_sheets }
  if people.size > most_sheets { fail Problem.too_many_sheets }
  for person in people {
    last_filled = person.cells.find_last_where(cell => not cell.is_empty())
    if (last_filled else 0) >= headings.size { fail Problem.extra_cells(person.line) }
  }

  Sheets {
    headings,
    rows: people.map(person => person.cells),
    run_on: name_run_on(records[..=top], people),
  }
}

fn name_run_on(above: [Record], people: [Record]) -> List<Text> {
  var names: List<Text> = if above.any(it => it.runs_on) { ["the first row"] } else { [] }
  for i, person in people {
    if person.runs_on { names.push("sheet {i + 1}") }
  }

  names
}

// What follows is the wording of the rules, and never runs.

// There's a cell for each sheet, which is what that sheet has at this position.
pub spec fn Sheets.is_column(self, cells: [Text], position: Size) -> Bool {
  cells.size == @rows.size and every sheet, row in @rows {
    if position < row.size { cells[sheet] == row[position] } else { cells[sheet].is_empty() }
  }
}

// They're the text's CSV records, each once and in order, with none left over.
spec fn are_records_of(records: [Record], text: Str, separator: u8) -> Bool {
  csv.after_records(text, separator, true, records.size) == ""
    and every i in 0..records.size { is_record_at(records[i].cells, i, text, separator) }
}

spec fn is_record_at(cells: [Text], position: Int, text: Str, separator: u8) -> Bool {
  any written: List<Text> {
    csv.is_next_row(written, csv.after_records(text, separator, true, position), separator, true)
      and cells.size == written.size
      and every column in 0..cells.size { cells[column] == unicode.trim(written[column]) }
  }
}

// The headings are the first record that has anything in it.
spec fn heading_position(records: [Record]) -> Int? {
  records.find_where(record => record.cells.any(cell => not cell.is_empty()))
}

// Every record below the headings is a person, except for an empty line among several columns.
spec fn people_below(records: [Record], top: Int) -> [Record] {
  require 0 <= top < records.size

  records[top + 1..].filter(record => records[top].cells.size == 1 or record.cells != [""])
}

// Each person is exactly one sheet, and each heading is over its own column.
spec fn Sheets.are_all_of(self, records: [Record]) -> Bool {
  top = heading_position(records) else return false
  @rows == people_below(records, top).map(person => person.cells)
    and @headings == records[top].cells
}
