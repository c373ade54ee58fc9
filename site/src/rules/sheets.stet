// Splits pasted text into its headings, and a row of cells for each answer sheet.
import csv
import unicode

// A larger band would be too small to see.
pub const most_sheets = 600

const leniency = csv.Leniency { quotes: :allow_stray, trim_around_quotes: true }

// Any of these may end a cell, until the separator is known.
const cell_ends = ascii_set(",;|\t\n")

pub type Problem =
  | no_sheets
  | too_many_sheets
  | extra_cells(line: Int)
  | bad_quotes(line: Int)
  | no_questions(notes: List<Text>)

pub fn Problem.advice(self) -> Text {
  match self {
    :no_sheets => "Put the questions on the first line, and then a line for each person."
    :too_many_sheets => "The field has room for {most_sheets} marchers, and this has more."
    :extra_cells(line) => "Line {line} has more answers than the first line has questions. If an answer has a comma in it, put it in \"quotes\"."
    :bad_quotes(line) => "The quotation marks on line {line} don't pair up."
    :no_questions(notes) => "There's no question to chart. {notes.join(" ")}".trim()
  }
}

// `run_on` names the rows that take up several lines, such as "sheet 2".
pub type Sheets {
  pub readonly headings: List<Text>,
  pub readonly rows: List<List<Text>>,
  pub readonly run_on: List<Text>,
}
  claim @rows.size > 0

// What the page calls a column, whose heading may be empty.
pub fn Sheets.title(self, position: Size) -> Text {
  claim @headings[position].is_empty() or result == @headings[position]

  if @headings[position].is_empty() { "Column {position + 1}" } else { @headings[position] }
}

// A row that stops short has left its last questions blank.
pub fn Sheets.column(self, position: Size) -> List<Text> {
  claim @is_column(result, position)

  @rows.map(row => row.get(position) else "")
}

pub fn read(pasted: Str) -> Sheets {
  claim if succeeds { result.are_all_of(records_in(pasted)) }

  from_records(records_in(pasted))
}

// A line of the text, or several if a quoted cell has line breaks in it. Its cells are trimmed.
data Record { line: Int, cells: List<Text>, runs_on: Bool }

fn records_in(pasted: Str) -> List<Record> {
  claim if succeeds {
    (strict, separator) = as_strict_csv(pasted)
    are_records_of(result, strict, separator)
  }

  (strict, separator) = as_strict_csv(pasted)
  split(strict, separator) catch csv.ParseError(error) { fail Problem.bad_quotes(error.line) }
}

// Evens out the line endings, finds the separator and mends stray quotes. This is only tested.
fn as_strict_csv(pasted: Str, spares_numbers: Bool = true) -> (Text, csv.Separator) {
  text = without_unseen(with_each_line_ended(pasted))
  if with_separator_named(text) is some((rest, named)) {
    return (csv.repair(rest, named, leniency), named)
  }

  plain = without_quoted_separators(text)
  is_copied = is_grid(text) and plain.has('\t')
  if is_copied and has_stray_quotes(text) { return (with_each_cell_quoted(text), '\t') }
  separator = separator_of(if is_copied { text } else { plain }, spares_numbers)
  (csv.repair(text, separator, leniency), separator)
}

// Whether it's one column only because its heading has a comma between two digits.
pub fn is_spared_by_a_number(pasted: Str) -> Bool {
  as_strict_csv(pasted).1 != as_strict_csv(pasted, spares_numbers: false).1
}

fn with_each_line_ended(pasted: Str) -> Text {
  text = pasted.replace("\r\n", "\n").replace("\r", "\n")
  if text.ends_with("\n") { text } else { "{text}\n" }
}

// Drops the zero-width spaces and direction marks that come along with copied text. Joiners stay,
// since they change how a word or an emoji looks.
pub fn without_unseen(text: Str) -> Text {
  var seen = ""
  for char in text.chars {
    if char is '\u{200b}' | '\u{2060}' | '\u{feff}' { continue }
    if char is '\u{200e}' | '\u{200f}' | '\u{202a}'..='\u{202e}' | '\u{2066}'..='\u{2069}' {
      continue
    }

    seen.push_char(char)
  }

  seen
}

// Reads a first line such as "sep=;". It's left empty, so that the others keep their numbers.
fn with_separator_named(text: Str) -> (Text, csv.Separator)? {
  first = text.trim_start().cut('\n').0.trim()
  separator: csv.Separator = match first {
    "sep=;" => ';'
    "sep=," => ','
    else => return none
  }

  (above, below) = text.cut_text(first)
  ("{above}{try below}", separator)
}

// Puts a space for each separator in a quoted cell, since it's no sign of how the text is split.
fn without_quoted_separators(text: Str) -> Text {
  var plain = "", rest = text
  while rest.bytes.find_in(cell_ends) is some(next_end) {
    end = end_of_quoted_cell(rest) else next_end
    for char in rest[..end].chars {
      plain.push_char(if char is ',' | ';' | '|' | '\t' { ' ' } else { char })
    }

    plain.add(rest[end..=end])
    rest = rest[end + 1..]
  }

  plain + rest
}

// Where the text's first cell ends, if all of it is in quotes.
fn end_of_quoted_cell(text: Str) -> Size? {
  var is_inside = false
  for at, byte in text.bytes {
    if byte == '"' {
      is_inside = not is_inside
    } else if not is_inside and byte != ' ' {
      return if cell_ends.has(byte) { at } else { none }
    }
  }

  none
}

// Every line has the same number of tabs.
fn is_grid(text: Str) -> Bool {
  tabs = text.lines()
    .filter(line => not line.is_blank())
    .map(line => line.bytes.count(byte => byte == '\t'))
  tabs.size > 1 and tabs.all(count => count > 0 and count == tabs[0])
}

// A spreadsheet's own quotes pair up, leave its rows equally long, and have no tab between them.
fn has_stray_quotes(grid: Str) -> Bool {
  rows = rows_of(grid, '\t') else return true
  rows.any(row => row.size != rows[0].size or row.any(cell => cell.has('\t')))
}

fn rows_of(text: Str, separator: csv.Separator) -> List<List<Text>>? {
  csv.rows(csv.repair(text, separator, leniency), separator) catch csv.ParseError(_) { return none }
}

// A spreadsheet may copy a ditto mark as it was typed, and it mustn't pair up with the next one.
fn with_each_cell_quoted(grid: Str) -> Text {
  grid.lines()
    .map(line => line.split('\t').list().map(cell => as_quoted(cell.trim())).join("\t"))
    .join("\n")
}

fn as_quoted(cell: Str) -> Text {
  inside = cell.strip_prefix("\"")?.strip_suffix("\"")
  if inside is some(words) and not words.replace("\"\"", "").has('"') { return cell }
  "\"{cell.replace("\"", "\"\"")}\""
}

fn split(text: Str, separator: csv.Separator) -> List<Record> {
  claim if succeeds { are_records_of(result, text, separator) }

  var reader = csv.reader_with_blank_lines(text, separator), records = List<Record>()
  while reader.next() {
    invariant reader.remaining() == csv.after_records(text, separator, true, records.size)

    records.push(Record {
      line: reader.line,
      cells: reader.row.map(cell => unicode.trim(cell)),
      runs_on: reader.row.any(cell => cell.has('\n')),
    })
  }

  records
}

fn from_records(records: [Record]) -> Sheets {
  claim if succeeds { result.are_all_of(records) }

  // Text is refused only if it has nobody, too many people, or an answer under no heading.
  claim succeeds
    == (heading_position(records) is some(top)
      and 1 <= people_below(records, top).size <= 600
      and every person in people_below(records, top) {
        every column in records[top].cells.size..person.cells.size {
          person.cells[column].is_empty()
        }
      })

  top = records.find_where(record => record.cells.any(cell => not cell.is_empty()))
    else fail Problem.no_sheets
  headings = records[top].cells

  // An empty line is somebody's blank only if there's a single question.
  people = records[top + 1..].filter(record => headings.size == 1 or record.cells != [""])
  if people.is_empty() { fail Problem.no_sheets }
  if people.size > most_sheets { fail Problem.too_many_sheets }
  for person in people {
    last_filled = person.cells.find_last_where(cell => not cell.is_empty())
    if (last_filled else 0) >= headings.size { fail Problem.extra_cells(person.line) }
  }

  Sheets {
    headings,
    rows: people.map(person => person.cells),
    run_on: name_run_on(records[..=top], people),
  }
}

fn name_run_on(above: [Record], people: [Record]) -> List<Text> {
  var names: List<Text> = if above.any(it => it.runs_on) { ["the first row"] } else { [] }
  for i, person in people {
    if person.runs_on { names.push("sheet {i + 1}") }
  }

  names
}

// Cells that are copied from a spreadsheet have tabs between them. A single column is read that way
// too, so that "Cats, dogs or fish?" stays in one piece.
fn separator_of(text: Str, spares_numbers: Bool) -> csv.Separator {
  lines = with_plain_start(text).lines().filter(line => not line.is_blank())
  first = lines.first() else return '\t'
  if first.has('\t') { return '\t' }
  guess = csv.guess_separator(text)
  for separator in [guess, ';', ','] {
    if first.has(separator) and splits_evenly(text, separator) { return separator }
  }

  // Rows that are typed may stop short. But if the headings read like a sentence, a few answers
  // with commas are no sign of a second column.
  split_rows = lines[1..].count(line => line.has(guess))
  has_prose_mark = first.contains("{Char(guess)} ")
    or (spares_numbers and guess == ',' and has_comma_in_number(first))
  is_sentence = has_prose_mark and 2 * split_rows < lines.size - 1
  if first.has(guess) and split_rows > 0 and not is_sentence { guess } else { '\t' }
}

fn has_comma_in_number(line: [u8]) -> Bool {
  for at in 1..line.size - 1 {
    if line[at] == ',' and line[at - 1].is_digit() and line[at + 1].is_digit() { return true }
  }

  false
}

// A spreadsheet writes the same number of cells in every row.
fn splits_evenly(text: Str, separator: csv.Separator) -> Bool {
  rows = rows_of(text, separator) else return false
  rows.size > 1 and rows.all(row => row.size > 1 and row.size == rows[0].size)
}

// Puts a word in place of a first heading that's in quotes, so that a comma or a line break inside
// it isn't taken for the end of a cell or of the headings.
fn with_plain_start(text: Str) -> Text {
  quoted = text.trim_chars(ascii_set(" \n")).strip_prefix("\"") else return text
  undoubled = quoted.replace("\"\"", "")
  rest = undoubled.cut('"').1 else return text
  "Heading{rest}"
}

// What follows is the wording of the rules, and never runs.

// There's a cell for each sheet, which is what that sheet has at this position.
pub spec fn Sheets.is_column(self, cells: [Text], position: Size) -> Bool {
  cells.size == @rows.size and every sheet, row in @rows {
    if position < row.size { cells[sheet] == row[position] } else { cells[sheet].is_empty() }
  }
}

// They're the text's CSV records, each once and in order, with none left over.
spec fn are_records_of(records: [Record], text: Str, separator: u8) -> Bool {
  csv.after_records(text, separator, true, records.size) == ""
    and every i in 0..records.size { is_record_at(records[i].cells, i, text, separator) }
}

spec fn is_record_at(cells: [Text], position: Int, text: Str, separator: u8) -> Bool {
  any written: List<Text> {
    csv.is_next_row(written, csv.after_records(text, separator, true, position), separator, true)
      and cells.size == written.size
      and every column in 0..cells.size { cells[column] == unicode.trim(written[column]) }
  }
}

// The headings are the first record that has anything in it.
spec fn heading_position(records: [Record]) -> Int? {
  records.find_where(record => record.cells.any(cell => not cell.is_empty()))
}

// Every record below the headings is a person, except for an empty line among several columns.
spec fn people_below(records: [Record], top: Int) -> [Record] {
  require 0 <= top < records.size

  records[top + 1..].filter(record => records[top].cells.size == 1 or record.cells != [""])
}

// Each person is exactly one sheet, and each heading is over its own column.
spec fn Sheets.are_all_of(self, records: [Record]) -> Bool {
  top = heading_position(records) else return false
  @rows == people_below(records, top).map(person => person.cells)
    and @headings == records[top].cells
}
