// Turns pasted text into strict CSV, by guessing at its separator and mending its quotes. None of
// this is proved, so it's kept apart from the reading of rows in sheets.stet.
import csv

const leniency = csv.Leniency { quotes: :allow_stray, trim_around_quotes: true }

// Any of these may end a cell, until the separator is known.
const cell_ends = ascii_set(",;|\t\n")

// What a text is taken for.
pub type Form =
  | named(separator: csv.Separator, rest: Text)
  | cells_with_stray_quotes
  | separated(csv.Separator)
  | lone_column
  // It would be two, but for its heading's comma being in a number, as in $1,000.
  | lone_column_by_a_number

pub fn form_of(pasted: Str) -> Form { guess_form(tidied(pasted)) }

// A lone column is read as if it had tabs, so that "Cats, dogs or fish?" stays in one piece.
pub fn as_strict_csv(pasted: Str) -> (Text, csv.Separator) {
  text = tidied(pasted)
  match guess_form(text) {
    :named(separator, rest) => (csv.repair(rest, separator, leniency), separator)
    :cells_with_stray_quotes => (with_each_cell_quoted(text), '\t')
    :separated(separator) => (csv.repair(text, separator, leniency), separator)
    :lone_column | :lone_column_by_a_number => (csv.repair(text, '\t', leniency), '\t')
  }
}

fn tidied(pasted: Str) -> Text { without_unseen(with_each_line_ended(pasted)) }

fn guess_form(text: Str) -> Form {
  if with_separator_named(text) is some((rest, separator)) { return :named(separator, rest) }
  plain = without_quoted_separators(text)
  is_copied = is_grid(text) and plain.has('\t')
  if is_copied and has_stray_quotes(text) { return :cells_with_stray_quotes }
  guess_separator(if is_copied { text } else { plain })
}

fn with_each_line_ended(pasted: Str) -> Text {
  text = pasted.replace("\r\n", "\n").replace("\r", "\n")
  if text.ends_with("\n") { text } else { "{text}\n" }
}

// Drops the zero-width spaces and direction marks that come along with copied text. Joiners stay,
// since they change how a word or an emoji looks.
pub fn without_unseen(text: Str) -> Text {
  var seen = ""
  for char in text.chars {
    if char is '\u{200b}' | '\u{2060}' | '\u{feff}' { continue }
    if char is '\u{200e}' | '\u{200f}' | '\u{202a}'..='\u{202e}' | '\u{2066}'..='\u{2069}' {
      continue
    }

    seen.push_char(char)
  }

  seen
}

// Reads a first line such as "sep=;". It's left empty, so that the others keep their numbers.
fn with_separator_named(text: Str) -> (Text, csv.Separator)? {
  first = text.trim_start().cut('\n').0.trim()
  separator: csv.Separator = match first {
    "sep=;" => ';'
    "sep=," => ','
    else => return none
  }

  (above, below) = text.cut_text(first)
  ("{above}{try below}", separator)
}

// Puts a space for each separator in a quoted cell, since it's no sign of how the text is split.
fn without_quoted_separators(text: Str) -> Text {
  var plain = "", rest = text
  while rest.bytes.find_in(cell_ends) is some(next_end) {
    end = end_of_quoted_cell(rest) else next_end
    for char in rest[..end].chars {
      plain.push_char(if char is ',' | ';' | '|' | '\t' { ' ' } else { char })
    }

    plain.add(rest[end..=end])
    rest = rest[end + 1..]
  }

  plain + rest
}

// Where the text's first cell ends, if all of it is in quotes.
fn end_of_quoted_cell(text: Str) -> Size? {
  var is_inside = false
  for at, byte in text.bytes {
    if byte == '"' {
      is_inside = not is_inside
    } else if not is_inside and byte != ' ' {
      return if cell_ends.has(byte) { at } else { none }
    }
  }

  none
}

// Every line has the same number of tabs.
fn is_grid(text: Str) -> Bool {
  tabs = text.lines()
    .filter(line => not line.is_blank())
    .map(line => line.bytes.count(byte => byte == '\t'))
  tabs.size > 1 and tabs.all(count => count > 0 and count == tabs[0])
}

// A spreadsheet's own quotes pair up, leave its rows equally long, and have no tab between them.
fn has_stray_quotes(grid: Str) -> Bool {
  rows = rows_of(grid, '\t') else return true
  rows.any(row => row.size != rows[0].size or row.any(cell => cell.has('\t')))
}

fn rows_of(text: Str, separator: csv.Separator) -> List<List<Text>>? {
  csv.rows(csv.repair(text, separator, leniency), separator) catch csv.ParseError(_) { return none }
}

// A spreadsheet may copy a ditto mark as it was typed, and it mustn't pair up with the next one.
fn with_each_cell_quoted(grid: Str) -> Text {
  grid.lines()
    .map(line => line.split('\t').list().map(cell => as_quoted(cell.trim())).join("\t"))
    .join("\n")
}

fn as_quoted(cell: Str) -> Text {
  inside = cell.strip_prefix("\"")?.strip_suffix("\"")
  if inside is some(words) and not words.replace("\"\"", "").has('"') { return cell }
  "\"{cell.replace("\"", "\"\"")}\""
}

// Cells that are copied from a spreadsheet have tabs between them.
fn guess_separator(text: Str) -> Form {
  lines = with_plain_start(text).lines().filter(line => not line.is_blank())
  first = lines.first() else return :lone_column
  if first.has('\t') { return :separated('\t') }
  guess = csv.guess_separator(text)
  for separator in [guess, ';', ','] {
    if first.has(separator) and splits_evenly(text, separator) { return :separated(separator) }
  }

  split_rows = lines[1..].count(line => line.has(guess))
  if not first.has(guess) or split_rows == 0 { return :lone_column }

  // Rows that are typed may stop short. But if the headings read like a sentence, a few answers
  // with commas are no sign of a second column.
  if 2 * split_rows < lines.size - 1 {
    if first.contains("{Char(guess)} ") { return :lone_column }
    if guess == ',' and has_comma_in_number(first) { return :lone_column_by_a_number }
  }

  :separated(guess)
}

fn has_comma_in_number(line: [u8]) -> Bool {
  for at in 1..line.size - 1 {
    if line[at] == ',' and line[at - 1].is_digit() and line[at + 1].is_digit() { return true }
  }

  false
}

// A spreadsheet writes the same number of cells in every row.
fn splits_evenly(text: Str, separator: csv.Separator) -> Bool {
  rows = rows_of(text, separator) else return false
  rows.size > 1 and rows.all(row => row.size > 1 and row.size == rows[0].size)
}

// Puts a word in place of a first heading that's in quotes, so that a comma or a line break inside
// it isn't taken for the end of a cell or of the headings.
fn with_plain_start(text: Str) -> Text {
  quoted = text.trim_chars(ascii_set(" \n")).strip_prefix("\"") else return text
  undoubled = quoted.replace("\"\"", "")
  rest = undoubled.cut('"').1 else return text
  "Heading{rest}"
}
