// Turns pasted text into strict CSV, by guessing at its separator and mending its quotes. None of
// this is proved, so it's kept apart from the reading of rows in sheets.stet.
import csv

const leniency = csv.Leniency { quotes: :allow_stray, trim_around_quotes: true }

// Any of these may end a cell, until the separator is known.
const cell_ends = ascii_set(",;|\t\n")

// Evens out the line endings, finds the separator and mends stray quotes.
pub fn as_strict_csv(pasted: Str, spares_numbers: Bool = true) -> (Text, csv.Separator) {
  text = without_unseen(with_each_line_ended(pasted))
  if with_separator_named(text) is some((rest, named)) {
    return (csv.repair(rest, named, leniency), named)
  }

  plain = without_quoted_separators(text)
  is_copied = is_grid(text) and plain.has('\t')
  if is_copied and has_stray_quotes(text) { return (with_each_cell_quoted(text), '\t') }
  separator = separator_of(if is_copied { text } else { plain }, spares_numbers)
  (csv.repair(text, separator, leniency), separator)
}

// Whether it's one column only because its heading has a comma between two digits.
pub fn is_spared_by_a_number(pasted: Str) -> Bool {
  as_strict_csv(pasted).1 != as_strict_csv(pasted, spares_numbers: false).1
}

fn with_each_line_ended(pasted: Str) -> Text {
  text = pasted.replace("\r\n", "\n").replace("\r", "\n")
  if text.ends_with("\n") { text } else { "{text}\n" }
}

// Drops the zero-width spaces and direction marks that come along with copied text. Joiners stay,
// since they change how a word or an emoji looks.
pub fn without_unseen(text: Str) -> Text {
  var seen = ""
  for char in text.chars {
    if char is '\u{200b}' | '\u{2060}' | '\u{feff}' { continue }
    if char is '\u{200e}' | '\u{200f}' | '\u{202a}'..='\u{202e}' | '\u{2066}'..='\u{2069}' {
      continue
    }

    seen.push_char(char)
  }

  seen
}

// Reads a first line such as "sep=;". It's left empty, so that the others keep their numbers.
fn with_separator_named(text: Str) -> (Text, csv.Separator)? {
  first = text.trim_start().cut('\n').0.trim()
  separator: csv.Separator = match first {
    "sep=;" => ';'
    "sep=," => ','
    else => return none
  }

  (above, below) = text.cut_text(first)
  ("{above}{try below}", separator)
}

// Puts a space for each separator in a quoted cell, since it's no sign of how the text is split.
fn without_quoted_separators(text: Str) -> Text {
  var plain = "", rest = text
  while rest.bytes.find_in(cell_ends) is some(next_end) {
    end = end_of_quoted_cell(rest) else next_end
    for char in rest[..end].chars {
      plain.push_char(if char is ',' | ';' | '|' | '\t' { ' ' } else { char })
    }

    plain.add(rest[end..=end])
    rest = rest[end + 1..]
  }

  plain + rest
}

// Where the text's first cell ends, if all of it is in quotes.
fn end_of_quoted_cell(text: Str) -> Size? {
  var is_inside = false
  for at, byte in text.bytes {
    if byte == '"' {
      is_inside = not is_inside
    } else if not is_inside and byte != ' ' {
      return if cell_ends.has(byte) { at } else { none }
    }
  }

  none
}

// Every line has the same number of tabs.
fn is_grid(text: Str) -> Bool {
  tabs = text.lines()
    .filter(line => not line.is_blank())
    .map(line => line.bytes.count(byte => byte == '\t'))
  tabs.size > 1 and tabs.all(count => count > 0 and count == tabs[0])
}

// A spreadsheet's own quotes pair up, leave its rows equally long, and have no tab between them.
fn has_stray_quotes(grid: Str) -> Bool {
  rows = rows_of(grid, '\t') else return true
  rows.any(row => row.size != rows[0].size or row.any(cell => cell.has('\t')))
}

fn rows_of(text: Str, separator: csv.Separator) -> List<List<Text>>? {
  csv.rows(csv.repair(text, separator, leniency), separator) catch csv.ParseError(_) { return none }
}

// A spreadsheet may copy a ditto mark as it was typed, and it mustn't pair up with the next one.
fn with_each_cell_quoted(grid: Str) -> Text {
  grid.lines()
    .map(line => line.split('\t').list().map(cell => as_quoted(cell.trim())).join("\t"))
    .join("\n")
}

fn as_quoted(cell: Str) -> Text {
  inside = cell.strip_prefix("\"")?.strip_suffix("\"")
  if inside is some(words) and not words.replace("\"\"", "").has('"') { return cell }
  "\"{cell.replace("\"", "\"\"")}\""
}

// Cells that are copied from a spreadsheet have tabs between them. A single column is read that way
// too, so that "Cats, dogs or fish?" stays in one piece.
fn separator_of(text: Str, spares_numbers: Bool) -> csv.Separator {
  lines = with_plain_start(text).lines().filter(line => not line.is_blank())
  first = lines.first() else return '\t'
  if first.has('\t') { return '\t' }
  guess = csv.guess_separator(text)
  for separator in [guess, ';', ','] {
    if first.has(separator) and splits_evenly(text, separator) { return separator }
  }

  // Rows that are typed may stop short. But if the headings read like a sentence, a few answers
  // with commas are no sign of a second column.
  split_rows = lines[1..].count(line => line.has(guess))
  has_prose_mark = first.contains("{Char(guess)} ")
    or (spares_numbers and guess == ',' and has_comma_in_number(first))
  is_sentence = has_prose_mark and 2 * split_rows < lines.size - 1
  if first.has(guess) and split_rows > 0 and not is_sentence { guess } else { '\t' }
}

fn has_comma_in_number(line: [u8]) -> Bool {
  for at in 1..line.size - 1 {
    if line[at] == ',' and line[at - 1].is_digit() and line[at + 1].is_digit() { return true }
  }

  false
}

// A spreadsheet writes the same number of cells in every row.
fn splits_evenly(text: Str, separator: csv.Separator) -> Bool {
  rows = rows_of(text, separator) else return false
  rows.size > 1 and rows.all(row => row.size > 1 and row.size == rows[0].size)
}

// Puts a word in place of a first heading that's in quotes, so that a comma or a line break inside
// it isn't taken for the end of a cell or of the headings.
fn with_plain_start(text: Str) -> Text {
  quoted = text.trim_chars(ascii_set(" \n")).strip_prefix("\"") else return text
  undoubled = quoted.replace("\"\"", "")
  rest = undoubled.cut('"').1 else return text
  "Heading{rest}"
}
