// What the two input files share: CSV with named columns, whose mistakes are reported by line.
import csv
import time
import unicode

pub data Mistake { line: Int, message: Text }

// The failure for a whole file, with its mistakes in the order of their lines.
pub data Mistakes { all: List<Mistake> }

pub fn fail_if_any(mistakes: [Mistake]) {
  if not mistakes.is_empty() {
    fail Mistakes { all: mistakes.sorted_by(mistake => mistake.line) }
  }
}

// The failure for one row.
pub data BadRow { message: Text }

pub type Row { reader: read csv.Reader }

pub fn Row.line(self) -> Int { @reader.line }

pub fn Row.cell(self, column: Str) -> Str {
  unicode.trim(@reader.get(column) else panic("the header was checked for this column"))
}

// The same for two rows just when all their cells have the same text, even in ignored columns. The
// spaces around a cell don't count, and nor does the kind of line break, which pasting may change.
pub fn Row.key(self) -> List<u8> {
  var key = List<u8>()
  key.reserve(@reader.row.sum(cell => cell.size + 1))
  for cell in @reader.row {
    text = unicode.trim(cell)
    if has_line_break(text) { key.extend(lines_in(text).join("\n")) } else { key.extend(text) }
    key.push(0xff)  // UTF-8 text never has this byte.
  }

  key
}

// The cell to the right of that column's, unless it's the last.
pub fn Row.cell_after(self, column: Str) -> Str? {
  at = @reader.names.find_where(name => name == column)
    else panic("the header was checked for this column")
  unicode.trim(try @reader.row.get(at + 1))
}

// Fails, saying what the cell should have been and what it was.
pub fn Row.reject(self, column: Str, expected: Str) -> never {
  cell = @cell(column)
  found = if as_it_reads(cell).is_empty() { "blank" } else { "\"{cell}\"" }
  fail BadRow { message: "{column} must be {expected}, but is {found}" }
}

pub fn Row.date(self, column: Str) -> time.Date {
  time.Date.parse(@cell(column)) else @reject(column, "a real date, written as 2027-01-31")
}

pub fn Row.name(self, column: Str) -> Str {
  name = @cell(column)
  if as_it_reads(name).is_empty() { @reject(column, "a name") }
  name
}

// Two names count as the same if they have the same key.
pub fn name_key(name: Str) -> Text { unicode.name_key(as_it_reads(name)) }

// The words that a clerk sees, with straight apostrophes and one plain space between them. Pasted
// text often has curly apostrophes, no-break spaces and invisible characters.
fn as_it_reads(text: Str) -> Text {
  var visible = ""
  for char in text.chars {
    if unicode.is_default_ignorable(char) { continue }
    visible.push_char(if char is '‘' | '’' { '\'' } else { char })
  }

  unicode.words(visible).join(" ")
}

// Parses each row that isn't blank. It goes on past a bad one, so that a clerk can mend them all at
// once, but has to stop at broken CSV.
//
// A row needs a cell for every column. If short rows were allowed, an unquoted 1,200.00 could be
// read as an amount of 1 and a note.
//
// Every correct row has one of `row_words` as a cell.
pub fn each_row(text: Str, columns: [Str], row_words: [Str], parse: fn(Row) fails BadRow) {
  // A bad header, a bad row or broken CSV is never just left out.
  claim if succeeds { open returned _ }
  claim if succeeds { parse_row never failed and csv.Reader.next never failed }

  var mistakes = List<Mistake>()
  {
    var reader = open(text, columns, row_words)
    while reader.next() {
      invariant csv.Reader.next never failed
      invariant if mistakes.is_empty() { parse_row never failed }

      if reader.row.all(cell => cell.is_blank()) { continue }
      parse_row(Row { reader }, row_words, parse) catch bad {
        mistakes.push(Mistake { line: reader.line, message: bad.message })
      }
    }
  } catch csv.ParseError(broken) {
    mistakes.push(Mistake { line: broken.line, message: "{broken.kind.message()}" })
  }

  if not mistakes.is_empty() { fail Mistakes { all: mistakes } }
}

// A claim can't name the calls of a parameter, so they go through here.
fn parse_row(row: Row, row_words: [Str], parse: fn(Row) fails BadRow) {
  if hides_a_row(row.reader.row, row_words) { fail BadRow { message: hidden_row_message } }
  parse(row)
}

const hidden_row_message =
  "a quote here isn't closed until a later line, which looks like another row"

// Two stray quotes, such as ditto marks, are valid CSV: all that's between them is one cell, so two
// rows become one.
fn hides_a_row(cells: [Text], row_words: [Str]) -> Bool {
  if not cells.any(cell => has_line_break(cell)) { return false }
  lines_in(cells.join(",")).count(line => has_row_word(line, row_words)) >= 2
    or has_row_in_a_cell(cells)
}

fn header_hides_a_row(names: [Text], row_words: [Str]) -> Bool {
  lines_in(names.join(","))[1..].any(line => has_row_word(line, row_words))
    or has_row_in_a_cell(names)
}

fn is_line_break(char: Char) -> Bool {
  char is '\n' | '\r' | '\u{b}' | '\u{c}' | '\u{85}' | '\u{2028}' | '\u{2029}'
}

fn has_line_break(text: Str) -> Bool { text.chars.any(char => is_line_break(char)) }

// There's always at least one.
fn lines_in(text: Str) -> List<Text> {
  unicode.split_where(text.replace("\r\n", "\n"), is_line_break).map(line => "{line}")
}

// A quote on just one side of the word counts too, since it may be a ditto mark that lacks its
// comma.
fn has_row_word(line: Str, row_words: [Str]) -> Bool {
  line.split(',').any(part => {
    word = unicode.trim_where(part, char => char == '"' or char.is_space())
    row_words.any(row_word => word.equals_no_case_ascii(row_word))
  })
}

const separators = ascii_set(",\n")

// This finds a hidden row even if its word is misspelled. Unlike an address of several lines, the
// cell has a whole row's commas and a date.
fn has_row_in_a_cell(cells: [Text]) -> Bool {
  cells.any(cell => {
    cell.has('\n')
      and cell.count(",") >= cells.size - 1
      and cell.split_in(separators).any(part => time.Date.parse(unicode.trim(part)) is not none)
  })
}

fn open(text: Str, columns: [Str], row_words: [Str]) -> csv.Reader {
  var reader = csv.named_reader(text, ',')
  if header_hides_a_row(reader.names, row_words) {
    fail Mistakes { all: [Mistake { line: reader.line, message: hidden_row_message }] }
  }

  reader.rename_columns(name => name.trim().lower_ascii())
  missing = columns.filter(column => not reader.names.any(name => name == column))
  if not missing.is_empty() {
    message = "the header has no column for {missing.join(", ")}"
    fail Mistakes { all: [Mistake { line: reader.line, message }] }
  }

  reader
}
