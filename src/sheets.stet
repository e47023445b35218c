// What the two input files share: CSV with named columns, whose mistakes are reported by line.
import csv
import time
import unicode
import ./line_breaks { has_several_lines, lines_in }
import ./names
import ./stray_quotes

pub data Mistake { line: Int, message: Text }

// The failure for a whole file, with its mistakes in the order of their lines.
pub data Mistakes { all: List<Mistake> }

pub fn fail_if_any(mistakes: [Mistake]) {
  if not mistakes.is_empty() {
    fail Mistakes { all: mistakes.sorted_by(mistake => mistake.line) }
  }
}

// The failure for one row.
pub data BadRow { message: Text }

pub type Row { reader: read csv.Reader }

pub fn Row.line(self) -> Int { @reader.line }

pub fn Row.cell(self, column: Str) -> Str {
  unicode.trim(@reader.get(column) else panic("the header was checked for this column"))
}

// The same for two rows just when all their cells have the same text, even in ignored columns. The
// spaces around a cell don't count, and nor does the kind of line break, which pasting may change.
pub fn Row.key(self) -> List<u8> {
  var key = List<u8>()
  key.reserve(@reader.row.sum(cell => cell.size + 1))
  for cell in @reader.row {
    text = unicode.trim(cell)

    // Splitting and joining would leave a cell of one line as it is, and take longer.
    if has_several_lines(text) { key.extend(lines_in(text).join("\n")) } else { key.extend(text) }
    key.push(0xff)  // UTF-8 text never has this byte.
  }

  key
}

// The cell to the right of that column's, unless it's the last.
pub fn Row.cell_after(self, column: Str) -> Str? {
  at = @reader.names.find_where(name => name == column)
    else panic("the header was checked for this column")
  unicode.trim(try @reader.row.get(at + 1))
}

// Fails, saying what the cell should have been and what it was.
pub fn Row.reject(self, column: Str, expected: Str) -> never {
  cell = @cell(column)
  found = if names.looks_blank(cell) { "blank" } else { "\"{cell}\"" }
  fail BadRow { message: "{column} must be {expected}, but is {found}" }
}

pub fn Row.date(self, column: Str) -> time.Date {
  time.Date.parse(@cell(column)) else @reject(column, "a real date, written as 2027-01-31")
}

pub fn Row.name(self, column: Str, bearer: names.Bearer) -> Str {
  name = @cell(column)
  if names.fault_in(name, bearer) is some(fault) { @reject(column, fault.expected) }
  name
}

// Lists the words that a cell may have, as in "a, b or c".
pub fn one_of(words: [Str]) -> Text {
  require words.size >= 2

  "{words[..words.size - 1].join(", ")} or {words[words.size - 1]}"
}

// Parses each row that isn't blank. It goes on past a bad one, so that a clerk can mend them all at
// once, but has to stop at broken CSV.
//
// A row needs a cell for every column. If short rows were allowed, an unquoted 1,200.00 could be
// read as an amount of 1 and a note.
//
// Every correct row has one of `row_words` as a cell, which helps to notice stray quotes.
pub fn each_row(text: Str, columns: [Str], row_words: [Str], parse: fn(Row) fails BadRow) {
  // A bad header, a bad row or broken CSV is never just left out.
  claim if succeeds { open returned _ }
  claim if succeeds { parse_row never failed and csv.Reader.next never failed }

  var mistakes = List<Mistake>()
  {
    var reader = open(text, columns, row_words)
    while reader.next() {
      invariant csv.Reader.next never failed
      invariant if mistakes.is_empty() { parse_row never failed }

      if reader.row.all(cell => cell.is_blank()) { continue }
      parse_row(Row { reader }, row_words, parse) catch bad {
        mistakes.push(Mistake { line: reader.line, message: bad.message })
      }
    }
  } catch csv.ParseError(broken) {
    mistakes.push(Mistake { line: broken.line, message: "{broken.kind.message()}" })
  }

  if not mistakes.is_empty() { fail Mistakes { all: mistakes } }
}

// Refuses a row that hides another, and gives any other to `parse`. So a row can be refused only
// here, and each_row's claim, which can't name the calls of a parameter, names this.
fn parse_row(row: Row, row_words: [Str], parse: fn(Row) fails BadRow) {
  if stray_quotes.hide_a_row(row.reader.row, row_words, is_header: false) {
    fail BadRow { message: stray_quotes.message }
  }

  parse(row)
}

fn open(text: Str, columns: [Str], row_words: [Str]) -> csv.Reader {
  var reader = csv.named_reader(text, ',')
  if stray_quotes.hide_a_row(reader.names, row_words, is_header: true) {
    fail Mistakes { all: [Mistake { line: reader.line, message: stray_quotes.message }] }
  }

  reader.rename_columns(name => name.trim().lower_ascii())
  missing = columns.filter(column => not reader.names.any(name => name == column))
  if not missing.is_empty() {
    message = "the header has no column for {missing.join(", ")}"
    fail Mistakes { all: [Mistake { line: reader.line, message }] }
  }

  reader
}
