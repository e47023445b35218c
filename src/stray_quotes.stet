// Two stray quotes, such as ditto marks, are valid CSV: all that's between them is one cell, so two
// rows become one. This looks for two signs of that, which differ in what they take to be a line.
import time
import unicode
import ./line_breaks { has_several_lines, lines_in }

pub const message = "a quote here isn't closed until a later line, which looks like another row"

// `cells` were read as one row, or as the header. Every correct row has one of `row_words` as a
// cell.
pub fn hide_a_row(cells: [Text], row_words: [Str], is_header: Bool) -> Bool {
  // Nearly every row is on one line, and this spares it both searches.
  if not cells.any(cell => has_several_lines(cell)) { return false }
  has_lines_of_two_rows(cells, row_words, is_header) or has_row_in_a_cell(cells)
}

// The first sign is two lines that each have a row's word. A header has no word, so its first line
// counts without one. Any of the eight kinds of line break ends a line here.
fn has_lines_of_two_rows(cells: [Text], row_words: [Str], is_header: Bool) -> Bool {
  lines = lines_in(cells.join(","))
  first_counts = is_header or has_row_word(lines[0], row_words)
  lines[1..].count(line => has_row_word(line, row_words)) >= if first_counts { 1 } else { 2 }
}

// A quote on just one side of the word counts too, since it may be a ditto mark that lacks its
// comma.
fn has_row_word(line: Str, row_words: [Str]) -> Bool {
  line.split(',').any(part => {
    word = unicode.trim_where(part, char => char == '"' or char.is_space())
    row_words.any(row_word => word.equals_no_case_ascii(row_word))
  })
}

const comma_or_line_feed = ascii_set(",\n")

// The second sign finds a hidden row even if its word is misspelled. Unlike an address of several
// lines, the cell has a whole row's commas and a date. Only a line feed, alone or in CRLF, ends a
// line here, so a cell that has only the other six kinds of break never shows this sign.
fn has_row_in_a_cell(cells: [Text]) -> Bool {
  cells.any(cell => {
    cell.has('\n')
      and cell.count(",") >= cells.size - 1
      and cell.split_in(comma_or_line_feed).any(part => is_date(part))
  })
}

fn is_date(text: Str) -> Bool { time.Date.parse(unicode.trim(text)) is not none }
