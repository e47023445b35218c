import random
import ./calendars
import ./fixtures { history_mistakes }
import ./histories
import ./samples { LineBreak, pick }
import ./sheets { each_row }

// What a clerk may type in a column of notes. A stray quote is a mistake, and the rest aren't.
table Note | typed: Str                             | is_stray: Bool {
  blank    | ""                                     | false
  plain    | "by phone"                             | false
  quoted   | `"12"" ruler, as a gift"`              | false
  dates    | `"called,2027-01-03,2027-01-04,2027-01-05"` | false
  address  | "\"Flat 2, 9 Elm St,\nYork, YO1, UK\"" | false
  diary    | "\"called\r\n2027-01-03, no answer\""  | false
  ditto    | `"`                                    | true
  unclosed | `"a gift`                              | true
  inches   | `ruler 12"`                            | true
}

type NoteColumn = Int where 0 <= it <= 2
type Notes = List<Note> where it.size <= 6

fn line_with(note: Str, column: NoteColumn, date: Str, name: Str) -> Text {
  var cells: List<Text> = [date, name]
  cells.insert(column, note)
  cells.join(",")
}

test "every row that was typed is read, unless a stray quote gets the file refused" (
  heading: Note,
  notes: Notes,
  column: NoteColumn,
  is_from_windows: Bool,
) {
  typed = List.filled_by(notes.size, at => "No.{at}")
  var lines: List<Text> = [line_with(heading.typed, column, "date", "name")]
  for at, note in notes {
    lines.push(line_with(note.typed, column, " 2027-01-10", typed[at]))
  }

  var names = List<Text>(), is_refused = false
  text = lines.join(if is_from_windows { "\r\n" } else { "\n" })
  each_row(text, ["date", "name"], [], row => {
    _ = row.date("date")
    names.push(row.name("name", :issue))
  }) catch _ {
    is_refused = true
  }

  expect is_refused or names == typed
  expect is_refused == (heading.is_stray or notes.any(note => note.is_stray))
}

// In both files, the third column has the word that says what a row is.
table File | header: Str                           | words: Str {
  calendar | "date,issue,kind"                     | "single double"
  history  | "date,subscriber,event,issues,amount" | "pay pause resume cancel"
}

fn File.cells(self, day: Int, word: Str) -> List<Text> {
  cells: List<Text> = ["2027-01-{day.zero_pad(2)}", "No.{day}", word]
  if self == :calendar { return cells }
  if word == "pay" { cells + ["6", "20.00"] } else { cells + ["", ""] }
}

fn File.rows_read(self, text: Str) -> Int {
  match self {
    :calendar => calendars.parse(text).mailings.size
    :history => histories.parse(text).sum(subscriber => subscriber.events.size)
  }
}

fn maybe_quoted(edit rng: random.Rng, cell: Str) -> Text {
  if rng.below(8) > 0 { return cell }
  pick(edit rng, ["\"{cell}\"", "\"{cell}", "{cell}\""])
}

// Any cell may have a stray quote, and a row may have a bad date or lack a cell. But each row's
// word is spelled correctly.
fn File.typed_carelessly(self, edit rng: random.Rng, rows: Int) -> Text {
  notes = rng.below(4)
  notes_at = pick(edit rng, [0, 2, @header.count(",") + 1])
  var text = ""
  for day in 0..=rows {
    word = pick(edit rng, @words.words().map(each => "{each}"))
    spelled = pick(edit rng, [word, word.upper_ascii(), " {word}\u{a0}"])
    var cells = @cells(day, word)
    cells[2] = spelled
    if rng.below(6) == 0 { cells[0] = "1/{day}/27" }
    if day == 0 { cells = @header.split(',').map(name => "{name}") }
    for at in 0..notes {
      cells.insert(notes_at, pick(edit rng, ["note {at}", "", `"`]))
    }

    lost = rng.below(cells.size)
    if rng.below(4) == 0 and cells[lost] != spelled { _ = cells.remove(lost) }
    text.add(cells.map(cell => maybe_quoted(edit rng, cell)).join(","))
    text.add(if rng.below(4) == 0 { pick(edit rng, LineBreak.all).typed } else { "\n" })
  }

  text
}

test "whatever its quotes and other slips, a file is refused or has all its rows read" (
  file: File,
  seed: u64,
) {
  var rng = random.new(seed)
  for _ in 0..200 {  // Most careless files are broken CSV, so it takes many to find one that isn't.
    rows = 1 + rng.below(3)
    text = file.typed_carelessly(edit rng, rows)
    found = file.rows_read(text) catch _ { continue }
    if found != rows { Log.line("{text}") }
    expect found == rows
  }
}

fn File.refused_lines(self, text: Str) -> List<Int> {
  _ = @rows_read(text) catch found { return found.all.map(mistake => mistake.line) }

  []
}

// The lines of a correctly quoted note, where * stands for one of the file's words.
table NoteLine   | typed: Str     | has_word_alone: Bool {
  blank          | ""             | false
  address        | "Flat 2, York" | false
  in_a_phrase    | "will * soon"  | false
  ends_a_phrase  | "asked to *,"  | false
  in_a_word      | "*s"           | false
  bare           | "*"            | true
  spaced         | "\u{a0}*\t"    | true
  between_commas | "a, * ,b"      | true
  twice          | "*,*"          | true
  quoted         | ` "" *"" `     | true
}

type NoteLines = List<NoteLine> where 1 <= it.size <= 4

fn note_with(lines: [NoteLine], word: Str, line_break: LineBreak) -> Text {
  "\"{lines.map(line => line.typed.replace("*", word)).join(line_break.typed)}\""
}

test "a note of several lines is read unless it puts one of the file's words on a second line" (
  file: File,
  lines: NoteLines,
  line_break: LineBreak,
  is_upper: Bool,
) {
  row = file.cells(1, file.words.cut(' ').0).join(",")
  for word in ["pay", "pause", "resume", "cancel", "single", "double"] {
    note = note_with(lines, if is_upper { word.upper_ascii() } else { "{word}" }, line_break)
    marks = lines.map(line => line.has_word_alone and file.words.contains(word))
    for (text, is_refused, line) in [
      ("{file.header},note\n{row},{note}\n", marks[1..].has(true), 2),
      ("note,{file.header}\n{note},{row}\n", marks[..marks.size - 1].has(true), 2),
      ("{file.header},{note}\n{row},\n", marks[1..].has(true), 1),
    ] {
      expect file.refused_lines(text) == List.filled(if is_refused { 1 } else { 0 }, line)
    }
  }
}

test "two ditto marks don't hide the row between them" {
  rows = """
    2027-01-02,Ann,pay,6,20,by phone
    2027-01-02,Bo,pay,6,20,"
    2027-01-05,Ann,cancel,,,"
    """
  expect history_mistakes("{File.history.header},note\n{rows}")
    == ["3: a quote here isn't closed until a later line, which looks like another row"]
}

test "a hidden row is noticed if its word touches the ditto mark, or is all that's mistyped" {
  row = each(`2027-03-10,March,single"`, `2027-03-10,March,singel,"`)
  expect File.calendar.refused_lines("date,issue,kind,note\n2027-02-10,February,single,\"\n{row}\n")
    == [2]
}

test "a note with a date and a row's commas is refused only if it has a line feed" {
  line_break = each(LineBreak.all)
  note = "\"Moved, 2027-03-01, to{line_break.typed}Flat 2, York\""
  expect File.calendar.refused_lines("date,issue,kind,note\n2027-02-10,February,single,{note}\n")
    == if line_break is :lf | :crlf { List.filled(1, 2) } else { [] }
}
