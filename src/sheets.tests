// What a clerk may type in a column of notes. A stray quote is a mistake, and the rest aren't.
table Note | typed: Str                             | is_stray: Bool {
  blank    | ""                                     | false
  plain    | "by phone"                             | false
  quoted   | `"12"" ruler, as a gift"`              | false
  dates    | `"called,2027-01-03,2027-01-04,2027-01-05"` | false
  address  | "\"Flat 2, 9 Elm St,\nYork, YO1, UK\"" | false
  diary    | "\"called\r\n2027-01-03, no answer\""  | false
  ditto    | `"`                                    | true
  unclosed | `"a gift`                              | true
  inches   | `ruler 12"`                            | true
}

type NoteColumn = Int where 0 <= it <= 2
type Notes = List<Note> where it.size <= 6

fn line_with(note: Str, column: NoteColumn, date: Str, name: Str) -> Text {
  var cells: List<Text> = [date, name]
  cells.insert(column, note)
  cells.join(",")
}

test "every row that was typed is read, unless a stray quote gets the file refused" (
  heading: Note,
  notes: Notes,
  column: NoteColumn,
  is_from_windows: Bool,
) {
  typed = List.filled_by(notes.size, at => "No.{at}")
  var lines: List<Text> = [line_with(heading.typed, column, "date", "name")]
  for at, note in notes {
    lines.push(line_with(note.typed, column, " 2027-01-10", typed[at]))
  }

  var names = List<Text>(), is_refused = false
  text = lines.join(if is_from_windows { "\r\n" } else { "\n" })
  each_row(text, ["date", "name"], row => {
    _ = row.date("date")
    names.push(row.name("name"))
  }) catch _ {
    is_refused = true
  }

  expect is_refused or names == typed
  expect is_refused == (heading.is_stray or notes.any(note => note.is_stray))
}
