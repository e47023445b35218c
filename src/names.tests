// Subscribers' names, as a history has them. calendars.tests has issues' names.
import ./fixtures { header, row_mistakes }
import ./histories { parse }
import ./samples { Space }

test "the spaces around a name, and how its accents were typed, don't matter" {
  spelling = each("Zoe\u{308} Lee", "\u{a0}Zoë Lee\u{a0}")
  subscribers = parse(header + "2027-01-01,{spelling},pay,3,5\n2027-01-02,Zoë Lee,cancel,,\n")
  expect subscribers.map(subscriber => subscriber.events.size) == [2]
}

test "an accent or a space between other letters makes a name someone else's" {
  spelling = each("Zoe Lee", "ZoëLee", "Zoë Le e")
  expect parse(header + "2027-01-01,{spelling},pay,3,5\n2027-01-02,Zoë Lee,pay,3,5\n").size == 2
}

test "a renewal whose name was pasted with a no-break space is the same subscriber's" {
  rows = "2027-01-02,Ann Lee,pay,6,20\n2027-04-01,Ann\u{a0}Lee,pay,12,45\n"
  expect parse(header + rows).map(subscriber => subscriber.events.size) == [2]
}

table Unseen      | typed: Str {
  nothing         | ""
  zero_width      | "\u{200b}"
  soft_hyphen     | "\u{ad}"
  direction_mark  | "\u{200e}"
  embedding_end   | "\u{202c}"
  word_joiner     | "\u{2060}"
  byte_order_mark | "\u{feff}"
}

// People whose names are close, but count as different.
table Someone       | first: Str | last: Str {
  jo_anne           | "Jo"       | "Anne"
  joan_ne           | "Joan"     | "Ne"
  jo_ann            | "Jo"       | "Ann"
  accented          | "Jo"       | "Anne\u{301}"
  apostrophe        | "Jo"       | "An'ne"
  moved_apostrophe  | "Jo"       | "A'nne"
  three_apostrophes | "'Jo"      | "An'ne'"
  backtick          | "Jo"       | "An`ne"
  modifier_letter   | "Jo"       | "An\u{2bc}ne"
}

table Apostrophe | typed: Str {
  straight       | "'"
  left           | "‘"
  right          | "’"
}

type Place = Int where 0 <= it <= 12

data Spelling {
  who: Someone,
  space: Space,
  unseen: Unseen,
  place: Place,
  is_upper: Bool,
  apostrophes: [Apostrophe; 3],
}

fn Spelling.typed(self) -> Text {
  var name = ""
  for at, part in " {@who.first}{@space.typed}{@who.last} ".split('\'').list() {
    if at > 0 { name.add(@apostrophes[at - 1].typed) }
    name.add(part)
  }

  var chars = name.char_list().map(char => "{char}")
  chars.insert(min(@place, chars.size), @unseen.typed)
  if @is_upper { unicode.upper(chars.join("")) } else { chars.join("") }
}

test "rows belong to one subscriber just when their names read the same" (
  spellings: List<Spelling>,
) {
  var rows = "", lines = Map<Someone, List<Int>>()
  for at, spelling in spellings {
    rows.add("2027-01-01,{spelling.typed()},pay,3,{at}\n")
    lines.get_or_insert(spelling.who, []).push(at + 2)
  }

  subscribers = parse(header + rows)
  expect subscribers.map(subscriber => subscriber.events.map(event => event.line)) == lines.values()
  for subscriber in subscribers {
    expect subscriber.name == unicode.trim(spellings[subscriber.events[0].line - 2].typed())
  }
}

expect row_mistakes("2027-01-01,\u{a0},pay,3,5") == ["2: subscriber must be a name, but is blank"]
expect row_mistakes("2027-01-01,\u{200b},pay,3,5") == ["2: subscriber must be a name, but is blank"]

test "a name that shows nothing is blank" (parts: List<(Unseen, Space)>) {
  name = parts.map(((unseen, space)) => "{unseen.typed}{space.typed}").join("")
  expect row_mistakes("2027-01-01,{name},pay,3,5") == ["2: subscriber must be a name, but is blank"]
}

table Glyph        | typed: Str | can_name: Bool {
  latin            | "é"        | true
  cyrillic         | "Ж"        | true
  chinese          | "李"       | true
  arabic           | "ع"        | true
  digit            | "0"        | true
  hindi_digit      | "७"        | true
  quote            | `""`       | false
  curly_quote      | "”"        | false
  apostrophe       | "'"        | false
  ditto            | "\u{3003}" | false
  dash             | "-"        | false
  underscore       | "_"        | false
  arrow            | "↑"        | false
  lone_accent      | "\u{301}"  | false
  space            | " "        | false
  invisible_letter | "\u{3164}" | false
}

type Glyphs = List<Glyph> where it.size <= 3

test "any event is accepted just when its subscriber shows a letter or a digit" (glyphs: Glyphs) {
  name = glyphs.map(glyph => glyph.typed).join("")
  for event in ["pay,3,5", "pause,,", "resume,,", "cancel,,"] {
    mistakes = row_mistakes("2027-01-01,\"{name}\",{event}")
    expect mistakes.is_empty() == glyphs.any(glyph => glyph.can_name)
    expect mistakes.all(mistake => mistake.starts_with("2: subscriber must be a name"))
  }
}
