// What counts as the name of an issue or a subscriber, and when two names are the same.
import unicode

pub type Bearer = issue | subscriber

// Why a cell isn't a name, and what it should have been.
pub table Fault      | expected: Str {
  blank              | "a name"
  no_letter_or_digit | "a name with a letter or a digit"
}

pub fn fault_in(name: Str, bearer: Bearer) -> Fault? {
  if looks_blank(name) { return :blank }

  // A ditto mark or a dash stands for someone else, and mustn't get an account of its own.
  if bearer == :subscriber and not name.chars.any(char => is_visible_letter_or_digit(char)) {
    return :no_letter_or_digit
  }

  none
}

// Two names count as the same if they have the same key.
pub fn key(name: Str) -> Text { unicode.name_key(as_it_reads(name)) }

pub fn looks_blank(text: Str) -> Bool { as_it_reads(text).is_empty() }

// The words that a clerk sees, with straight apostrophes and one plain space between them. Pasted
// text often has curly apostrophes, no-break spaces and invisible characters.
fn as_it_reads(text: Str) -> Text {
  var visible = ""
  for char in text.chars {
    if unicode.is_default_ignorable(char) { continue }
    visible.push_char(if char is '‘' | '’' { '\'' } else { char })
  }

  unicode.words(visible).join(" ")
}

fn is_visible_letter_or_digit(char: Char) -> Bool {
  (unicode.is_letter(char) or unicode.is_digit(char)) and not unicode.is_default_ignorable(char)
}
