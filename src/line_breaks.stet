// The eight kinds of line break that an editor or a clipboard may leave inside a cell. Only LF and
// CRLF end a row of CSV.
import unicode

fn is_break(char: Char) -> Bool {
  char is '\n' | '\r' | '\u{b}' | '\u{c}' | '\u{85}' | '\u{2028}' | '\u{2029}'
}

pub fn has_several_lines(text: Str) -> Bool { text.chars.any(char => is_break(char)) }

// There's always at least one line, and CRLF is one break.
pub fn lines_in(text: Str) -> List<Text> {
  unicode.split_where(text.replace("\r\n", "\n"), is_break).map(line => "{line}")
}
