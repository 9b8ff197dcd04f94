// Decides which spellings are the same station or mission.
import unicode

// Names are the same if their keys are, and are listed in the order of their keys.
//
// Turkish pairs i with İ and ı with I, where other languages pair i with I. So for a name to be the
// same in either case, all four have to be one letter. `name_key` turns İ into i and a dot.
pub fn key(name: Str) -> Text {
  // Tidying comes first, since an invisible character may part a letter from its accent.
  folded = unicode.name_key(tidy(name))
  if folded.is_ascii() { folded } else { folded.replace("ı", "i").replace("i\u{307}", "i") }
}

pub fn is_blank(name: Str) -> Bool {
  name.chars.all(char => char.is_space() or is_invisible(char))
}

// Leaves out the invisible characters, and makes each run of white space one plain space.
fn tidy(name: Str) -> Text {
  var out = ""
  for char in name.chars {
    if is_invisible(char) { continue }
    if not char.is_space() { out.push_char(char) } else if not out.ends_with(" ") { out.push(' ') }
  }

  out
}

// The soft hyphen, the zero-width characters and the marks of direction that pasting brings along.
fn is_invisible(char: Char) -> Bool {
  char is '\u{ad}' | '\u{200b}'..='\u{200f}' | '\u{202a}'..='\u{202e}' | '\u{2060}' | '\u{feff}'
}
