// Decides which spellings are the same station or mission.
import unicode

pub type Name = Text where not is_blank(it), "can't be blank"

const dot_above = '\u{307}'

// Names are the same if their keys are, and are listed in the order of their keys.
//
// Turkish pairs i with İ and ı with I, where other languages pair i with I. So for a name to be the
// same in either case, all four have to be one letter.
pub fn key(name: Str) -> Text {
  // Tidying comes first, so that `name_key` can join each letter to its accents.
  folded = unicode.name_key(tidy(name))
  if folded.chars.has(dot_above) { without_dots_on_i(folded) } else { folded }
}

pub fn is_blank(name: Str) -> Bool {
  name.chars.all(char => char.is_space() or is_invisible(char))
}

// Leaves out the invisible characters, makes each run of white space one plain space, and makes
// the Turkish letters a plain i.
fn tidy(name: Str) -> Text {
  var out = ""
  for char in name.chars {
    if is_invisible(char) { continue }
    if char.is_space() {
      if not out.ends_with(" ") { out.push(' ') }
    } else {
      out.push_char(if char is 'ı' | 'İ' { 'i' } else { char })
    }
  }

  out
}

// İ can also be encoded as I and a dot above, so an i with such a dot is an i, however many it has.
// A dot on top of another accent is kept.
fn without_dots_on_i(name: Str) -> Text {
  var out = "", is_on_i = false
  for char in unicode.nfd(name).chars {
    if is_on_i and char == dot_above { continue }
    is_on_i = char == 'i' or (is_on_i and is_lower_mark(char))
    out.push_char(char)
  }

  unicode.nfc(out)
}

// Whether NFD, which this character is from, puts it ahead of a dot above, as it does a mark below.
fn is_lower_mark(char: Char) -> Bool { unicode.nfd("{dot_above}{char}") != "{dot_above}{char}" }

// The soft hyphen, the zero-width characters and the marks of direction that pasting brings along.
fn is_invisible(char: Char) -> Bool {
  char is '\u{ad}' | '\u{200b}'..='\u{200f}' | '\u{202a}'..='\u{202e}' | '\u{2060}' | '\u{feff}'
}
