// Decides which spellings are the same station or mission.
import unicode

// Names are the same if their keys are, and are listed in the order of their keys.
//
// Turkish pairs i with İ and ı with I, where other languages pair i with I. So for a name to be the
// same in either case, all four have to be one letter. `name_key` turns İ into i and a dot.
pub fn key(name: Str) -> Text {
  unicode.name_key(name).replace("ı", "i").replace("i\u{307}", "i")
}
