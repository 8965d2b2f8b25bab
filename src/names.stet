// Decides which spellings of a name are one analyst's.
import unicode

const dot_above = '\u{307}'

// Two names have the same key if they differ only in case, in how an accent is encoded, in ' for ’,
// or in the kind or number of spaces in a gap. The letters i, I, ı and İ are all one.
pub fn analyst_key(name: Str) -> Text {
  var key = "", is_on_i = false

  // With its accents apart, a folded İ is an i and a dot, though other accents may come between.
  for c in unicode.nfd(unicode.name_key(name)).chars {
    if c == dot_above and is_on_i { continue }
    if c.is_space() and key.ends_with(" ") { continue }

    plain = match c {
      'ı' => 'i'
      '’' => '\''
      else => if c.is_space() { ' ' } else { c }
    }

    key.push_char(plain)
    if unicode.category(c) is not :nonspacing_mark { is_on_i = plain == 'i' }
  }

  key
}
