// A mended bulletin, as the caller sees it.

import unicode
import ./wire { Serial }

// One character of a bulletin, which is a Unicode code point.
pub data Letter { value: Char, is_doubtful: Bool }

// A number with its unit, in the letters from `start` up to but not including `end`. If it isn't
// confirmed, all of those letters are doubtful.
pub data Quantity { start: Size, end: Size, is_confirmed: Bool }

pub data Bulletin {
  // Each version of a bulletin has the same id, and replaces the one before.
  id: Int,

  // This is none until a copy arrives whose serial number is readable.
  serial: Serial?,

  // How many copies were voted on.
  copies: Int,
  letters: List<Letter>,
  quantities: List<Quantity>,

  // Whether any copy had its start, and its end. If none did, text may be missing on that side.
  has_start: Bool,
  has_end: Bool,
}

// Returns the text for a person to read, in UTF-8. Doubtful stretches are in [brackets], and [...]
// stands for a start or an end that wasn't heard. Brackets, backslashes and control characters that
// were received are escaped with a backslash, so static can't fake a mark or hide one.
export fn Bulletin.marked_text(self) -> Text {
  var text = ""
  if not @has_start { text.add("[...]") }
  for stretch in widen_doubt(@letters).chunks_by(letter => letter.is_doubtful) {
    shown = stretch.map(letter => escaped(letter.value)).join("")
    text.add(if stretch[0].is_doubtful { "[{shown}]" } else { shown })
  }

  if not @has_end { text.add("[...]") }
  text
}

// Spreads doubt to the whole of each written sign, since a bracket between a Sinhala or Tamil
// consonant and its vowel sign would make both unreadable.
fn widen_doubt(letters: [Letter]) -> List<Letter> {
  plain = letters.map(letter => "{letter.value}").join("")
  var widened = List<Letter>()
  for grapheme in unicode.graphemes(plain) {
    sign = letters[widened.size..widened.size + grapheme.char_count()]
    is_doubtful = sign.any(letter => letter.is_doubtful)
    for letter in sign { widened.push(Letter { ..letter, is_doubtful }) }
  }

  widened
}

fn escaped(c: Char) -> Text {
  if c is '[' | ']' | '\\' { return "\\{c}" }
  if c == '\r' { return " " }  // A teleprinter sends one at the end of every line.
  if c is not '\n' | '\t' and c.is_unsafe_to_print() { "\\u\{{Int(c).hex(2)}}" } else { "{c}" }
}
