// Prepares a bulletin for the air.

import unicode
import ./scanner { CopySizeLimit, Scanner }
import ./wire { Serial }

// A text looks like a marker if a receiver would take part of it for the start or the end of a
// copy.
pub type Unsendable = blank | looks_like_marker | too_long

// Returns one copy of a bulletin as it should be sent, with its markers and header, in UTF-8.
export fn frame(
  serial: Serial,
  text: Str,
  _copy_size: CopySizeLimit = scanner.standard_copy_size,
) -> Text fails Unsendable {
  body = unicode.trim(text)
  if body.is_empty() { fail :blank }

  framed = wire.wrap(serial, body)
  if first_copy_in(framed) != body.char_list() { fail :looks_like_marker }
  framed
}

fn first_copy_in(sent: Str) -> List<Char>? {
  var listener = Scanner.new(sent.size)
  for c in sent.chars {
    if listener.push(c) is some(reception) { return reception.text }
  }

  none
}
