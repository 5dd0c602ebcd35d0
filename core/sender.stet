// Prepares a bulletin for the air.

import unicode
import ./scanner { Capacity, CopySizeLimit, Scanner }
import ./wire { Serial }

// A text looks like a marker if a receiver would take part of it for the start or the end of a
// copy. It's too long if a receiver would reach its size limit before it found the end.
pub type Unsendable = blank | looks_like_marker | too_long

// Returns one copy of a bulletin as it should be sent, with its markers and header, in UTF-8.
// `copy_size` is the one in the receivers' Limits, or the smallest if they differ.
export fn frame(
  serial: Serial,
  text: Str,
  copy_size: CopySizeLimit = scanner.standard_copy_size,
) -> Text fails Unsendable {
  body = unicode.trim(text)
  if body.is_empty() { fail :blank }

  framed = wire.wrap(serial, body)
  if not arrives_whole(framed, body, framed.size) { fail :looks_like_marker }
  if not arrives_whole(framed, body, copy_size) { fail :too_long }
  framed
}

// Tries it on a receiver's own scanner, so that the two can't disagree about what fits.
fn arrives_whole(sent: Str, body: Str, capacity: Capacity) -> Bool {
  var listener = Scanner.new(capacity)
  for c in sent.chars {
    if listener.push(c) is some(heard) {
      return heard.has_start and heard.has_end and heard.text == body.char_list()
    }
  }

  false
}
