// Prepares a bulletin for the air.

import unicode
import ./check { Check }
import ./scanner { CopySizeLimit, Scanner }
import ./wire { Serial }

// A text looks like a marker if a receiver would take part of it for the start or the end of a
// copy, or for a check. It's too long if a receiver would reach its size limit before it found the
// end.
pub type Unsendable = blank | looks_like_marker | too_long

// Returns one copy of a bulletin as it should be sent, with its markers and header, in UTF-8.
// `copy_size` is the one in the receivers' Limits, or the smallest if they differ.
export fn frame(
  serial: Serial,
  text: Str,
  copy_size: CopySizeLimit = scanner.standard_copy_size,
) -> Text fails Unsendable {
  prepare(serial, text, copy_size, has_check: false)
}

// This is like `frame`, but adds a check, by which a receiver can tell that the text is right. That
// takes ten characters of `copy_size`.
export fn frame_with_check(
  serial: Serial,
  text: Str,
  copy_size: CopySizeLimit = scanner.standard_copy_size,
) -> Text fails Unsendable {
  prepare(serial, text, copy_size, has_check: true)
}

const no_limit: CopySizeLimit = Int.max_value()

fn prepare(serial: Serial, text: Str, copy_size: CopySizeLimit, has_check: Bool) -> Text {
  body = unicode.trim(text).char_list()
  if body.is_empty() { fail Unsendable.blank }
  if check.split(body).1 is not none { fail Unsendable.looks_like_marker }

  sum: Check? = if has_check { Check.of(serial, body) } else { none }
  lines = if sum is some(sent) { sent.after(body) } else { copy body }
  framed = wire.wrap(serial, Text.from_chars(lines))
  if not arrives_whole(framed, body, sum, no_limit) { fail Unsendable.looks_like_marker }
  if not arrives_whole(framed, body, sum, copy_size) { fail Unsendable.too_long }
  framed
}

// Tries it on a receiver's own scanner, so that the two can't disagree about what fits.
fn arrives_whole(sent: Str, body: [Char], sum: Check?, copy_size: CopySizeLimit) -> Bool {
  var listener = Scanner.new(copy_size)
  for c in sent.chars {
    if listener.push(c) is some(heard) {
      return not heard.edges.is_cut_off() and check.split(heard.text) == (body, sum)
    }
  }

  false
}
