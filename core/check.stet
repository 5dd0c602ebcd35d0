// The check that a sender may put on the line after a text, such as "=JDOPHFOD".

import crc
import ./distance
import ./wire { Serial }

// The hex digits of a CRC-32, highest first, with A to P for 0 to F.
pub data Check { letters: List<Char> }

pub const sign: Char = '='
const letter_count = 8
const line_size = 1 + letter_count

// It covers the serial number too, so a text can't be verified under another one.
pub fn Check.of(serial: Serial, text: [Char]) -> Check {
  sum = crc.crc32(crc.crc32(0, wire.digits(serial)), Text.from_chars(text))
  Check { letters: List.filled_by(letter_count, at => Char('A' + u8((sum >> (28 - 4 * at)) & 15))) }
}

// Returns the text with this check on a line after it.
pub fn Check.after(self, text: [Char]) -> List<Char> {
  opening: List<Char> = ['\n', sign]
  text + opening + @letters
}

// The last line is "=" and these eight letters, and there's only space between it and the text.
pub spec fn is_text_with(heard: [Char], text: [Char], check: Check) -> Bool {
  start = heard.size - 9
  text.size <= start
    and heard[..text.size] == text
    and (every at in text.size..start { heard[at].is_space() })
    and (start == 0 or heard[start - 1] == '\n')
    and heard[start] == '='
    and heard[start + 1..] == check.letters
    and every letter in check.letters { letter is 'A'..='P' }
}

// If the last line is a readable check, returns the text before it, trimmed at its end, and the
// check. Otherwise it's all text.
pub fn split(heard: [Char]) -> ([Char], Check?) {
  claim if result.1 is some(check) {
    is_text_with(heard, result.0, check)
  } else {
    result.0 == heard
  }

  start = find_start(heard) else return (heard, none)
  (trim_end(heard[..start]), Check { letters: heard[start + 1..] })
}

// If the last line is a readable check, returns the position of its "=".
pub fn find_start(heard: [Char]) -> Size? {
  start = heard.size - line_size
  is_readable = start >= 0
    and (start == 0 or heard[start - 1] == '\n')
    and heard[start] == sign
    and heard[start + 1..].all(c => c is 'A'..='P')
  if is_readable { start } else { none }
}

// Returns what would be the text if the last line were a check.
pub fn before_last_line(heard: [Char]) -> [Char] {
  trim_end(heard[..heard.find_last_where(c => c == '\n') else 0])
}

fn trim_end(text: [Char]) -> [Char] {
  text[..text.find_last_where(c => not c.is_space()).map(last => last + 1) else 0]
}

// Whether the last line is a readable check of the text before it, under this serial number.
pub fn matches(serial: Serial, heard: [Char]) -> Bool {
  (text, check) = split(heard)
  check is some(found) and found == Check.of(serial, text)
}

// Two checks that differ by more than this are taken to be of different texts.
const max_errors = 3

pub fn Check.resembles(self, other: Check) -> Bool {
  distance.errors_between(@letters, other.letters) <= max_errors
}
