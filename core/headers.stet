// Reads the serial number in a damaged header, and finds a header whose marker was lost.
//
// Damage can hide where a header ends, so each rule that depends on that has its own answer:
// - The text begins after the header. `split_header` takes the line break or the third tag as the
//   end, and failing both, it leaves all that it can in the text.
// - A header's tag never makes a new header with a number that the text mentions.
//   `header_line_size` takes the line break as the end, and only if the header is readable.
// - A text may mention its own number. `repeats_own_number` allows for the furthest that the
//   header's tags could reach, wherever it really ended.

import ./markers { max_marker_errors }
import ./wire { Serial, tag_size, tags_sent }

// How far a header can reach past the point where its marker was recognized. That covers the rest
// of the marker, three tags with their spaces, the line break and two spurious characters.
pub const header_span = max_marker_errors + tags_sent * (1 + tag_size) + 1 + 2

// Where the last tag of an undamaged header begins, counting from that same point.
const last_tag_start = max_marker_errors + tags_sent * (1 + tag_size) - tag_size

// The numbers of the tags that arrived in a valid form. Any one of them may have a wrong digit.
pub data Header { tags: List<Serial> = [] }

// The claims have their own account of a header, in terms of the characters that were heard.
spec fn has_tag_at(heard: [Char], at: Int, serial: Serial) -> Bool {
  0 <= at <= heard.size - 5
    and heard[at] == '#'
    and Int(heard[at + 1]) == '0' + serial / 1000
    and Int(heard[at + 2]) == '0' + serial / 100 % 10
    and Int(heard[at + 3]) == '0' + serial / 10 % 10
    and Int(heard[at + 4]) == '0' + serial % 10
}

// Two tags for this number both begin before `end`.
spec fn has_two_tags(heard: [Char], end: Int, serial: Serial) -> Bool {
  any second in 0..end {
    has_tag_at(heard, second, serial)
      and any first in 0..second { has_tag_at(heard, first, serial) }
  }
}

// The first 23 characters have two whole tags for this number.
pub spec fn begins_with_serial(heard: [Char], serial: Serial) -> Bool {
  has_two_tags(heard, 19, serial)
}

// The last 23 characters have two whole tags for this number, and end with the second.
pub spec fn ends_with_serial(heard: [Char], serial: Serial) -> Bool {
  last = heard.size - 5
  has_tag_at(heard, last, serial)
    and any first in heard.size - 23..last { has_tag_at(heard, first, serial) }
}

// No serial number was made up, and if one could be read, one was.
pub spec fn Header.is_read_from(self, heard: [Char]) -> Bool {
  if @serial() is some(serial) {
    begins_with_serial(heard, serial)
  } else {
    every serial: Serial { not begins_with_serial(heard, serial) }
  }
}

// A serial number is readable when two tags agree on it. The first two that do settle it, since a
// later one may be a mention in the text.
pub fn Header.serial(self) -> Serial? {
  claim if result is some(serial) { @tags.count(tag => tag == serial) >= 2 }
  claim if result is none {
    every serial: Serial { @tags.count(tag => tag == serial) < 2 }
  }

  for at, serial in @tags {
    if @tags[..at].has(serial) { return serial }
  }

  none
}

// The numbers that the header could stand for. It's empty if there's nothing to go on.
fn Header.candidates(self) -> List<Serial> {
  if @serial() is some(serial) { [serial] } else { @tags }
}

pub fn Header.shares_number(self, other: Header) -> Bool {
  @candidates().any(serial => other.candidates().has(serial))
}

pub fn Header.contradicts(self, other: Header) -> Bool {
  claim if have_different_serials(self, other) { result }

  not (@tags.is_empty() or other.tags.is_empty() or @shares_number(other))
}

pub spec fn have_different_serials(a: Header, b: Header) -> Bool {
  a.serial() is some(first) and b.serial() is some(second) and first != second
}

// Splits what followed a start marker into its header and its text. The header ends at a line break
// or with its third tag, unless it takes a later tag to make it readable. If it has neither,
// whatever follows the last tag counts as text, since a vote can remove stray characters but can't
// restore ones that were thrown away.
pub fn split_header(heard: [Char]) -> (Header, [Char]) {
  claim result.0.is_read_from(heard) and result.0.tags.size <= header_span
  claim result.1.size <= heard.size and result.1 == heard[heard.size - result.1.size..]

  (header, after_tags) = read_tags(heard)
  for end in 0..min(heard.size, header_span) {
    (so_far, _) = read_tags(heard[..end])
    if so_far.serial() != header.serial() { continue }
    if heard[end] == '\n' { return (header, heard[end + 1..]) }

    // One character before a line break is more likely a spurious one than a whole first line.
    is_line_ending = heard.get(end + 1) == '\n'
    if so_far.tags.size >= tags_sent and not is_line_ending { return (header, heard[end..]) }
  }

  (header, heard[max(after_tags, markers.marker_tail(heard, wire.start_marker))..])
}

// The first `size` characters end with a line break, and are a header with a readable number.
spec fn is_header_line(heard: [Char], size: Int) -> Bool {
  0 < size <= min(heard.size, 23)
    and heard[size - 1] == '\n'
    and any serial: Serial { begins_with_serial(heard[..size], serial) }
}

// Returns the size of a readable header's line, with its line break, or 0 if there's no such line.
pub fn header_line_size(heard: [Char]) -> Size {
  claim result == 0 or is_header_line(heard, result)
  claim every size in 0..=heard.size {
    if is_header_line(heard, size) { 0 < result <= size }
  }

  for at in 0..min(heard.size, header_span) {
    if heard[at] == '\n' and read_tags(heard[..at + 1]).0.serial() is not none { return at + 1 }
  }

  0
}

// Returns the tags that are near enough to the start to be a header, and where the last one ends.
fn read_tags(heard: [Char]) -> (Header, Size) {
  claim result.0.is_read_from(heard) and result.0.tags.size <= header_span
  claim result.1 <= heard.size

  window = heard.first_items(header_span)
  var header = Header {}, end = 0
  for at in 0..window.size {
    invariant every serial: Serial {
      times = header.tags.count(tag => tag == serial)
      (times >= 1) == (any first in 0..min(at, 19) { has_tag_at(heard, first, serial) })
        and (times >= 2) == has_two_tags(heard, min(at, 19), serial)
    }

    if tag_at(window, at) is some(tag) {
      header.tags.push(tag)
      end = at + tag_size
    }
  }

  (header, end)
}

fn tag_at(heard: [Char], at: Int) -> Serial? {
  claim every serial: Serial { (result == serial) == has_tag_at(heard, at, serial) }

  if not 0 <= at <= heard.size - tag_size or heard[at] != '#' { return none }

  var number = 0
  for c in heard[at + 1..at + tag_size] { number = number * 10 + (try c.to_digit(10)) }
  Serial.of(number)
}

// Returns the first tag in a text and those just after it, which may be what's left of a header.
pub fn first_tags(text: [Char]) -> Header {
  for at in 0..text.size {
    if tag_at(text, at) is not none { return read_tags(text[at..]).0 }
  }

  Header {}
}

pub fn has_tag(text: [Char], serial: Serial) -> Bool {
  for at in 0..text.size {
    if tag_at(text, at) == serial { return true }
  }

  false
}

// Returns where a readable header begins, if its second tag has just arrived. `has_own_header` says
// that `heard` begins with a header already, whose tags mustn't be taken for a new one's.
pub fn find_bare_header(heard: [Char], has_own_header: Bool) -> Int? {
  // This runs for every character, and few of them end a tag.
  if tag_at(heard, heard.size - tag_size) is none { return none }

  // A tag with a wrong digit may happen to match a number that the text mentions.
  skipped = if has_own_header { header_line_size(heard) } else { 0 }
  (serial, at) = try repeated_tag(heard[skipped..])
  start = skipped + at
  if has_own_header and repeats_own_number(heard, serial, start) { none } else { start }
}

// Whether the two tags, one at `first` and one at the end, have the number of the header that
// `heard` begins with, and are too near to be another sending's. Either the first may be the
// header's own, or the second is within reach of the header's last tag, even if that's damaged.
fn repeats_own_number(heard: [Char], serial: Serial, first: Int) -> Bool {
  is_near = first < header_span or heard.size <= last_tag_start + header_span
  is_near and read_tags(heard).0.serial() == serial
}

// If `heard` ends with the second of two matching tags, returns their number and where the first
// one begins. That shows a header even when its marker was destroyed.
fn repeated_tag(heard: [Char]) -> (Serial, Int)? {
  claim every serial: Serial { ends_with_serial(heard, serial) == (result?.0 == serial) }
  claim if result is some((serial, at)) {
    max(0, heard.size - header_span) <= at < heard.size and begins_with_serial(heard[at..], serial)
  }

  last = heard.size - tag_size
  serial = try tag_at(heard, last)
  for at in max(0, heard.size - header_span)..last {
    if tag_at(heard, at) == serial { return (serial, at) }
  }

  none
}
