// Cuts the radio's stream of characters into copies of bulletins.

import ./wire { Header, Serial }

// One copy of a bulletin, as it was received. If its start or its end wasn't found, that side of
// its text may be cut off, or may run on into static.
pub data Reception {
  text: List<Char>,

  // The sending that it came from. One sending may arrive in several pieces, if it's over the size
  // limit or is flushed partway through, and those all have the same number here.
  sending: Int,

  // The header of that sending, even if this is a later piece of it.
  header: Header = Header {},
  has_start: Bool = true,
  has_end: Bool = true,
}

// A later piece may really be from another bulletin, if the markers between them were lost. So its
// header keeps it away from other numbers, but doesn't give it one.
pub fn Reception.serial(self) -> Serial? {
  if @has_start { @header.serial() } else { none }
}

pub type Capacity = Int where it >= 0

pub type Scanner {
  pub readonly capacity: Capacity,

  // What has been heard since the last cut.
  pub readonly pending: List<Char> = [],
  sending: Sending = Sending { number: 0 },
}
  claim @pending.size <= @capacity

// Holds at most `capacity` characters. A longer copy is cut there.
pub fn Scanner.new(capacity: Capacity) -> Scanner { Scanner { capacity } }

// Returns the copy that this character brings to an end, if there is one.
pub fn Scanner.push(edit self, heard: Char) -> Reception? {
  claim every c in @pending { c == heard or (old @pending).has(c) }
  claim if result is some(reception) {
    every c in reception.text { c == heard or (old @pending).has(c) }
  }

  spec all = old @pending + [heard]

  // A sending ends at every marker, and otherwise only at a readable header.
  claim if ends_with_marker(all) { @sending.number == old @sending.number + 1 }
  claim @sending.number == old @sending.number
    or ends_with_marker(all)
    or any serial: Serial { wire.ends_with_serial(all, serial) }

  // No readable header goes unnoticed, even if its marker was lost.
  claim if not ends_with_marker(all) and @capacity >= 2 * wire.header_span {
    every serial: Serial {
      if wire.ends_with_serial(all, serial) {
        @sending.is_open and wire.begins_with_serial(@pending, serial)
      }
    }
  }

  @pending.push(heard)
  cut = find_cut(@pending, @sending.is_open, @capacity) else return none
  reception = @sending.read_piece(@pending[..cut.copy_end], cut.is_end_marker)
  @pending.remove_range(0, cut.rest_start)
  if cut.is_end_marker or cut.begins_copy {
    @sending = Sending { number: @sending.number + 1, is_open: cut.begins_copy }
  }

  reception
}

// Ends the copy that's under way, whose end marker isn't going to come.
pub fn Scanner.flush(edit self) -> Reception? {
  claim @pending.is_empty() and @sending.number == old @sending.number
  claim if result is some(reception) {
    every c in reception.text { (old @pending).has(c) }
  }

  reception = @sending.read_piece(@pending, false)
  @pending.clear()
  reception
}

spec fn ends_with_marker(heard: [Char]) -> Bool {
  wire.before_marker(heard, wire.start_marker) is not none
    or wire.before_marker(heard, wire.end_marker) is not none
}

// A place to divide the pending characters. Those between its two positions are dropped.
data Cut { copy_end: Int, rest_start: Int, is_end_marker: Bool = false, begins_copy: Bool = false }

fn find_cut(pending: [Char], is_open: Bool, capacity: Capacity) -> Cut? {
  claim if pending.size > capacity { result is some(cut) and cut.rest_start >= 1 }

  if wire.before_marker(pending, wire.end_marker) is some(before) {
    return Cut { copy_end: before.size, rest_start: pending.size, is_end_marker: true }
  }

  if wire.before_marker(pending, wire.start_marker) is some(before) {
    return Cut { copy_end: before.size, rest_start: pending.size, begins_copy: true }
  }

  if find_bare_header(pending, is_open) is some(at) and pending.size - at <= capacity {
    return Cut { copy_end: at, rest_start: at, begins_copy: true }
  }

  if pending.size <= capacity { return none }

  // Between copies, keep the latest characters, which may be a copy whose start was missed.
  end = if is_open { pending.size } else { 1 }
  Cut { copy_end: end, rest_start: end }
}

// Finds a readable header that has just arrived without a marker before it.
fn find_bare_header(pending: [Char], is_open: Bool) -> Int? {
  (serial, at) = try wire.repeated_tag(pending)
  (header, _) = wire.split_header(pending)
  is_current_header = is_open and at < wire.header_span and header.serial() == serial
  if is_current_header { none } else { at }
}

// The sending that's under way. Only a marker or a readable header begins another.
data Sending {
  number: Int,
  header: Header = Header {},

  // Whether its start was heard, and no piece of it has been read since.
  is_open: Bool = false,
}

// Returns none for static, which has neither a start nor an end, and for a header with no text.
fn Sending.read_piece(edit self, heard: [Char], has_end: Bool) -> Reception? {
  claim if result is some(reception) {
    every c in reception.text { heard.has(c) }
  }

  has_start = replace(edit @is_open, false)
  (header, text) = if has_start { wire.split_header(heard) } else { (copy @header, heard) }
  @header = header
  if not has_end and (not has_start or heard.size <= wire.header_span) { return none }

  first = try text.find_where(c => not c.is_space())
  last = try text.find_last_where(c => not c.is_space())
  Reception { text: text[first..last + 1], sending: @number, header, has_start, has_end }
}
