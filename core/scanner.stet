// Cuts the radio's stream of characters into copies of bulletins.

import ./check { Check }
import ./counter
import ./edges { Edges }
import ./headers { Header, header_span }
import ./markers
import ./wire { Serial }

// One copy of a bulletin, as it was received. If its start or its end wasn't found, that side of
// its text may be cut off, or may run on into static.
pub data Reception {
  text: List<Char>,

  // The sending that it came from. One sending may arrive in several pieces, if it's over the size
  // limit or is flushed partway through, and those all have the same number here.
  sending: Int,

  // The header of that sending, even if this is a later piece of it.
  header: Header = Header {},
  edges: Edges = Edges {},
}

// A later piece may really be from another bulletin, if the markers between them were lost. So its
// header keeps it away from other numbers, but doesn't give it one.
pub fn Reception.serial(self) -> Serial? {
  if @edges.has_start { @header.serial() } else { none }
}

// Returns its last line, if that's a readable check. The line is still part of `text`.
pub fn Reception.check(self) -> Check? { check.split(@text).1 }

// A copy may include the character that took it over the limit.
pub spec fn Reception.fits_in(self, copy_size: Int) -> Bool {
  @text.size <= copy_size + 1 and @header.tags.size <= header_span
}

// A copy's markers and header alone take nearly 40 characters.
pub type CopySizeLimit = Int where it >= 64
pub const standard_copy_size = 2048

// All the characters of one sending. `opening` runs from its start to the first cut, and is empty
// if its start wasn't heard.
spec data Transcript { opening: List<Char> = [], rest: List<Char> = [] }

// The copy is an unbroken stretch of this sending, and has the header that it began with.
spec fn Transcript.has_piece(self, piece: Reception) -> Bool {
  not piece.text.is_empty()
    and is_stretch_of(piece.text, if piece.edges.has_start { @opening } else { @rest })
    and piece.header.is_read_from(@opening)
}

spec fn is_stretch_of(part: [Char], whole: [Char]) -> Bool {
  any start in 0..=whole.size { is_stretch_at(part, whole, start) }
}

spec fn is_stretch_at(part: [Char], whole: [Char], start: Int) -> Bool {
  0 <= start <= whole.size - part.size and whole[start..start + part.size] == part
}

pub type Scanner {
  pub readonly copy_size: CopySizeLimit,

  // What has been heard since the last cut.
  pub readonly pending: List<Char> = [],
  sending: Sending = Sending { number: 0 },

  // The sendings before that one.
  earlier: ProofOnly<List<Transcript>> = proof_only([]),
}
  claim @pending.size <= @copy_size and @sending.header.tags.size <= header_span
  claim @sending.number == @earlier.size and @sending.matches_transcript()

spec fn Scanner.transcripts(self) -> [Transcript] { @earlier + [@sending.transcript] }

// Every character that was pushed is in just one transcript, or is still pending.
pub spec fn Scanner.pushed(self) -> [Char] {
  @transcripts().flat_map(sent => sent.opening + sent.rest) + @pending
}

// The copy was really heard, in the sending that it names.
pub spec fn Scanner.has_heard(self, piece: Reception) -> Bool {
  0 <= piece.sending < @transcripts().size and @transcripts()[piece.sending].has_piece(piece)
}

// Holds at most `copy_size` characters. A longer copy is cut there.
pub fn Scanner.new(copy_size: CopySizeLimit) -> Scanner {
  claim result.pushed().is_empty()

  Scanner { copy_size }
}

// Returns the copy that this character brings to an end, if there is one.
pub fn Scanner.push(edit self, heard: Char) -> Reception? {
  claim @pushed() == (old self).pushed() + [heard]
  claim if result is some(piece) { @has_heard(piece) and piece.fits_in(@copy_size) }
  claim every piece: Reception {
    if (old self).has_heard(piece) { @has_heard(piece) }
  }

  spec all = old @pending + [heard]

  // A readable header's line is its own sending's, so no tag there is part of another header.
  spec after_header =
    all[if (old @sending).is_open() { headers.header_line_size(all) } else { 0 }..]

  // A sending ends at every marker, and otherwise only at a readable header.
  claim if ends_with_marker(all) { @sending.number == old @sending.number + 1 }
  claim @sending.number == old @sending.number
    or ends_with_marker(all)
    or any serial: Serial { headers.ends_with_serial(after_header, serial) }

  // A number at the edge of a copy only counts as whole if a marker was really found there.
  claim if result is some(piece) {
    piece.edges.has_start == (old @sending).is_open()
      and piece.edges.has_end == (markers.before_marker(all, wire.end_marker) is not none)
  }

  claim if @sending.is_open() {
    ((old @sending).is_open() and @sending.number == old @sending.number)
      or markers.before_marker(all, wire.start_marker) is not none
      or any serial: Serial { headers.ends_with_serial(all, serial) }
  }

  // No readable header goes unnoticed, even if its marker was lost.
  claim if not ends_with_marker(all) {
    every serial: Serial {
      if headers.ends_with_serial(after_header, serial) {
        @sending.is_open() and headers.begins_with_serial(@pending, serial)
      }
    }
  }

  @pending.push(heard)
  cut = find_cut(@pending, @sending.is_open(), @copy_size) else return none
  reception = @sending.read_piece(@pending, cut)
  @pending.remove_range(0, cut.rest_start)
  if cut.boundary is not :unmarked {
    @earlier = proof_only(@earlier + [@sending.transcript])
    @sending = Sending { number: counter.next(@sending.number), last_cut: cut.boundary }
  }

  reception
}

// Ends the copy that's under way, whose end marker isn't going to come.
pub fn Scanner.flush(edit self) -> Reception? {
  claim @pending.is_empty() and @sending.number == old @sending.number and not @sending.is_open()
  claim if result is some(piece) {
    piece.edges.has_start == (old @sending).is_open() and not piece.edges.has_end
  }

  claim @pushed() == (old self).pushed()
  claim if result is some(piece) { @has_heard(piece) and piece.fits_in(@copy_size) }
  claim every piece: Reception {
    if (old self).has_heard(piece) { @has_heard(piece) }
  }

  cut = Cut { copy_end: @pending.size, rest_start: @pending.size, boundary: :unmarked }
  reception = @sending.read_piece(@pending, cut)
  @pending.clear()
  reception
}

spec fn ends_with_marker(heard: [Char]) -> Bool {
  markers.before_marker(heard, wire.start_marker) is not none
    or markers.before_marker(heard, wire.end_marker) is not none
}

// What's found at a cut. A start is a start marker or a readable header, and an end is an end
// marker. The size limit and `flush` make cuts that are unmarked.
type Boundary = start | end | unmarked

// A place to divide the pending characters. Those between its two positions are dropped.
data Cut { copy_end: Int, rest_start: Int, boundary: Boundary }

fn find_cut(pending: [Char], is_open: Bool, copy_size: CopySizeLimit) -> Cut? {
  claim if pending.size > copy_size { result is some(cut) and cut.rest_start >= 1 }
  claim if result is some(cut) { 0 <= cut.copy_end <= cut.rest_start <= pending.size }

  if markers.before_marker(pending, wire.end_marker) is some(before) {
    return Cut { copy_end: before.size, rest_start: pending.size, boundary: :end }
  }

  if markers.before_marker(pending, wire.start_marker) is some(before) {
    return Cut { copy_end: before.size, rest_start: pending.size, boundary: :start }
  }

  if headers.find_bare_header(pending, is_open) is some(at) {
    return Cut { copy_end: at, rest_start: at, boundary: :start }
  }

  if pending.size <= copy_size { return none }

  // Between copies, keep the latest characters, which may be a copy whose start was missed.
  end = if is_open { pending.size } else { 1 }
  Cut { copy_end: end, rest_start: end, boundary: :unmarked }
}

// The sending that's under way. Only a marker or a readable header begins another.
data Sending {
  number: Int,
  header: Header = Header {},

  // What came just before the pending characters.
  last_cut: Boundary = :unmarked,
  transcript: ProofOnly<Transcript> = proof_only(Transcript {}),
}

// Whether its start was heard, and no piece of it has been read since.
fn Sending.is_open(self) -> Bool { @last_cut is :start }

spec fn Sending.matches_transcript(self) -> Bool {
  @header.is_read_from(@transcript.opening) and if @is_open() { @transcript == Transcript {} }
}

// Reads what comes before the cut. Returns none for static, which has neither a start nor an end,
// and for a header with no text.
fn Sending.read_piece(edit self, pending: [Char], cut: Cut) -> Reception? {
  proved require @matches_transcript() and 0 <= cut.copy_end <= cut.rest_start <= pending.size
  claim @matches_transcript() and @number == old @number and not @is_open()
  spec before = old @transcript
  claim @transcript.opening + @transcript.rest
    == before.opening + before.rest + pending[..cut.rest_start]
  claim @header.tags.size <= max(old @header.tags.size, header_span)
  claim if result is some(piece) {
    (piece.sending, piece.header) == (@number, @header)
      and (piece.edges.has_start, piece.edges.has_end)
        == ((old self).is_open(), cut.boundary is :end)
      and piece.text.size <= cut.copy_end
      and @transcript.has_piece(piece)
  }

  claim every piece: Reception {
    if before.has_piece(piece) { @transcript.has_piece(piece) }
  }

  heard = pending[..cut.copy_end]
  opened_by = replace(edit @last_cut, :unmarked)
  (has_start, has_end) = (opened_by is :start, cut.boundary is :end)
  @transcript = proof_only(
    if has_start {
      Transcript { opening: heard, rest: pending[cut.copy_end..cut.rest_start] }
    } else {
      Transcript { ..@transcript, rest: @transcript.rest + pending[..cut.rest_start] }
    }
  )

  (header, text) = match opened_by {
    :start => headers.split_header(heard)
    :end => (copy @header, markers.after_end_marker(heard))
    :unmarked => (copy @header, heard)
  }

  @header = header
  is_all_header = heard.size <= header_span and not heard.has('\n')
  if not has_end and (not has_start or is_all_header) { return none }

  size = if has_end { text.size } else { markers.size_before_broken_end(text) }
  first = try text[..size].find_where(c => not c.is_space())
  last = try text[..size].find_last_where(c => not c.is_space())
  spec start = heard.size - text.size + first
  prove is_stretch_at(text[first..last + 1], heard, start)
  prove has_start
    or is_stretch_at(text[first..last + 1], @transcript.rest, before.rest.size + start)
  edges = Edges { has_start, has_end }
  Reception { text: text[first..last + 1], sending: @number, header, edges }
}
