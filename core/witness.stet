// Decides whether a copy has all of a quantity, and whether enough lined-up copies do.

import ./check
import ./grid { Row }
import ./quantities { Span }
import ./scanner { Reception }

// The copy has these words, with a space or a marker on each side, and not as part of a longer
// number.
pub spec fn has_whole_at(heard: Reception, start: Int, words: [Char]) -> Bool {
  end = start + words.size
  0 <= start <= end <= heard.text.size
    and heard.text[start..end] == words
    and quantities.is_whole(heard.text, start, end)
    and (start > 0 or heard.edges.has_start)
    and (end < heard.text.size or heard.edges.has_end)
}

// Whether the copy has these words as one of its own quantities, beginning at `start`. "2150" and
// "2 150" are no witnesses to "150", and nor is a "150" where the copy breaks off.
// `is_before_check` says that the bulletin's check comes next, so that even a damaged one isn't
// taken for a unit.
pub fn has_quantity(heard: Reception, start: Size, words: [Char], is_before_check: Bool) -> Bool {
  proved require not words.is_empty()
  claim if result { has_whole_at(heard, start, words) }

  end = start + words.size
  if end > heard.text.size or heard.text[start..end] != words { return false }

  line_end = heard.text[end..].find('\n').map(size => end + size) else heard.text.size
  is_last_line = is_before_check or check.split(heard.text).0.size <= line_end
  text = if is_last_line { heard.text[..line_end] } else { heard.text[..] }
  (start > 0 or heard.edges.has_start)
    and (end < heard.text.size or heard.edges.has_end)
    and quantities.find(text).has(Span { start, end })
}

pub spec fn two_have_whole(rows: [Row], place: Int, words: [Char]) -> Bool {
  rows.count(row => has_whole(row, place, words)) >= 2 and has_numbered_witness(rows, place, words)
}

// If any copy's serial number is readable, then so is that of one which has the words.
spec fn has_numbered_witness(rows: [Row], place: Int, words: [Char]) -> Bool {
  rows.all(row => row.reception.serial() is none)
    or rows.any(row => row.reception.serial() is not none and has_whole(row, place, words))
}

spec fn has_whole(row: Row, place: Int, words: [Char]) -> Bool {
  row.positions.get(place) is some(some(start)) and has_whole_at(row.reception, start, words)
}

// Votes on single characters can piece together a number that no copy had, so two copies have to
// have all of it. As in a vote, copies with no serial number can't settle a numbered bulletin.
pub fn is_witnessed(rows: [Row], place: Size, words: [Char], is_before_check: Bool) -> Bool {
  proved require not words.is_empty() and every row in rows { place < row.positions.size }
  claim if result { two_have_whole(rows, place, words) }

  var witnesses = 0, is_backed = rows.all(row => not row.is_numbered())
  for done, row in rows {
    invariant 0 <= witnesses <= rows[..done].count(each => has_whole(each, place, words))
    invariant if is_backed { has_numbered_witness(rows, place, words) }

    start = row.positions[place] else continue
    if has_quantity(row.reception, start, words, is_before_check) {
      witnesses += 1
      if row.is_numbered() { is_backed = true }
    }
  }

  is_backed and witnesses >= 2
}
