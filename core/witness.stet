// Decides whether a copy has all of a quantity.

import ./check
import ./quantities { Span }
import ./scanner { Reception }

// The copy has these words, with a space or a marker on each side, and not as part of a longer
// number.
pub spec fn has_whole_at(heard: Reception, start: Int, words: [Char]) -> Bool {
  end = start + words.size
  0 <= start <= end <= heard.text.size
    and heard.text[start..end] == words
    and quantities.is_whole(heard.text, start, end)
    and (start > 0 or heard.has_start)
    and (end < heard.text.size or heard.has_end)
}

// Whether the copy has these words as one of its own quantities, beginning at `start`. "2150" and
// "2 150" are no witnesses to "150", and nor is a "150" where the copy breaks off.
// `is_before_check` says that the bulletin's check comes next, so that even a damaged one isn't
// taken for a unit.
pub fn has_quantity(heard: Reception, start: Size, words: [Char], is_before_check: Bool) -> Bool {
  proved require not words.is_empty()
  claim if result { has_whole_at(heard, start, words) }

  end = start + words.size
  if end > heard.text.size or heard.text[start..end] != words { return false }

  line_end = heard.text[end..].find('\n').map(size => end + size) else heard.text.size
  is_last_line = is_before_check or check.split(heard.text).0.size <= line_end
  text = if is_last_line { heard.text[..line_end] } else { heard.text[..] }
  (start > 0 or heard.has_start)
    and (end < heard.text.size or heard.has_end)
    and quantities.find(text).has(Span { start, end })
}
