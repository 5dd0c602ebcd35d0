// Cuts a bulletin short at the end of a word, to fit a small screen.

import ./marks { Letter }
import ./quantities { Span }

// How many code points a short form may have, counting its brackets, backslashes and line breaks.
pub type Room = Int where it >= 16

// It's just ">>", or else it's the first words of `whole`, which is what a person reads in the
// marked text, and then " >>" outside any bracket. They keep their marks. If a mark is needed they
// have one, and otherwise they gain none.
pub spec fn is_cut_from(
  short: [Char],
  whole: [Letter],
  has_start: Bool,
  letters: [Letter],
  needs_mark: Bool,
) -> Bool {
  if short == ['>', '>'] { return true }
  if short.size < 3 or short[short.size - 3..] != [' ', '>', '>'] { return false }

  words = short[..short.size - 3]
  seen = marks.letters_in(words)
  start = if has_start { 0 } else { 3 }
  marks.is_closed(words)
    and is_word_end(letters, seen.size - start)
    and keeps_marks(seen, whole)
    and if needs_mark {
      any at in start..seen.size { seen[at].is_doubtful }
    } else {
      seen == whole[..seen.size]
    }
}

// How many of the bulletin's letters a person reads before the sign that there's more.
pub spec fn letters_kept(short: [Char], has_start: Bool) -> Int {
  if short.size < 3 { return 0 }
  marks.letters_in(short[..short.size - 3]).size - (if has_start { 0 } else { 3 })
}

spec fn is_word_end(letters: [Letter], end: Int) -> Bool {
  0 < end <= letters.size
    and not letters[end - 1].value.is_space()
    and (end == letters.size or letters[end].value.is_space())
}

// What's seen is the beginning of the whole, and whatever is in brackets there still is.
spec fn keeps_marks(seen: [Letter], whole: [Letter]) -> Bool {
  seen.size <= whole.size and every at, letter in seen {
    letter.value == whole[at].value and if whole[at].is_doubtful { letter.is_doubtful }
  }
}

// Draws as many of the first words as fit in the room with the sign that there's more, and never
// cuts inside one of `unbroken`. If `needs_mark` is true, no words are shown without a doubtful
// letter.
pub fn first_words(
  has_start: Bool,
  letters: [Letter],
  unbroken: [Span],
  needs_mark: Bool,
  room: Room,
) -> List<Char> {
  claim result.size <= room
  claim every span in unbroken { not span.start < letters_kept(result, has_start) < span.end }
  claim every has_end: Bool {
    whole = marks.letters_in(marks.draw(has_start, letters, has_end))
    is_cut_from(result, whole, has_start, letters, needs_mark)
  }

  // Doubt is widened before the cut, since a written sign can take in the space after it.
  widened = marks.widen_doubt(letters)
  is_barred = barred_cuts(unbroken, letters.size)
  ends = word_ends(widened).filter(end => not is_barred[end])

  // Each word makes the text longer, so the cuts that fit come first.
  words = ends.partition_point(end => draw_cut(has_start, widened, end, needs_mark).size <= room)
  if words == 0 { return ['>', '>'] }
  draw_cut(has_start, widened, ends[words - 1], needs_mark)
}

// Says for each position up to `size` whether it's inside one of the spans.
fn barred_cuts(spans: [Span], size: Size) -> List<Bool> {
  claim result.size == size + 1
  claim every at, is_barred in result { is_barred == spans.any(span => span.start < at < span.end) }

  var barred = List.filled(size + 1, false)
  for done, span in spans {
    invariant barred.size == size + 1
    invariant every at, is_barred in barred {
      is_barred == spans[..done].any(earlier => earlier.start < at < earlier.end)
    }

    // A bulletin that comes from C may have a quantity that runs past its letters.
    for at in span.start + 1..min(span.end, size + 1) { barred[at] = true }
  }

  barred
}

// Returns the position just after each word, in order.
fn word_ends(letters: [Letter]) -> List<Int> {
  claim every end in result { is_word_end(letters, end) }

  var ends = List<Int>()
  for at, letter in letters {
    is_last = at + 1 == letters.size or letters[at + 1].value.is_space()
    if is_last and not letter.value.is_space() { ends.push(at + 1) }
  }

  ends
}

fn draw_cut(has_start: Bool, widened: [Letter], end: Int, needs_mark: Bool) -> List<Char> {
  proved require is_word_end(widened, end)
  claim letters_kept(result, has_start) == end
  claim every has_end: Bool {
    is_cut_from(result, marks.as_drawn(has_start, widened, has_end), has_start, widened, needs_mark)
  }

  var kept = copy widened[..end]
  if needs_mark and not kept.any(letter => letter.is_doubtful) {
    for edit letter in kept { letter.is_doubtful = true }
  }

  words = marks.draw_widened(has_start, kept, has_end: true)
  spec start = if has_start { 0 } else { 3 }
  spec seen = marks.letters_in(words)
  prove every at, letter in kept {
    if letter.is_doubtful { seen[start + at].is_doubtful }
  }

  words + [' ', '>', '>']
}
