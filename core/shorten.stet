// Cuts a bulletin short at the end of a word, to fit a small screen.

import ./marks { Letter }

// How many code points a short form may have, counting its brackets, backslashes and line breaks.
pub type Room = Int where it >= 16

// Draws as many of the first words as fit in the room with the sign that there's more. If
// `needs_mark` is true, no words are shown without a doubtful letter.
pub fn first_words(has_start: Bool, letters: [Letter], needs_mark: Bool, room: Room) -> List<Char> {
  // Doubt is widened before the cut, since a written sign can take in the space after it.
  widened = marks.widen_doubt(letters)
  ends = word_ends(widened)

  // Each word makes the text longer, so the cuts that fit come first.
  words = ends.partition_point(end => draw_cut(has_start, widened[..end], needs_mark).size <= room)
  if words == 0 { return ['>', '>'] }
  draw_cut(has_start, widened[..ends[words - 1]], needs_mark)
}

// Returns the position just after each word, in order.
fn word_ends(letters: [Letter]) -> List<Int> {
  var ends = List<Int>()
  for at, letter in letters {
    is_last = at + 1 == letters.size or letters[at + 1].value.is_space()
    if is_last and not letter.value.is_space() { ends.push(at + 1) }
  }

  ends
}

fn draw_cut(has_start: Bool, kept: [Letter], needs_mark: Bool) -> List<Char> {
  var shown = copy kept
  if needs_mark and not kept.any(letter => letter.is_doubtful) {
    for edit letter in shown { letter.is_doubtful = true }
  }

  marks.draw_widened(has_start, shown, has_end: true) + [' ', '>', '>']
}
