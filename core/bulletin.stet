// A mended bulletin, as the caller sees it.

import ./marks { Letter }
import ./quantities { Span }
import ./shorten { Room }
import ./wire { Serial }

// A number with its unit, in the letters from `start` up to but not including `end`. If it isn't
// confirmed, all of those letters are doubtful.
pub data Quantity { start: Size, end: Size, is_confirmed: Bool }

// A bulletin is verified if its text and its serial number match a check. It's mismatched if it has
// a serial number and a readable check, but nothing matched. Anything else is unchecked.
pub type State = verified | mismatched | unchecked

pub data Bulletin {
  // Each version of a bulletin has the same id, and replaces the one before.
  id: Int,

  // This is none until a copy arrives whose serial number is readable.
  serial: Serial?,

  // How many copies were voted on.
  copies: Int,
  letters: List<Letter>,
  quantities: List<Quantity>,

  // Whether any copy had its start, and its end. If none did, text may be missing on that side.
  // A verified bulletin has both.
  has_start: Bool,
  has_end: Bool,

  // Once it's verified, it stays so, and its text never changes.
  state: State,
}

// Returns the text for a person to read, in UTF-8. Doubtful stretches are in [brackets], and [...]
// stands for a start or an end that wasn't heard. Brackets, backslashes and control characters that
// were received are escaped with a backslash, so static can't fake a mark or hide one.
// A control character is shown by its code, and always in brackets.
export fn Bulletin.marked_text(self) -> Text {
  claim never panics
  claim terminates
  claim marks.reads_as(result.char_list(), @has_start, @letters, @has_end)

  Text.from_chars(marks.draw(@has_start, @letters, @has_end))
}

// Returns the marked text if it has no more than `room` code points. Otherwise it returns as many
// of the first words as fit, with their marks, and then " >>". If none fits, that's just ">>".
// A quantity is kept whole or not at all, whether or not it's confirmed.
// If the bulletin is mismatched and none of those words is in doubt, they're all in brackets.
export fn Bulletin.short_form(self, room: Room) -> Text {
  spec marked = @marked_text().char_list()
  spec short = result.char_list()
  claim never panics
  claim terminates
  claim short.size <= room
  claim if marked.size <= room {
    short == marked
  } else {
    shorten.is_cut_from(
      short,
      marks.letters_in(marked),
      @has_start,
      @letters,
      @state is :mismatched,
    )
  }

  // It never shows only a part of a quantity.
  claim if marked.size > room {
    every quantity in @quantities {
      not quantity.start < shorten.letters_kept(short, @has_start) < quantity.end
    }
  }

  whole = @marked_text()
  if whole.char_count() <= room { return whole }

  spans = @quantities.map(quantity => Span { start: quantity.start, end: quantity.end })
  Text.from_chars(
    shorten.first_words(@has_start, @letters, spans, needs_mark: @state is :mismatched, room)
  )
}
