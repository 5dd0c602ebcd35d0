// Compares short forms with a slow model that works on the marked text. If that doesn't fit, the
// model keeps the most words that fit with " >>" after them, and never a part of a quantity. It
// closes an open bracket, and puts a mismatched bulletin's words in brackets if none is in doubt.

import ../core/bulletin { Bulletin, Quantity, State }
import ../core/marks { Letter }
import ../core/quantities

// Tries a cut after each letter of the marked text, and keeps the last that fits.
fn modeled(mended: Bulletin, room: Int) -> Text {
  marked = mended.marked_text()
  if marked.char_count() <= room { return marked }

  start = if mended.has_start { "" } else { "[...]" }
  var rest = marked[start.size..], kept = "", bare = "", best = ">>"
  var is_inside = false, has_doubt = false
  for at, letter in mended.letters {
    if rest.starts_with("[") or rest.starts_with("]") {
      is_inside = rest.starts_with("[")
      kept.add(rest[..1])
      rest = rest[1..]
    }

    drawn = first_letter(rest)
    kept.add(drawn)
    bare.add(drawn)
    rest = rest[drawn.size..]
    if letter.is_doubtful or (is_inside and not drawn.starts_with(`\u`)) { has_doubt = true }

    if letter.value.is_space() or mended.letters.get(at + 1)?.value.is_space() == false { continue }
    if mended.quantities.any(found => found.start <= at and at + 1 < found.end) { continue }

    closed = if is_inside { "{kept}]" } else { copy kept }
    words = if mended.state is :mismatched and not has_doubt { "[{bare}]" } else { closed }
    short = "{start}{words} >>"
    if short.char_count() <= room { best = short }
  }

  best
}

// Returns a code, an escaped character or a plain one.
fn first_letter(marked: Str) -> Text {
  if marked.starts_with(`\u`) { return "{marked.cut('}').0}\}" }
  Text.from_chars(marked.char_list()[..if marked.starts_with("\\") { 2 } else { 1 }])
}

// A vowel sign joins a space before it in one written sign, and a dot reph joins a space after it.
table Piece    | text: Str {
  word         | "RICE "
  long_word    | "KAHATAGASDIGILIYA"
  letter       | "A"
  number       | "500 "
  currency     | "Rs "
  space        | " "
  line_break   | "\r\n"
  form_feed    | "\u{c}"
  wide_space   | "\u{3000}"
  bell         | "\u{7}"
  brackets     | "[...]"
  backslash    | "\\"
  sign_of_more | ">>"
  sinhala      | "ජලය"
  vowel_sign   | "\u{dcf}"
  dot_reph     | "\u{d4e}"
}

fn bulletin_of(pieces: [(Piece, Bool)], has_start: Bool, has_end: Bool, state: State) -> Bulletin {
  var letters = List<Letter>()
  for (piece, is_doubtful) in pieces {
    for value in piece.text.chars { letters.push(Letter { value, is_doubtful }) }
  }

  found = quantities.find(letters.map(letter => letter.value)).map(span => Quantity {
    start: span.start,
    end: span.end,
    is_confirmed: letters[span.start..span.end].all(letter => not letter.is_doubtful),
  })

  Bulletin { id: 1, serial: 7, copies: 2, letters, quantities: found, has_start, has_end, state }
}

fn expect_as_modeled(mended: Bulletin) {
  for room in 16..=max(16, mended.marked_text().char_count()) {
    expect mended.short_form(room) == modeled(mended, room)
  }
}

type Pieces = List<(Piece, Bool)> where it.size <= 24

test "any bulletin is cut as the model cuts it, in every room" (
  pieces: Pieces,
  has_start: Bool,
  has_end: Bool,
  state: State,
) {
  expect_as_modeled(bulletin_of(pieces, has_start, has_end, state))
}

test "any two pieces at the cut are treated as the model treats them" {
  first = (each(Piece.all), each(false, true))
  state = each(State.unchecked, :mismatched)
  for piece in Piece.all {
    for is_doubtful in [false, true] {
      pieces: List<(Piece, Bool)> = [
        (:word, false),
        (:word, false),
        first,
        (piece, is_doubtful),
        (:word, true),
        (:word, false),
      ]
      expect_as_modeled(bulletin_of(pieces, has_start: true, has_end: false, state))
    }
  }
}
