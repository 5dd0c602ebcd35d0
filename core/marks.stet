// Draws the brackets that show a person what's in doubt.

import unicode

// One character of a bulletin, which is a Unicode code point.
pub data Letter { value: Char, is_doubtful: Bool }

// What a person makes of some marked text. A letter is doubtful if it was inside brackets.
spec data View { letters: List<Letter> = [], is_inside: Bool = false, escape: Escape = :no }

type Escape = no | after_backslash | in_code

// A code such as \u{1b} is read as U+FFFD.
spec fn View.after(self, c: Char) -> View {
  match (@escape, c) {
    (:no, '\\') => View { ..self, escape: :after_backslash }
    (:no, '[') => View { ..self, is_inside: true }
    (:no, ']') => View { ..self, is_inside: false }
    (:after_backslash, 'u') => View { ..self, escape: :in_code }
    (:in_code, '{' | '0'..='9' | 'a'..='f') => self
    (:in_code, '}') => @with_letter('\u{fffd}')
    else => @with_letter(c)
  }
}

spec fn View.with_letter(self, value: Char) -> View {
  View { ..self, letters: @letters + [Letter { value, is_doubtful: @is_inside }], escape: :no }
}

spec fn view_of(text: [Char]) -> View {
  last = text.last() else return View {}
  view_of(text[..text.size - 1]).after(last)
}

// What a person reads in the text, with three dots for a missing start or end.
pub spec fn letters_in(text: [Char]) -> [Letter] { view_of(text).letters }

// It leaves no bracket open, and doesn't stop in the middle of an escape.
pub spec fn is_closed(text: [Char]) -> Bool { view_of(text) == View { letters: letters_in(text) } }

// A person reads just these letters, in order, with three marked dots for a missing start or end.
// Each doubtful one is marked, and so is the code of a control character.
pub spec fn reads_as(text: [Char], has_start: Bool, letters: [Letter], has_end: Bool) -> Bool {
  seen = view_of(text).letters
  start = if has_start { 0 } else { 3 }
  end = start + letters.size
  seen.size == end + (if has_end { 0 } else { 3 }) and every at, shown in seen {
    if start <= at < end {
      stands_for(shown, letters[at - start])
    } else {
      shown == Letter { value: '.', is_doubtful: true }
    }
  }
}

spec fn stands_for(shown: Letter, letter: Letter) -> Bool {
  if letter.value is not '\n' | '\t' | '\r' and letter.value.is_unsafe_to_print() {
    return shown == Letter { value: '\u{fffd}', is_doubtful: true }
  }

  shown.value == (if letter.value == '\r' { ' ' } else { letter.value })
    and if letter.is_doubtful { shown.is_doubtful }
}

const unheard: List<Letter> = List.filled(3, Letter { value: '.', is_doubtful: true })

pub spec fn as_drawn(has_start: Bool, widened: [Letter], has_end: Bool) -> [Letter] {
  dots_unless(has_start) + widened.map(as_shown) + dots_unless(has_end)
}

spec fn dots_unless(is_heard: Bool) -> [Letter] {
  if is_heard { [] } else { unheard }
}

pub fn draw(has_start: Bool, letters: [Letter], has_end: Bool) -> List<Char> {
  claim reads_as(result, has_start, letters, has_end)

  draw_widened(has_start, widen_doubt(letters), has_end)
}

// This is like `draw`, for letters whose doubt has been widened already.
pub fn draw_widened(has_start: Bool, widened: [Letter], has_end: Bool) -> List<Char> {
  claim is_closed(result)
  claim letters_in(result) == as_drawn(has_start, widened, has_end)

  var text = List<Char>()
  if not has_start { add_letters(edit text, unheard) }
  add_letters(edit text, widened)
  if not has_end { add_letters(edit text, unheard) }
  text
}

// Spreads doubt to the whole of each written sign, since a bracket between a Sinhala or Tamil
// consonant and its vowel sign would make both unreadable.
pub fn widen_doubt(letters: [Letter]) -> List<Letter> {
  claim result.size == letters.size and every at, letter in letters {
    result[at].value == letter.value and if letter.is_doubtful { result[at].is_doubtful }
  }

  var widened = copy letters, start = 0
  for grapheme in unicode.graphemes(Text.from_chars(letters.map(letter => letter.value))) {
    sign = letters[start..].first_items(grapheme.char_count())
    if sign.any(letter => letter.is_doubtful) {
      for at in start..start + sign.size { widened[at].is_doubtful = true }
    }

    start += sign.size
  }

  widened
}

fn add_letters(edit text: List<Char>, letters: [Letter]) {
  spec before = view_of(old text).letters
  proved require view_of(text) == View { letters: view_of(text).letters }
  claim view_of(text) == View { letters: before + letters.map(as_shown) }

  var is_inside = false
  for at, letter in letters {
    invariant view_of(text) == View { letters: before + letters[..at].map(as_shown), is_inside }

    // A code is always marked, since its digits aren't a confirmed quantity.
    is_marked = letter.is_doubtful or needs_code(letter.value)
    if is_marked != is_inside {
      add(edit text, if is_marked { '[' } else { ']' })
    }

    is_inside = is_marked
    add_escaped(edit text, letter.value)
  }

  if is_inside { add(edit text, ']') }
}

spec fn as_shown(letter: Letter) -> Letter {
  Letter {
    value: shown_char(letter.value),
    is_doubtful: letter.is_doubtful or needs_code(letter.value),
  }
}

spec fn shown_char(c: Char) -> Char {
  if needs_code(c) { '\u{fffd}' } else if c == '\r' { ' ' } else { c }
}

fn needs_code(c: Char) -> Bool { c is not '\n' | '\t' | '\r' and c.is_unsafe_to_print() }

fn add_escaped(edit text: List<Char>, c: Char) {
  spec before = view_of(old text)
  proved require view_of(text).escape == :no
  claim view_of(text) == before.with_letter(shown_char(c))

  if needs_code(c) {
    add(edit text, '\\')
    add(edit text, 'u')
    add(edit text, '{')
    for digit in Int(c).hex(2).bytes { add(edit text, Char(digit)) }
    add(edit text, '}')
    return
  }

  if c is '[' | ']' | '\\' { add(edit text, '\\') }

  // A teleprinter sends a return at the end of every line.
  add(edit text, if c == '\r' { ' ' } else { c })
}

fn add(edit text: List<Char>, c: Char) {
  claim view_of(text) == view_of(old text).after(c)

  text.push(c)
}
