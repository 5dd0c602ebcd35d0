// Finds the quantities in a text. A quantity is a word with a digit in it, together with its unit
// and any further groups of digits, as in "3.5m", "250 kg", "Rs 5 million" or "011 213 6136".

import unicode

pub data Span { start: Size, end: Size }

// The digits and number signs of the scripts that bulletins are written in. They're listed here so
// that the claims don't have to trust `is_numeral`.
pub spec fn is_digit(c: Char) -> Bool {
  c is '0'..='9'
    or c is '\u{de6}'..='\u{def}' | '\u{111e1}'..='\u{111f4}'  // Sinhala
    or c is '\u{be6}'..='\u{bf2}'                              // Tamil
    or c is '¼'..='¾'
}

pub fn is_numeral(c: Char) -> Bool {
  claim if is_digit(c) { result }

  if c <= '~' { return c is '0'..='9' }
  not c.is_space() and unicode.category(c) is :decimal_number | :other_number
}

// The stretch is made of whole words. It doesn't stop at a digit when its unit, or more of its
// number, may follow on the same line, and it doesn't begin right after a digit on its line.
pub spec fn is_whole(text: [Char], start: Int, end: Int) -> Bool {
  0 <= start < end <= text.size
    and (start == 0 or text[start - 1].is_space())
    and (end == text.size or text[end].is_space())
    and not follows_digit(text, start)
    and if is_digit(text[end - 1]) { ends_line(text, end) }
}

spec fn follows_digit(text: [Char], start: Int) -> Bool {
  any digit in 0..min(start, text.size) {
    is_digit(text[digit])
      and every at in digit + 1..min(start, text.size) { text[at].is_space() and text[at] != '\n' }
  }
}

spec fn ends_line(text: [Char], end: Int) -> Bool {
  every next in max(end, 0)..text.size {
    text[next].is_space() or any at in max(end, 0)..next { text[at] == '\n' }
  }
}

// The spans are whole, in order and apart, and every numeral is in one.
pub spec fn are_all_of(spans: [Span], text: [Char]) -> Bool {
  (every span in spans { is_whole(text, span.start, span.end) })
    and (every i, span in spans {
      every earlier in spans[..i] { earlier.end <= span.start }
    })
    and every at, c in text {
      if is_numeral(c) {
        any span in spans { span.start <= at < span.end }
      }
    }
}

pub fn find(text: [Char]) -> List<Span> {
  claim are_all_of(result, text)

  var spans = List<Span>(), start = 0
  while start < text.size {
    invariant start == 0
      or start == text.size
      or text[start - 1].is_space()
      or text[start].is_space()
    invariant start == text.size or not follows_digit(text, start) or ends_line(text, start)

    if text[start].is_space() {
      start += 1
      continue
    }

    end = phrase_end(text, start)
    if text[start..end].any(is_numeral) { spans.push(Span { start, end }) }
    start = end
  }

  spans
}

// Returns the end of the word at `start`, or of the last word that's linked to it.
fn phrase_end(text: [Char], start: Size) -> Size {
  require start < text.size and not text[start].is_space()
  claim start < result <= text.size and (result == text.size or text[result].is_space())
  claim not text[result - 1].is_space()
  claim if is_digit(text[result - 1]) { ends_line(text, result) }

  var word = start, end = word_end(text, start)
  while text[end..].find_where(c => not c.is_space()) is some(spaces) {
    invariant start <= word < end <= text.size and (end == text.size or text[end].is_space())

    next = end + spaces
    next_end = word_end(text, next)
    if not is_linked(text[word..end], text[end..next], text[next..next_end]) { break }

    // A word that numbers on different lines would both take in goes with the one on its own line,
    // or else with the later one. A link always has a number on one side.
    is_taken = word > start and not text[word..end].any(is_numeral)
    if text[end..next].has('\n') and (is_taken or leads_number(text, next, next_end)) { break }
    (word, end) = (next, next_end)
  }

  end
}

// Whether this word has no digit, and the number after it would take it in.
fn leads_number(text: [Char], start: Size, end: Size) -> Bool {
  proved require start <= end <= text.size

  next = end + (text[end..].find_where(c => not c.is_space()) else return false)
  not text[start..end].any(is_numeral)
    and is_linked(text[start..end], text[end..next], text[next..word_end(text, next)])
}

fn word_end(text: [Char], start: Size) -> Size {
  if text[start..].find_where(c => c.is_space()) is some(size) { start + size } else { text.size }
}

// Whatever word follows a number is taken for its unit, since no list would hold a garbled one.
fn is_linked(left: [Char], space: [Char], right: [Char]) -> Bool {
  if not left.any(is_numeral) { return right.any(is_numeral) and is_leading_unit(left) }
  if left.last() is some('.' | ',' | ';') { return false }
  not (space.has('\n') and right.any(is_numeral))
}

const currencies: List<Text> = ["rs", "lkr", "usd", "$", "₨", "௹", "ரூ", "ரூபா", "ரூபாய்"]

// A currency comes before its number, and in Sinhala so does any other unit.
fn is_leading_unit(word: [Char]) -> Bool {
  var name = ""
  for c in word { name.push_char(c.lower_ascii()) }
  currencies.has(name.trim_suffix(".")) or word.any(c => unicode.script(c) is :sinhala)
}
