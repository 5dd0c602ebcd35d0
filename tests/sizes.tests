// Frames long texts, and checks what a receiver makes of them on a clear channel.

import ../core/sender { frame }
import ../core/wire
import ../mender { Limits }
import ./radio { hear_flushing_each, words_of }

const english = "CAMP NEEDS 250 KG RICE, "
const sinhala = "කඳවුරට සහල් කිලෝ 250 ක් අවශ්‍යයි, "

// Repeats the phrase to make a text of just this many characters.
fn text_of_size(size: Size, phrase: Str) -> Text {
  "{Text.from_chars(phrase.repeat(size).char_list()[..size - 1])}."
}

fn comes_back_whole(sent: Str, text: Str, copy_size: Int) -> Bool {
  [only] = hear_flushing_each([sent], Limits { copy_size }) else return false
  only.has_start and only.has_end and words_of(only) == text
}

test "a long text is refused, or else comes back whole" {
  text = text_of_size(each(2000, 5000), each(english, sinhala))
  sent = frame(7, text) catch _ { return }
  expect comes_back_whole(sent, text, 2048)
}

test "a text has to leave room for its header and end marker, counted in characters" {
  phrase = each(english, sinhala)
  expect frame(7, text_of_size(each(2022, 2048, 5000), phrase), 2048) fails :too_long

  (size, copy_size) = each((2000, 2048), (2021, 2048), (5000, 8192))
  text = text_of_size(size, phrase)
  expect comes_back_whole(frame(7, text, copy_size), text, copy_size)
}

test "a text is refused as too long just when a receiver with that limit wouldn't give it back" {
  copy_size = each(64, 65, 100, 257)
  start = text_of_size(each(copy_size - 40..copy_size + 4), each(english, sinhala, "🌊\n"))

  // An ending that resembles the end marker could change where that's found.
  text = start + each("", " BOX", "\nQ", " #0007")
  sent = wire.wrap(7, text)
  if comes_back_whole(sent, text, copy_size) {
    // The space around a text isn't sent, so it takes no room.
    expect frame(7, " {text}\n", copy_size) == sent
  } else if comes_back_whole(sent, text, 2 * copy_size) {
    expect frame(7, text, copy_size) fails :too_long
  } else {
    expect frame(7, text, copy_size) fails :looks_like_marker
  }
}
