// Frames long texts, and checks what a receiver makes of them on a clear channel.

import ../core/bulletin { Bulletin }
import ../core/sender { frame }
import ../mender { Limits, Receiver }

const english = "CAMP NEEDS 250 KG RICE, "
const sinhala = "කඳවුරට සහල් කිලෝ 250 ක් අවශ්‍යයි, "

// Repeats the phrase to make a text of just this many characters.
fn text_of_size(size: Size, phrase: Str) -> Text {
  "{Text.from_chars(phrase.repeat(size).char_list()[..size - 1])}."
}

fn comes_back_whole(sent: Str, text: Str, copy_size: Int) -> Bool {
  var receiver = Receiver.new(Limits { copy_size }), versions = List<Bulletin>()
  for c in sent.chars {
    if receiver.push(u32(Int(c))) is some(mended) { versions.push(mended) }
  }

  if receiver.flush() is some(mended) { versions.push(mended) }
  [only] = versions else return false
  only.has_start and only.has_end and only.letters.map(letter => letter.value) == text.char_list()
}

test "a long text is refused, or else comes back whole" {
  text = text_of_size(each(2000, 5000), each(english, sinhala))
  sent = frame(7, text) catch _ { return }
  expect comes_back_whole(sent, text, 2048)
}
