// Sends copies with runs of characters that couldn't be decoded, which mustn't affect how they're
// grouped or lined up.

import ../core/sender { frame, frame_with_check }
import ./radio { ending, hear_flushing_each, rice, start_marker, words_of }

fn undecoded(size: Size) -> Text { "\u{fffd}".repeat(size) }

const evacuation = "EVACUATE 40 HOMES IN ELLA."

test "an evacuation doesn't join a bulletin whose header was lost in the same noise" {
  numbered = each(frame(416, rice), frame_with_check(416, rice))
  evacuations = "{undecoded(30)}{evacuation}{ending}".repeat(2)
  versions = hear_flushing_each(["{undecoded(30)}{rice}{ending}{numbered}{evacuations}"])
  expect versions.map(mended => (mended.id, mended.serial, mended.copies))
    == [(1, none, 1), (1, some(416), 2), (2, none, 1), (2, none, 2)]
  expect versions[3].marked_text() == "[...][{undecoded(30)}]{evacuation}"
  expect versions[3].quantities.map(quantity => quantity.is_confirmed) == [true]
}

// No two of these are alike, and some are much shorter than the noise.
table Topic | text: Str {
  food      | "SEND 250 KG RICE TO GALLE."
  homes     | "EVACUATE 40 HOMES IN ELLA."
  water     | "BOIL WATER"
  stop      | "STOP"
}

type Opening = numbered | marker_only | lost

// A run of characters that couldn't be decoded, which comes this far through the text.
data Burst { percent: Int where 0 <= it <= 100, size: Int where 1 <= it <= 60 }
data NoisyCopy { topic: Topic, opening: Opening, bursts: List<Burst> where it.size <= 3 }
type NoisyCopies = List<NoisyCopy> where it.size <= 5

fn NoisyCopy.heard(self) -> Text {
  var text = @topic.text.char_list()
  for burst in @bursts {
    at = text.size * burst.percent / 100
    text = text[..at] + undecoded(burst.size).char_list() + text[at..]
  }

  match @opening {
    :numbered => frame(7, Text.from_chars(text))
    :marker_only => "{start_marker}\n{Text.from_chars(text)}{ending}"
    :lost => "{Text.from_chars(text)}{ending}"
  }
}

test "whatever couldn't be decoded, copies share a bulletin just if their texts are the same" (
  copies: NoisyCopies,
) {
  versions = hear_flushing_each(copies.map(noisy => noisy.heard()))
  expect versions.size == copies.size
  for at, mended in versions {
    for other in 0..at {
      expect (versions[other].id == mended.id) == (copies[other].topic == copies[at].topic)
    }
  }
}

test "a short text isn't doubled by undecoded runs, so a later copy still joins it" {
  heard = [frame(7, "STO{undecoded(7)}P"), frame(7, "{undecoded(5)}STOP"), frame(7, "STOP")]
  versions = hear_flushing_each([heard.join("") + "{start_marker}\nSTOP{ending}"])
  expect versions.map(mended => mended.copies) == [1, 2, 3, 4]
}

test "a copy with nothing that could be decoded is like no other, even under the same number" {
  (noise, other) = (frame(7, undecoded(30)), frame(7, each(undecoded(30), rice)))
  expect hear_flushing_each(each([noise, other], [other, noise])).map(mended => mended.id) == [1, 2]
}

test "two copies are lined up by their text, wherever each has a run that couldn't be decoded" {
  heard = [each(0, 9, rice.size), each(0, 17, rice.size)].map(
    at => frame(7, "{rice[..at]}{undecoded(40)}{rice[at..]}")
  )
  mended = hear_flushing_each(heard)[1]
  expect mended.copies == 2 and words_of(mended).replace(undecoded(1), "") == rice
}
