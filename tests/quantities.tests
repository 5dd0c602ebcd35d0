// Sends two copies of a text, and checks which of its quantities are listed and confirmed.

import ../core/sender { frame }
import ./radio { hear_flushing_each, quantities_of, words_of }

test "whichever character one of two copies has wrong, only a quantity that was sent is confirmed" {
  sent = ["1 500 KG", "USD 20 EACH", "5\nML", "0 11 213"]
  text = "SEND {sent[0]} RICE AND {sent[1]} AND {sent[2]} AND CALL {sent[3]}"
  at = each(0..text.size)
  damaged = "{text[..at]}{each("x", "7", " ", ".", "")}{text[at + 1..]}"
  heard = each([frame(7, damaged), frame(7, text)], [frame(7, text), frame(7, damaged)])
  mended = hear_flushing_each(heard)[1]
  for quantity in mended.quantities.filter(quantity => quantity.is_confirmed) {
    expect sent.has(words_of(mended)[quantity.start..quantity.end])
  }
}

test "a comma after a number keeps the items on one Sinhala line apart" {
  with_comma = hear_flushing_each(List.filled(2, frame(7, "ගාල්ල 50, මාතර 20")))[1]
  expect quantities_of(with_comma) == [("ගාල්ල 50,", true), ("මාතර 20", true)]

  without = hear_flushing_each(List.filled(2, frame(7, "ගාල්ල 50 මාතර 20")))[1]
  expect quantities_of(without) == [("ගාල්ල 50 මාතර 20", true)]
}

test "a wrong number between commas leaves its neighbors confirmed" {
  mended = hear_flushing_each([frame(7, "WARDS 3, 4, 5"), frame(7, "WARDS 3, 9, 5")])[1]
  expect mended.marked_text() == "WARDS 3, [4,] 5"
  expect quantities_of(mended) == [("3,", true), ("4,", false), ("5", true)]
}
