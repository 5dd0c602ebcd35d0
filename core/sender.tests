test "a bulletin is framed without the space around it" {
  expect frame(417, " BOIL WATER\n") == "ZCZCZCZC #0417 #0417 #0417\nBOIL WATER\nQXQXQXQX\n"
}

test "a bulletin may be tiny, or mention another one" {
  expect frame(417, each("5", "#0416 IS CANCELED", "#0417", "A\nB", "SEE BOX")) succeeds
}

test "it takes 14 characters between two serial numbers to keep them from making a header" {
  expect frame(1, "SEE #0415 AND BULLETIN #0415") succeeds
  expect frame(1, "SEE #0415 OR BULLETIN #0415") fails :looks_like_marker
}

test "a text that wouldn't arrive as it was sent is refused" {
  expect frame(1, each("", " \n")) fails :blank
  expect frame(1, each("A QXQXQX B", "A ZCZCZC B", "SEE #0002 #0002")) fails :looks_like_marker
}

test "a text that looks like a marker is refused for that, however long it is" {
  expect frame(1, "{"GO ".repeat(1000)}QXQXQX B") fails :looks_like_marker
}
