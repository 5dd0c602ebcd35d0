test "a bulletin is framed without the space around it" {
  expect frame(417, " BOIL WATER\n") == "ZCZCZCZC #0417 #0417 #0417\nBOIL WATER\nQXQXQXQX\n"
}

test "a bulletin may be tiny, or mention another one" {
  expect frame(417, each("5", "#0416 IS CANCELED", "#0417", "A\nB", "SEE BOX")) succeeds
}

test "it takes 14 characters between two serial numbers to keep them from making a header" {
  expect frame(1, "SEE #0415 AND BULLETIN #0415") succeeds
  expect frame(1, "SEE #0415 OR BULLETIN #0415") fails :looks_like_marker
}

test "a text that wouldn't arrive as it was sent is refused" {
  expect frame(1, each("", " \n")) fails :blank
  expect frame(1, each("A QXQXQX B", "A ZCZCZC B", "SEE #0002 #0002")) fails :looks_like_marker
}

test "a text that looks like a marker is refused for that, however long it is" {
  expect frame(1, "{"GO ".repeat(1000)}QXQXQX B") fails :looks_like_marker
}

test "a check goes on its own line, and covers the text as it's sent" {
  expect frame_with_check(7, " SEND 250 KG RICE TO GALLE.\n")
    == "ZCZCZCZC #0007 #0007 #0007\nSEND 250 KG RICE TO GALLE.\n=JDOPHFOD\nQXQXQXQX\n"
}

test "a check takes ten characters of the size limit" {
  expect frame_with_check(7, "A".repeat(2011), 2048) succeeds
  expect frame_with_check(7, "A".repeat(2012), 2048) fails :too_long
  expect frame(7, "A".repeat(2012), 2048) succeeds
}

test "a text whose last line looks like a check is refused, with a check or without" {
  text = each("STAY INDOORS.\n", "", "{"GO ".repeat(1000)}\n") + each("=ABCDEFGH", "=ABCDEFGH \n")
  expect frame(7, text) fails :looks_like_marker
  expect frame_with_check(7, text) fails :looks_like_marker
}

test "anything else that resembles a check may be sent" {
  text = each("=ABCDEFGH\nSTAY INDOORS.", "CODE =ABCDEFGH", "STAY\n=INDOORSS")
  expect frame(7, text) succeeds
  expect frame_with_check(7, text) succeeds
}

test "a check doesn't make a blank text or a marker sendable" {
  expect frame_with_check(1, " \n") fails :blank
  expect frame_with_check(1, "A QXQXQX B") fails :looks_like_marker
}
