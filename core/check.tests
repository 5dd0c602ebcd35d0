fn line_for(serial: Serial, text: Str) -> Text {
  "={Text.from_chars(Check.of(serial, text.char_list()).letters)}"
}

test line_for {
  7, "SEND 250 KG RICE TO GALLE."               => "=JDOPHFOD"
  8, "SEND 250 KG RICE TO GALLE."               => "=IDLIOFOP"
  7, "ජලය උතුරවා බොන්න."                          => "=COLOFNOP"
  7, "THE WATER AT GALLE IS NOT SAFE TO DRINK." => "=PFGAKAHG"
  7, "THE BRIDGE AT GALLE IS OPEN."             => "=MMKFNBNO"
  7, "THE BRIDGE AT GALLE IS SHUT."             => "=FABDINIG"
  7, "BOATS AT GALLE: 12"                       => "=CJJOJNAG"
}

test "the sum is the common CRC-32, whose value for 123456789 is CBF43926" {
  expect line_for(1234, "56789") == "=MLPEDJCG"
}

fn parts(heard: Str) -> (Text, Text) {
  chars = heard.char_list()
  (text, check) = split(chars)
  (Text.from_chars(text), check.map(found => Text.from_chars(found.letters)) else "")
}

test parts {
  "GO\n=AHIJKLMP"            => ("GO", "AHIJKLMP")
  "GO \r\n=AHIJKLMP"         => ("GO", "AHIJKLMP")
  "=AHIJKLMP"                => ("", "AHIJKLMP")
  "GO\n=AAAAAAAA\n=BBBBBBBB" => ("GO\n=AAAAAAAA", "BBBBBBBB")
}

test "only a last line of exactly that form is readable" {
  heard = each(
    "",
    "GO\n=ABCDEFG",
    "GO\n=ABCDEFGHI",
    "GO\n=ABCDEFGQ",
    "GO\n=aBCDEFGH",
    "GO\n-ABCDEFGH",
    "GO =ABCDEFGH",
    "GO\n =ABCDEFGH",
    "GO\n=ABCDEFGH\nNOW",
  )
  expect parts(heard) == (heard, "")
}
