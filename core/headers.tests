fn serial_and_text(heard: Str) -> (Serial?, Text) {
  chars = heard.char_list()
  (header, text) = split_header(chars)
  (header.serial(), Text.from_chars(text))
}

test serial_and_text {
  "ZC #0417 #0417 #0417\n250 KG"  => (some(417), "250 KG")
  "ZC #0417 #0477 #0417\n250 KG"  => (some(417), "250 KG")
  "ZC #0417 #0417 #0417x\n250 KG" => (some(417), "250 KG")
  "ZC#9999#9999 #9x9\n250 KG"     => (some(9999), "250 KG")
  "ZC #0000\n#0000 #0000250 KG"   => (some(0), "250 KG")
  "#0416 #0417 #0417\n#0416"      => (some(417), "#0416")
  "ZC #0417 #0477 #041\n250 KG"   => (none, "250 KG")
  "ZC #041 #041 #041\n250 KG"     => (none, "250 KG")
  "250 KG"                        => (none, "250 KG")
  ""                              => (none, "")
}

test "a header whose line break was lost doesn't take the first line with it" {
  expect serial_and_text("ZC #0417 #0417 #0417250 KG RICE\nAT ONCE")
    == (some(417), "250 KG RICE\nAT ONCE")
}

test "two matching tags make a header only if they're close together" {
  expect repeated_tag("xx #0417 #0417".char_list()) == (417, 3)
  expect repeated_tag("xx #0417 #04?7 #0417".char_list()) == (417, 3)
  expect repeated_tag("xx #0417 #0418".char_list()) is none
  expect repeated_tag("#0417 IS CANCELED. IGNORE #0417".char_list()) is none
}
