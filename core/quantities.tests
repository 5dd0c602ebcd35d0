import ./helpers { text_of }

fn found(text: Str) -> Text {
  chars = text.char_list()
  find(chars).map(span => text_of(chars[span.start..span.end])).join("|")
}

test found {
  ""                               => ""
  "SEND TWO BOATS"                 => ""
  "RICE 1,250 KG DHAL 40 KG"       => "1,250 KG|40 KG"
  "LEVEL -0.5m. CALL 117"          => "-0.5m.|117"
  "CALL 011 213 6136. STAY HOME"   => "011 213 6136."
  "WARDS 3, 4, 5"                  => "3,|4,|5"
  "SEND 250\nKG OF RICE"           => "250\nKG"
  "250\n300"                       => "250|300"
  "A GRANT OF Rs. 5 MILLION IS IN" => "Rs. 5 MILLION"
  "TAKE ½ TABLET DAILY"            => "½ TABLET"
  "ජල මට්ටම මීටර් 3.5"                => "මීටර් 3.5"
  "அரிசி 250 கிலோ தேவை"            => "250 கிலோ"
}

test "each line of a list is a quantity of its own" {
  list = each("ගාල්ල 50\nමාතර 20\nකළුතර 10", "50 ගාල්ල\n20 මාතර\n10 කළුතර", "Rs 50\nRs 20\nRs 10")
  expect found(list) == list.replace("\n", "|")
  expect found("SEND 250\nKG RICE") == "250\nKG"
}

test "a currency is part of the amount that follows it" {
  currency = each("Rs", "LKR", "usd", "$", "₨", "௹", "ரூ.", "ரூபா", "ரூபாய்", "රු.")
  expect found("PAY {currency} 500; THEN GO") == "{currency} 500;"
}
