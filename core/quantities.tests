fn found(text: Str) -> Text {
  chars = text.char_list()
  find(chars).map(span => Text.from_chars(chars[span.start..span.end])).join("|")
}

test found {
  ""                               => ""
  "SEND TWO BOATS"                 => ""
  "RICE 1,250 KG DHAL 40 KG"       => "1,250 KG|40 KG"
  "LEVEL -0.5m. CALL 117"          => "-0.5m.|117"
  "CALL 011 213 6136. STAY HOME"   => "011 213 6136."
  "WARDS 3, 4, 5"                  => "3,|4,|5"
  "SEND 250\nKG OF RICE"           => "250\nKG"
  "250\n300"                       => "250|300"
  "A GRANT OF Rs. 5 MILLION IS IN" => "Rs. 5 MILLION"
  "TAKE ½ TABLET DAILY"            => "½ TABLET"
  "ජල මට්ටම මීටර් 3.5"                => "මීටර් 3.5"
  "அரிசி 250 கிலோ தேவை"            => "250 கிலோ"
}

test "each line of a list is a quantity of its own" {
  list = each("ගාල්ල 50\nමාතර 20\nකළුතර 10", "50 ගාල්ල\n20 මාතර\n10 කළුතර", "Rs 50\nRs 20\nRs 10")
  expect found(list) == list.replace("\n", "|")
  expect found("SEND 250\nKG RICE") == "250\nKG"
}

test "a currency is part of the amount that follows it" {
  currency = each("Rs", "LKR", "usd", "$", "₨", "௹", "ரூ.", "ரூபா", "ரூபாய்", "රු.")
  expect found("PAY {currency} 500; THEN GO") == "{currency} 500;"
}

// A leading word would be taken in by the number after it.
table Word | text: Str | is_leading: Bool {
  english  | "KG"      | false
  sinhala  | "මාතර"    | true
  currency | "Rs."     | true
}

type Gap = space | line_break | blank_line

fn Gap.text(self) -> Text {
  match self {
    :space => " "
    :line_break => "\n"
    :blank_line => " \r\n\n "
  }
}

// A number, perhaps with a comma, and the word between it and the next.
data Item { has_comma: Bool, before: Gap, word: Word, after: Gap }

test "a word between numbers on different lines goes with just one of them" (items: List<Item>) {
  var text = "5", expected = "5"
  for item in items {
    (comma, before, word, after) =
      (if item.has_comma { "," } else { "" }, item.before.text(), item.word.text, item.after.text())
    var is_with_earlier = not item.has_comma, is_with_later = item.word.is_leading
    if is_with_earlier and is_with_later and (item.before, item.after) != (:space, :space) {
      is_with_earlier = item.before == :space
      is_with_later = not is_with_earlier
    }

    text += "{comma}{before}{word}{after}5"
    expected += match (is_with_earlier, is_with_later) {
      (true, true) => "{before}{word}{after}5"
      (true, false) => "{before}{word}|5"
      (false, true) => "{comma}|{word}{after}5"
      (false, false) => "{comma}|5"
    }
  }

  expect found(text) == expected
}
