pub fn text_of(chars: [Char]) -> Text {
  var text = ""
  for c in chars { text.push_char(c) }
  text
}
