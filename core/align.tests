fn places_of(known: [Char]) -> List<List<Ballot>> {
  var places = List<List<Ballot>>()
  for c in known { places.push([Ballot { choice: c, is_numbered: true }]) }
  places
}

// Returns the two texts, with a dash wherever one has nothing.
fn lined_up(known: Str, heard: Str) -> (Text, Text) {
  (top, bottom) = (known.char_list(), heard.char_list())
  var lines: (Text, Text) = ("", "")
  for step in align(bottom, Edges {}, places_of(top), Edges {}) {
    lines.0.push_char(step.place.map(place => top[place]) else '-')
    lines.1.push_char(step.at.map(at => bottom[at]) else '-')
  }

  lines
}

test lined_up {
  "", ""                     => ("", "")
  "GO", ""                   => ("GO", "--")
  "", "GO"                   => ("--", "GO")
  "BOIL WATER", "BOxL WATER" => ("BOIL WATER", "BOxL WATER")
  "BOIL WATER", "BIL WATxER" => ("BOIL WAT-ER", "B-IL WATxER")
  "DO NOT GO", "DO GO"       => ("DO NOT GO", "DO---- GO")
  "CAN GO", "CANNOT GO"      => ("CAN--- GO", "CANNOT GO")
}

test "static in place of a phrase isn't paired with it, despite some matching letters" {
  expect lined_up("SEND BOATS TO THE OLD BRIDGE AT ONCE", "SEND BOATSxTqqHzzLjjRkk AT ONCE")
    == (
      "SEND BOATS------------- TO THE OLD BRIDGE AT ONCE",
      "SEND BOATSxTqqHzzLjjRkk------------------ AT ONCE",
    )
}

test "every place and every character is used once, in order" (
  known: [Bool],
  heard: [Bool],
  edges: (Edges, Edges),
) {
  places = places_of(known.map(bit => Char(if bit { 'A' } else { 'B' })))
  steps = align(heard.map(bit => Char(if bit { 'A' } else { 'B' })), edges.0, places, edges.1)
  expect steps.filter_map(step => step.place) == List.filled_by(known.size, place => place)
  expect steps.filter_map(step => step.at) == List.filled_by(heard.size, at => at)
}
