fn before_end(heard: Str) -> Text? {
  Text.from_chars(try before_marker(heard.char_list(), end_marker))
}

test before_end {
  "TOWN\nQXQXQXQX"   => some("TOWN")
  "TOWN\nQXQXQX"     => some("TOWN")
  "TOWN\nabQXQXQX"   => some("TOWN")
  "TOWN\nQX7QXXQX"   => some("TOWN")
  "A BOX\nQXQXQX"    => some("A BOX")
  "BOATS\n5\nQXQXQX" => some("BOATS\n5")
  "1500QXQXQX"       => some("1500")
  "TOWN\nQXQXQ"      => none
  "TOWN\nQaQbQcQX"   => none
  ""                 => none
}

fn serial_and_text(heard: Str) -> (Serial?, Text) {
  chars = heard.char_list()
  (header, text) = split_header(chars)
  (header.serial(), Text.from_chars(text))
}

test serial_and_text {
  "ZC #0417 #0417 #0417\n250 KG"  => (some(417), "250 KG")
  "ZC #0417 #0477 #0417\n250 KG"  => (some(417), "250 KG")
  "ZC #0417 #0417 #0417x\n250 KG" => (some(417), "250 KG")
  "ZC#9999#9999 #9x9\n250 KG"     => (some(9999), "250 KG")
  "ZC #0000\n#0000 #0000250 KG"   => (some(0), "250 KG")
  "#0416 #0417 #0417\n#0416"      => (some(417), "#0416")
  "ZC #0417 #0477 #041\n250 KG"   => (none, "250 KG")
  "ZC #041 #041 #041\n250 KG"     => (none, "250 KG")
  "250 KG"                        => (none, "250 KG")
  ""                              => (none, "")
}

test "a header whose line break was lost doesn't take the first line with it" {
  expect serial_and_text("ZC #0417 #0417 #0417250 KG RICE\nAT ONCE")
    == (some(417), "250 KG RICE\nAT ONCE")
}

test "two matching tags make a header only if they're close together" {
  expect repeated_tag("xx #0417 #0417".char_list()) == (417, 3)
  expect repeated_tag("xx #0417 #04?7 #0417".char_list()) == (417, 3)
  expect repeated_tag("xx #0417 #0418".char_list()) is none
  expect repeated_tag("#0417 IS CANCELED. IGNORE #0417".char_list()) is none
}

// The textbook table of edit distances, between all prefixes of the two texts.
fn edit_distance(a: [Char], b: [Char]) -> Int {
  var grid = List.filled_by(a.size + 1, i => List.filled_by(b.size + 1, j => i + j))
  for i, x in a {
    for j, y in b {
      grid[i + 1][j + 1] = min(grid[i][j] + Int(x != y), min(grid[i][j + 1], grid[i + 1][j]) + 1)
    }
  }

  grid[a.size][b.size]
}

test "a marker is found just when the text ends with it, give or take two errors" {
  letters: List<Char> = ['Q', 'X', '5']
  for code in 0..Int(3).pow(10) by 7 {
    heard = List.filled_by(10, at => letters[code / Int(3).pow(at) % 3])
    errors = List.filled_by(11, at => edit_distance(heard[at..], "QXQXQXQX".char_list()))
    expect (before_marker(heard, end_marker) is not none) == errors.any(count => count <= 2)
  }
}
