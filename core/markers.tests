fn before_end(heard: Str) -> Text? {
  Text.from_chars(try before_marker(heard.char_list(), wire.end_marker))
}

test before_end {
  "TOWN\nQXQXQXQX"   => some("TOWN")
  "TOWN\nQXQXQX"     => some("TOWN")
  "TOWN\nabQXQXQX"   => some("TOWN")
  "TOWN\nQX7QXXQX"   => some("TOWN")
  "A BOX\nQXQXQX"    => some("A BOX")
  "BOATS\n5\nQXQXQX" => some("BOATS\n5")
  "1500QXQXQX"       => some("1500")
  "TOWN\nQXQXQ"      => none
  "TOWN\nQaQbQcQX"   => none
  ""                 => none
}

// The textbook table of edit distances, between all prefixes of the two texts.
fn edit_distance(a: [Char], b: [Char]) -> Int {
  var grid = List.filled_by(a.size + 1, i => List.filled_by(b.size + 1, j => i + j))
  for i, x in a {
    for j, y in b {
      grid[i + 1][j + 1] = min(grid[i][j] + Int(x != y), min(grid[i][j + 1], grid[i + 1][j]) + 1)
    }
  }

  grid[a.size][b.size]
}

test "a marker is found just when the text ends with it, give or take two errors" {
  letters: List<Char> = ['Q', 'X', '5']
  for code in 0..Int(3).pow(10) by 7 {
    heard = List.filled_by(10, at => letters[code / Int(3).pow(at) % 3])
    errors = List.filled_by(11, at => edit_distance(heard[at..], "QXQXQXQX".char_list()))
    expect (before_marker(heard, wire.end_marker) is not none) == errors.any(count => count <= 2)
  }
}
