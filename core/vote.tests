// Each character is a ballot, and a dash is a vote for nothing.
fn ballots_of(choices: Str, is_numbered: Bool) -> List<Ballot> {
  choices.char_list().map(c => Ballot { choice: if c == '-' { none } else { c }, is_numbered })
}

fn verdict(numbered: Str, unnumbered: Str) -> Verdict {
  decide(ballots_of(unnumbered, false) + ballots_of(numbered, true))
}

test verdict {
  "", ""      => :omitted
  "A", ""     => :doubtful('A')
  "AA", ""    => :agreed('A')
  "AB", ""    => :doubtful('A')
  "BAA", ""   => :agreed('A')
  "AABB", ""  => :doubtful('A')
  "AABC", ""  => :agreed('A')
  "-A", ""    => :doubtful('A')
  "--A", ""   => :narrowly_omitted('A')
  "---A", ""  => :omitted
  "---AB", "" => :narrowly_omitted('A')
  "--AA", ""  => :doubtful('A')
  "--AB", ""  => :doubtful('A')
  "", "AA"    => :agreed('A')
  "A", "A"    => :agreed('A')
  "A", "B"    => :doubtful('A')
  "A", "BB"   => :doubtful('A')
  "AB", "B"   => :agreed('B')
  "-", "AA"   => :doubtful('A')
  "A", "--"   => :doubtful('A')
}

test "an unreadable character never wins, and is never agreed on" {
  expect verdict("\u{fffd}\u{fffd}A", "") == :doubtful('A')
  expect verdict("\u{fffd}\u{fffd}", "") == :doubtful(unreadable)
}
