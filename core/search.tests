import ./helpers { grid_of }

fn tried(copies: Grid, limit: Size) -> List<Reading> {
  options = options_of(copies)
  var all = List<Reading>()
  _ = ranking.first_match(options.changes, whole_readings(copies, options.changes), limit, set => {
    all.push(options.apply(set))
    false
  })

  all
}

fn texts_tried(sketches: [Str]) -> List<Text> {
  tried(grid_of(sketches), max_tries).map(reading => Text.from_chars(readings.spell(reading)))
}

test "the vote comes first, then each copy, and then what goes against the fewest votes" {
  // The vote leads by one, three and five at the three places.
  agreed = "A TO B OR C"
  copies = ["a TO B OR C", "a TO b OR C", "a TO b OR c", agreed, agreed, agreed, agreed]
  expect texts_tried(copies).map(text => text.replace(" TO ", "").replace(" OR ", ""))
    == ["ABC", "abc", "abC", "aBC", "AbC", "ABc", "aBc", "Abc"]
}

test "what a copy that was cut off lacks is tried last, except as that copy alone" {
  texts = texts_tried(["a TO b NOW", "a TO b NO~", "A TO B NOW", "A TO B NOW", "A TO B NOW"])
  expect texts.map(text => text.ends_with("NOW"))
    == [true, false, true, true, true, false, false, false]
}

// Lists every reading the slow way. A reading takes what some copy has at each place, which may be
// nothing.
fn all_readings(copies: Grid) -> List<Reading> {
  var found = List<Reading>.filled(1, [])
  for place in 0..copies.width {
    var longer = Set<Reading>()
    for start in found {
      for row in copies.rows { longer.add(start + List.filled(1, row.char_at(place))) }
    }

    found = longer.keys()
  }

  found
}

type Sign = a | b | c | unreadable
data Sketch { signs: List<Sign> where 1 <= it.size <= 3, is_cut_off: Bool }
type Sketches = List<Sketch> where 1 <= it.size <= 3

fn Sketch.text(self) -> Text {
  signs = @signs.map(sign => if sign is :unreadable { "\u{fffd}" } else { sign.name })
  "GO {signs.join("")}{if @is_cut_off { "~" } else { "" }}"
}

test "no reading is tried twice, and all are if the limit allows" (sketches: Sketches, few: u8) {
  texts = sketches.map(sketch => sketch.text())
  copies = grid_of(texts.map(text => text[..]))
  all = Set.of(all_readings(copies))
  for limit in [all.size, all.size + 1, all.size - 1, Int(few)] {
    planned = tried(copies, limit)
    expect planned.size == Set.of(planned).size == min(limit, all.size)
    expect planned.all(reading => all.has(reading))
  }
}
