// Finds the stretches that stay in a bulletin although they were voted out. Words that two of three
// copies have lost look just like static in the third, and it's better to mark some static than to
// lose a NOT.

import ./grid { Row }
import ./vote { Verdict }

// The row has two or more characters in a row here, each voted out by a lead of one, and it lacks
// nothing right beside them.
spec fn is_disputed(row: Row, verdicts: [Verdict], start: Int, end: Int) -> Bool {
  is_stretch(row, verdicts, start, end)
    and row.is_heard_at(start - 1)
    and row.is_heard_at(end)
    and row.positions[start..end].count(position => position is not none) >= 2
}

// A whole run of places that are voted out, and by a lead of one wherever the row has a character.
// The others hold only what other copies picked up, so the row doesn't lack them.
spec fn is_stretch(row: Row, verdicts: [Verdict], start: Int, end: Int) -> Bool {
  0 <= start <= end <= verdicts.size == row.positions.size
    and (every place in start..end { is_in_stretch(row, verdicts, place) })
    and not is_in_stretch(row, verdicts, start - 1)
    and not is_in_stretch(row, verdicts, end)
}

spec fn is_in_stretch(row: Row, verdicts: [Verdict], place: Int) -> Bool {
  verdicts.get(place) is some(:narrowly_omitted)
    or (verdicts.get(place) is some(:omitted) and not row.is_present_at(place))
}

// The place holds a character of some copy's disputed stretch.
pub spec fn must_stay(rows: [Row], verdicts: [Verdict], place: Int) -> Bool {
  any row in rows {
    row.is_present_at(place) and any start in 0..=place {
      any end in place + 1..=verdicts.size { is_disputed(row, verdicts, start, end) }
    }
  }
}
