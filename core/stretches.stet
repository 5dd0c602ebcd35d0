// Finds the stretches that stay in a bulletin although they were voted out. Words that two of three
// copies have lost look just like static in the third, and it's better to mark some static than to
// lose a NOT.

import ./grid { Row }
import ./vote { Verdict }

// The row has two or more characters in a row here, each voted out by a lead of one, and it lacks
// nothing right beside them.
spec fn is_disputed(row: Row, verdicts: [Verdict], start: Int, end: Int) -> Bool {
  is_stretch(row, verdicts, start, end)
    and row.is_heard_at(start - 1)
    and row.is_heard_at(end)
    and row.positions[start..end].count(position => position is not none) >= 2
}

// A whole run of places that are voted out, and by a lead of one wherever the row has a character.
// The others hold only what other copies picked up, so the row doesn't lack them.
spec fn is_stretch(row: Row, verdicts: [Verdict], start: Int, end: Int) -> Bool {
  0 <= start <= end <= verdicts.size == row.positions.size
    and (every place in start..end { is_in_stretch(row, verdicts, place) })
    and not is_in_stretch(row, verdicts, start - 1)
    and not is_in_stretch(row, verdicts, end)
}

spec fn is_in_stretch(row: Row, verdicts: [Verdict], place: Int) -> Bool {
  verdicts.get(place) is some(:narrowly_omitted(_))
    or (verdicts.get(place) is some(:omitted) and not row.is_present_at(place))
}

// The place holds a character of some copy's disputed stretch.
pub spec fn must_stay(rows: [Row], verdicts: [Verdict], place: Int) -> Bool {
  any row in rows { disputes_at(row, verdicts, place) }
}

spec fn disputes_at(row: Row, verdicts: [Verdict], place: Int) -> Bool {
  row.is_present_at(place) and any start in 0..=place {
    any end in place + 1..=verdicts.size { is_disputed(row, verdicts, start, end) }
  }
}

// Says for each place whether it must stay.
pub fn find(rows: [Row], verdicts: [Verdict]) -> List<Bool> {
  proved require every row in rows { row.positions.size == verdicts.size }
  claim result.size == verdicts.size
  claim every place, stays in result { stays == must_stay(rows, verdicts, place) }

  disputes = rows.map(row => disputed_places(row, verdicts))
  List.filled_by(verdicts.size, place => disputes.any(is_disputed_at => is_disputed_at[place]))
}

fn disputed_places(row: Row, verdicts: [Verdict]) -> List<Bool> {
  proved require row.positions.size == verdicts.size
  claim result.size == verdicts.size
  claim every place, found in result { found == disputes_at(row, verdicts, place) }

  var found = List.filled(verdicts.size, false), start = 0
  for end in 0..verdicts.size + 1 {
    invariant not is_in_stretch(row, verdicts, start - 1)
    invariant every place in start..end { is_in_stretch(row, verdicts, place) }
    invariant every place, is_found in found {
      is_found == (place < start and disputes_at(row, verdicts, place))
    }

    if end < verdicts.size {
      if verdicts[end] is :narrowly_omitted(_) { continue }
      if verdicts[end] is :omitted and row.positions[end] is none { continue }
    }

    size = row.positions[start..end].count(position => position is not none)
    if size >= 2 and lacks_nothing_beside(row, start, end) {
      for place in start..end { found[place] = row.positions[place] is not none }
    }

    start = end + 1
  }

  found
}

// Static comes with a fade or a lost marker, so its copy lacks something on one side of it.
fn lacks_nothing_beside(row: Row, start: Size, end: Size) -> Bool {
  proved require start <= end <= row.positions.size

  edges = row.reception.edges
  has_before = if start == 0 { edges.has_start } else { row.positions[start - 1] is not none }
  has_after = if end == row.positions.size { edges.has_end } else { row.positions[end] is not none }
  has_before and has_after
}
