// Finds the checks in a bulletin's lined-up copies, and the places that they take up. A copy's
// check is lined up like the rest of its text, so that a damaged one can be mended by the others.

import ./check { Check }
import ./grid { Grid, Row }
import ./readings

// This is a quick test, which spares the bulletins that were sent with no check.
pub fn may_have_check(copies: Grid) -> Bool {
  copies.rows.any(row => row.reception.text.has(check.sign))
}

// Returns the checks that are readable in a copy by itself.
pub fn own_checks(copies: Grid) -> List<Check> {
  copies.rows.filter_map(row => row.reception.check())
}

// Returns the readable checks, which are the copies' own and the one that the vote gives.
pub fn readable_checks(copies: Grid) -> List<Check> {
  if not may_have_check(copies) { return [] }

  var found = own_checks(copies)
  if check.split(readings.spell(readings.voted(copies))).1 is some(mended) { found.push(mended) }
  found
}

// Says for each place whether it belongs to a readable check or the space before it. The rest of a
// damaged check can't be told from text, and it's better to show it than to lose words.
pub fn hidden_places(copies: Grid) -> List<Bool> {
  claim result.size == copies.width
  claim if result.has(true) { not readable_checks(copies).is_empty() }

  if readable_checks(copies).is_empty() { return List.filled(copies.width, false) }

  reading = readings.voted(copies)
  in_checks = List.filled_by(copies.width, place => is_held_by_checks(copies.rows, place))

  // One place between two of those is a spurious character in another copy's check.
  is_held = List.filled_by(copies.width, place => {
    in_checks[place] or (in_checks.get(place - 1) == true and in_checks.get(place + 1) == true)
  })

  text_size = check.split(readings.spell(reading)).0.size
  places = readings.places_of(reading)
  last = places.first_items(text_size)
    .find_last_where(place => not is_held[place] and reading[place]?.is_space() == false)

  end = places.get(last.map(at => at + 1) else 0) else copies.width
  List.filled_by(copies.width, place => is_held[place] or place >= end)
}

// Whether at least half of the characters at the place are in their copies' readable checks.
fn is_held_by_checks(rows: [Row], place: Size) -> Bool {
  proved require every row in rows { place < row.positions.size }

  in_checks = rows.count(row => {
    row.positions[place] is some(at)
      and check.find_start(row.reception.text) is some(start)
      and at >= start
  })

  2 * in_checks >= rows.count(row => row.positions[place] is not none)
}

// Returns the place of the line break before the copy's readable check.
pub fn line_break_before_check(row: Row) -> Size? {
  line_break = (try check.find_start(row.reception.text)) - 1
  row.positions.find_where(position => position is some(at) and at == line_break)
}
