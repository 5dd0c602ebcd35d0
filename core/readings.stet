// Reads a bulletin's lined-up copies, and finds its check among them. A copy's check is lined up
// like the rest of its text, so that a damaged one can be mended by the others.

import ./check { Check }
import ./grid { Grid, Row }
import ./stretches

// What's taken at each place, which may be nothing.
pub type Reading = List<Char?>

// At each place, it takes what one of the copies has there.
pub spec fn is_reading_of(reading: [Char?], copies: Grid) -> Bool {
  reading.size == copies.width
    and every place, choice in reading { is_choice_at(copies.rows, place, choice) }
}

pub spec fn is_choice_at(rows: [Row], place: Int, choice: Char?) -> Bool {
  any row in rows {
    if choice is some(c) { row.has_at(place, c) } else { not row.is_present_at(place) }
  }
}

pub fn spell(reading: [Char?]) -> List<Char> { reading.filter_map(choice => choice) }

// Returns the place of each character that it spells.
pub fn places_of(reading: [Char?]) -> List<Size> {
  claim result.size == spell(reading).size and every place in result { place < reading.size }

  var places = List<Size>()
  for place, choice in reading {
    if choice is not none { places.push(place) }
  }

  places
}

// Returns what the vote gives, including any check.
pub fn voted(copies: Grid) -> Reading {
  claim result.size == copies.width

  verdicts = copies.verdicts()
  stays = stretches.find(copies.rows, verdicts)
  List.filled_by(copies.width, place => verdicts[place].kept_char(stays[place]))
}

// This is a quick test, which spares the bulletins that were sent with no check.
pub fn may_have_check(copies: Grid) -> Bool {
  copies.rows.any(row => row.reception.text.has(check.sign))
}

// Returns the readable checks, which are the copies' own and the one that the vote gives.
pub fn checks(copies: Grid) -> List<Check> {
  if not may_have_check(copies) { return [] }

  var found = copies.rows.filter_map(row => row.reception.check())
  if check.split(spell(voted(copies))).1 is some(mended) { found.push(mended) }
  found
}

// Says for each place whether it belongs to a readable check or the space before it. The rest of a
// damaged check can't be told from text, and it's better to show it than to lose words.
pub fn check_places(copies: Grid) -> List<Bool> {
  claim result.size == copies.width
  claim if result.has(true) { not checks(copies).is_empty() }

  if checks(copies).is_empty() { return List.filled(copies.width, false) }

  reading = voted(copies)
  in_checks = List.filled_by(copies.width, place => is_held_by_checks(copies.rows, place))

  // One place between two of those is a spurious character in another copy's check.
  is_held = List.filled_by(copies.width, place => {
    in_checks[place] or (in_checks.get(place - 1) == true and in_checks.get(place + 1) == true)
  })

  text_size = check.split(spell(reading)).0.size
  places = places_of(reading)
  last = places.first_items(text_size)
    .find_last_where(place => not is_held[place] and reading[place]?.is_space() == false)

  end = places.get(last.map(at => at + 1) else 0) else copies.width
  List.filled_by(copies.width, place => is_held[place] or place >= end)
}

// Whether at least half of the characters at the place are in their copies' readable checks.
fn is_held_by_checks(rows: [Row], place: Size) -> Bool {
  proved require every row in rows { place < row.positions.size }

  in_checks = rows.count(row => {
    row.positions[place] is some(at)
      and at >= row.reception.text.size - check.line_size
      and row.reception.check() is not none
  })

  2 * in_checks >= rows.count(row => row.positions[place] is not none)
}
