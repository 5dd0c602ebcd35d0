// Reads a bulletin's lined-up copies as one text, by taking a character or nothing at each place.

import ./grid { Grid, Row }
import ./stretches

// What's taken at each place, which may be nothing.
pub type Reading = List<Char?>

// At each place, it takes what one of the copies has there.
pub spec fn is_reading_of(reading: [Char?], copies: Grid) -> Bool {
  reading.size == copies.width
    and every place, choice in reading { is_choice_at(copies.rows, place, choice) }
}

pub spec fn is_choice_at(rows: [Row], place: Int, choice: Char?) -> Bool {
  any row in rows {
    if choice is some(c) { row.has_at(place, c) } else { not row.is_present_at(place) }
  }
}

pub fn spell(reading: [Char?]) -> List<Char> { reading.filter_map(choice => choice) }

// Returns the place of each character that it spells.
pub fn places_of(reading: [Char?]) -> List<Size> {
  claim result.size == spell(reading).size and every place in result { place < reading.size }

  var places = List<Size>()
  for place, choice in reading {
    if choice is not none { places.push(place) }
  }

  places
}

// Returns what the vote gives, including any check.
pub fn voted(copies: Grid) -> Reading {
  claim result.size == copies.width

  verdicts = copies.verdicts()
  stays = stretches.find(copies.rows, verdicts)
  List.filled_by(copies.width, place => verdicts[place].kept_char(stays[place]))
}
