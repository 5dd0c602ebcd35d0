// Says what an unverified bulletin owes to its lined-up copies. These are the terms of the claims
// in mend.stet, and none of them runs.

import ./bulletin { Bulletin, Quantity }
import ./check_lines
import ./confirmation
import ./grid { Grid, Row }
import ./marks { Letter }
import ./stretches
import ./vote { Ballot, Verdict }
import ./wire { Serial }
import ./witness

pub spec fn is_faithful(mended: Bulletin, copies: Grid) -> Bool {
  is_true_to_votes(mended, copies) and if mended.state is :mismatched { has_mark(mended) }
}

// It has a doubtful letter, or else it has no letters, and shows that its start is missing.
spec fn has_mark(mended: Bulletin) -> Bool {
  mended.letters.any(letter => letter.is_doubtful)
    or (mended.letters.is_empty() and not mended.has_start)
}

pub spec fn is_true_to_votes(mended: Bulletin, copies: Grid) -> Bool {
  is_labeled_as(mended, copies)
    and has_unverified_state(mended, copies)
    and confirmation.has_whole_quantities(mended)
    and confirmation.has_no_unchecked_digit(mended)
    and any places: List<Size> { is_read_at(mended, copies, places) }
}

// `places` gives the place in the grid that each letter came from. A check's places are hidden.
pub spec fn is_read_at(mended: Bulletin, copies: Grid, places: [Size]) -> Bool {
  hidden = check_lines.hidden_places(copies)
  is_drawn_from(mended.letters, copies.rows, places, hidden, copies.width)
    and has_only_winners_unmarked(mended.letters, copies.rows, places)
    and keeps_disputed(copies.rows, copies.verdicts(), places, hidden, copies.width)
    and has_only_agreed_unmarked(mended.letters, copies.verdicts(), places)
    and is_witnessed_by(mended, copies.rows, places)
    and confirms_no_close_call(mended.quantities, copies.ballots(), places, hidden)
}

// The bulletin shows a serial number just when a copy's is readable, and then every such copy has
// that one. It shows a start or an end only if a copy had it, and no start if it's just a check.
spec fn is_labeled_as(mended: Bulletin, copies: Grid) -> Bool {
  (mended.id, mended.copies) == (copies.id, copies.rows.size)
    and mended.has_start
      == (copies.rows.any(row => row.reception.edges.has_start)
        and (not mended.letters.is_empty() or check_lines.readable_checks(copies).is_empty()))
    and mended.has_end == copies.rows.any(row => row.reception.edges.has_end)
    and every serial: Serial { (mended.serial == serial) == copies.has_serial(serial) }
}

spec fn has_unverified_state(mended: Bulletin, copies: Grid) -> Bool {
  could_match = mended.serial is not none and not check_lines.readable_checks(copies).is_empty()
  mended.state == if could_match { :mismatched } else { :unchecked }
}

// Each letter is one that a copy has at its place. No place is used twice or out of order, and one
// is left out only if it's hidden or most of the copies have nothing there.
pub spec fn is_drawn_from(
  letters: [Letter],
  rows: [Row],
  places: [Size],
  hidden: [Bool],
  width: Int,
) -> Bool {
  places.size == letters.size
    and (every at, place in places {
      place < width
        and hidden.get(place) == false
        and (at == 0 or places[at - 1] < place)
        and rows.count(row => row.has_at(place, letters[at].value)) >= 1
    })
    and every place in 0..width {
      places.has(place)
        or hidden.get(place) == true
        or 2 * rows.count(row => row.is_present_at(place)) < rows.size
    }
}

pub spec fn has_only_winners_unmarked(letters: [Letter], rows: [Row], places: [Size]) -> Bool {
  places.size == letters.size and every at, letter in letters {
    letter.is_doubtful or wins_at(rows, places[at], letter.value)
  }
}

// At least two copies have the character here, which is more than have any other, and more than
// plainly lack it.
spec fn wins_at(rows: [Row], place: Int, c: Char) -> Bool {
  lead = rows.count(row => row.has_at(place, c))
  lead >= 2 and rows.count(row => row.plainly_lacks(place)) < lead and every rival: Char {
    rival == c or rows.count(row => row.has_at(place, rival)) < lead
  }
}

// A place that's voted out gives a letter just if it's in a disputed stretch.
pub spec fn keeps_disputed(
  rows: [Row],
  verdicts: [Verdict],
  places: [Size],
  hidden: [Bool],
  width: Int,
) -> Bool {
  every place, verdict in verdicts {
    if place < width and hidden.get(place) == false and verdict.is_voted_out() {
      places.has(place) == stretches.must_stay(rows, verdicts, place)
    }
  }
}

pub spec fn has_only_agreed_unmarked(
  letters: [Letter],
  verdicts: [Verdict],
  places: [Size],
) -> Bool {
  places.size == letters.size and every at, letter in letters {
    letter.is_doubtful or verdicts.get(places[at]) is some(:agreed(_))
  }
}

// Each confirmed quantity is whole in two of the copies, at its own place.
pub spec fn is_witnessed_by(mended: Bulletin, rows: [Row], places: [Size]) -> Bool {
  text = mended.letters.map(letter => letter.value)
  every quantity in mended.quantities {
    quantity.start < quantity.end <= text.size == places.size
      and if quantity.is_confirmed {
        witness.two_have_whole(rows, places[quantity.start], text[quantity.start..quantity.end])
      }
  }
}

// Whatever was left out of a confirmed quantity, or right at either edge, lost by at least two.
pub spec fn confirms_no_close_call(
  found: [Quantity],
  polls: [List<Ballot>],
  places: [Size],
  hidden: [Bool],
) -> Bool {
  every quantity in found {
    every place, ballots in polls {
      if quantity.is_confirmed and is_left_out_of(places, place, quantity.start, quantity.end) {
        hidden.get(place) == true or vote.lead_for_nothing(ballots) >= 2
      }
    }
  }
}

// The place gave no letter, and lies between the letter before `start` and the one at `end`.
spec fn is_left_out_of(places: [Size], place: Int, start: Int, end: Int) -> Bool {
  not places.has(place)
    and (if places.get(start - 1) is some(before) { before < place })
    and if places.get(end) is some(after) { place < after }
}
