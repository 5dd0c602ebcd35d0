// Turns an unverified bulletin's lined-up copies into one text, and decides which quantities are
// confirmed.

import ./bulletin { Bulletin, Quantity }
import ./grid { Grid, Row }
import ./marks { Letter }
import ./quantities { Span }
import ./readings
import ./stretches
import ./vote { Ballot, Verdict }
import ./wire { Serial }
import ./witness

pub spec fn is_faithful(mended: Bulletin, copies: Grid) -> Bool {
  is_true_to_votes(mended, copies) and if mended.state is :mismatched { has_mark(mended) }
}

// It has a doubtful letter, or else it has no letters, and shows that its start is missing.
spec fn has_mark(mended: Bulletin) -> Bool {
  mended.letters.any(letter => letter.is_doubtful)
    or (mended.letters.is_empty() and not mended.has_start)
}

spec fn is_true_to_votes(mended: Bulletin, copies: Grid) -> Bool {
  is_labeled_as(mended, copies)
    and has_unverified_state(mended, copies)
    and has_whole_quantities(mended)
    and has_no_unchecked_digit(mended)
    and any places: List<Size> { is_read_at(mended, copies, places) }
}

// `places` gives the place in the grid that each letter came from. A check's places are hidden.
spec fn is_read_at(mended: Bulletin, copies: Grid, places: [Size]) -> Bool {
  hidden = readings.check_places(copies)
  is_drawn_from(mended.letters, copies.rows, places, hidden, copies.width)
    and has_only_winners_unmarked(mended.letters, copies.rows, places)
    and keeps_disputed(copies.rows, copies.verdicts(), places, hidden, copies.width)
    and has_only_agreed_unmarked(mended.letters, copies.verdicts(), places)
    and is_witnessed_by(mended, copies.rows, places)
    and confirms_no_close_call(mended.quantities, copies.ballots(), places, hidden)
}

// The bulletin shows a serial number just when a copy's is readable, and then every such copy has
// that one. It shows a start or an end only if a copy had it, and no start if it's just a check.
spec fn is_labeled_as(mended: Bulletin, copies: Grid) -> Bool {
  (mended.id, mended.copies) == (copies.id, copies.rows.size)
    and mended.has_start
      == (copies.rows.any(row => row.reception.has_start)
        and (not mended.letters.is_empty() or readings.checks(copies).is_empty()))
    and mended.has_end == copies.rows.any(row => row.reception.has_end)
    and every serial: Serial { (mended.serial == serial) == copies.has_serial(serial) }
}

spec fn has_unverified_state(mended: Bulletin, copies: Grid) -> Bool {
  could_match = mended.serial is not none and not readings.checks(copies).is_empty()
  mended.state == if could_match { :mismatched } else { :unchecked }
}

// Each letter is one that a copy has at its place. No place is used twice or out of order, and one
// is left out only if it's hidden or most of the copies have nothing there.
spec fn is_drawn_from(
  letters: [Letter],
  rows: [Row],
  places: [Size],
  hidden: [Bool],
  width: Int,
) -> Bool {
  places.size == letters.size
    and (every at, place in places {
      place < width
        and hidden.get(place) == false
        and (at == 0 or places[at - 1] < place)
        and rows.count(row => row.has_at(place, letters[at].value)) >= 1
    })
    and every place in 0..width {
      places.has(place)
        or hidden.get(place) == true
        or 2 * rows.count(row => row.is_present_at(place)) < rows.size
    }
}

spec fn has_only_winners_unmarked(letters: [Letter], rows: [Row], places: [Size]) -> Bool {
  places.size == letters.size and every at, letter in letters {
    letter.is_doubtful or wins_at(rows, places[at], letter.value)
  }
}

// At least two copies have the character here, which is more than have any other, and more than
// plainly lack it.
spec fn wins_at(rows: [Row], place: Int, c: Char) -> Bool {
  lead = rows.count(row => row.has_at(place, c))
  lead >= 2 and rows.count(row => row.plainly_lacks(place)) < lead and every rival: Char {
    rival == c or rows.count(row => row.has_at(place, rival)) < lead
  }
}

// A place that's voted out gives a letter just if it's in a disputed stretch.
spec fn keeps_disputed(
  rows: [Row],
  verdicts: [Verdict],
  places: [Size],
  hidden: [Bool],
  width: Int,
) -> Bool {
  every place, verdict in verdicts {
    if place < width and hidden.get(place) == false and verdict.is_voted_out() {
      places.has(place) == stretches.must_stay(rows, verdicts, place)
    }
  }
}

spec fn has_only_agreed_unmarked(letters: [Letter], verdicts: [Verdict], places: [Size]) -> Bool {
  places.size == letters.size and every at, letter in letters {
    letter.is_doubtful or verdicts.get(places[at]) is some(:agreed(_))
  }
}

// Each confirmed quantity is whole in two of the copies, at its own place.
spec fn is_witnessed_by(mended: Bulletin, rows: [Row], places: [Size]) -> Bool {
  text = mended.letters.map(letter => letter.value)
  every quantity in mended.quantities {
    quantity.start < quantity.end <= text.size == places.size
      and if quantity.is_confirmed {
        two_have_whole(rows, places[quantity.start], text[quantity.start..quantity.end])
      }
  }
}

spec fn two_have_whole(rows: [Row], place: Int, words: [Char]) -> Bool {
  rows.count(row => has_whole(row, place, words)) >= 2 and has_numbered_witness(rows, place, words)
}

// If any copy's serial number is readable, then so is that of one which has the words.
spec fn has_numbered_witness(rows: [Row], place: Int, words: [Char]) -> Bool {
  rows.all(row => row.reception.serial() is none)
    or rows.any(row => row.reception.serial() is not none and has_whole(row, place, words))
}

spec fn has_whole(row: Row, place: Int, words: [Char]) -> Bool {
  row.positions.get(place) is some(some(start))
    and witness.has_whole_at(row.reception, start, words)
}

// Whatever was left out of a confirmed quantity, or right at either edge, lost by at least two.
spec fn confirms_no_close_call(
  found: [Quantity],
  polls: [List<Ballot>],
  places: [Size],
  hidden: [Bool],
) -> Bool {
  every quantity in found {
    every place, ballots in polls {
      if quantity.is_confirmed and is_left_out_of(places, place, quantity.start, quantity.end) {
        hidden.get(place) == true or vote.lead_for_nothing(ballots) >= 2
      }
    }
  }
}

// The place gave no letter, and lies between the letter before `start` and the one at `end`.
spec fn is_left_out_of(places: [Size], place: Int, start: Int, end: Int) -> Bool {
  not places.has(place)
    and (if places.get(start - 1) is some(before) { before < place })
    and if places.get(end) is some(after) { place < after }
}

// No quantity is just part of a number. All of it is marked, or none of it if it's confirmed.
pub spec fn has_whole_quantities(mended: Bulletin) -> Bool {
  text = mended.letters.map(letter => letter.value)
  every quantity in mended.quantities {
    quantities.is_whole(text, quantity.start, quantity.end)
      and every at in quantity.start..quantity.end {
        mended.letters[at].is_doubtful != quantity.is_confirmed
      }
  }
}

// Each digit is either marked or part of a confirmed quantity.
pub spec fn has_no_unchecked_digit(mended: Bulletin) -> Bool {
  every at, letter in mended.letters {
    if quantities.is_digit(letter.value) and not letter.is_doubtful {
      any quantity in mended.quantities {
        quantity.is_confirmed and quantity.start <= at < quantity.end
      }
    }
  }
}

pub fn mend(copies: Grid) -> Bulletin {
  claim never panics
  claim is_faithful(result, copies)

  var mended = mend_by_vote(copies)

  // Something is wrong, and the votes don't say where.
  if mended.state is :mismatched and not mended.letters.any(letter => letter.is_doubtful) {
    for edit letter in mended.letters { letter.is_doubtful = true }
    for edit quantity in mended.quantities { quantity.is_confirmed = false }
  }

  mended
}

fn mend_by_vote(copies: Grid) -> Bulletin {
  claim is_true_to_votes(result, copies)

  has_check = not readings.checks(copies).is_empty()
  hidden = readings.check_places(copies)
  draft = count_votes(copies, hidden)
  text = draft.letters.map(letter => letter.value)
  found = quantities.find(text).map(span => Quantity {
    start: span.start,
    end: span.end,
    is_confirmed: draft.is_settled(span)
      and is_witnessed(
        copies.rows,
        draft.places[span.start],
        text[span.start..span.end],
        is_before_check: has_check and span.end == text.size,
      ),
  })

  // The quantities don't overlap, so marking one leaves the confirmed ones alone.
  prove every quantity in found {
    every at in quantity.start..quantity.end {
      if quantity.is_confirmed {
        not draft.letters[at].is_doubtful and not is_unconfirmed_at(found, at)
      }
    }
  }

  mended = Bulletin {
    id: copies.id,
    serial: copies.serial(),
    copies: copies.rows.size,
    letters: mark_unconfirmed(draft.letters, found),
    quantities: found,

    // A check with no text before it would otherwise be shown as a blank bulletin, with no mark.
    has_start: copies.edges().has_start and not (has_check and text.is_empty()),
    has_end: copies.edges().has_end,
    state: if has_check and copies.serial() is not none { :mismatched } else { :unchecked },
  }

  prove is_drawn_from(mended.letters, copies.rows, draft.places, hidden, copies.width)
  prove has_only_winners_unmarked(mended.letters, copies.rows, draft.places)
  prove has_only_agreed_unmarked(mended.letters, copies.verdicts(), draft.places)
  prove is_witnessed_by(mended, copies.rows, draft.places)
  prove confirms_no_close_call(mended.quantities, copies.ballots(), draft.places, hidden)
  prove is_read_at(mended, copies, draft.places)
  mended
}

// The outcome of the votes.
data Draft {
  letters: List<Letter> = [],

  // The place in the grid that each letter came from.
  places: List<Size> = [],

  // The positions in `letters` where a character was voted out by a lead of one. Two copies that
  // lose the M of "5 MG" agree on a thousand times the dose. That happens far more often than two
  // that get the same wrong character, so it takes a lead of two to rule it out.
  close_calls: List<Size> = [],
}

// It has one for each place before `end` that gave no letter, unless that's hidden or lost by at
// least two.
spec fn Draft.has_close_calls_of(self, polls: [List<Ballot>], hidden: [Bool], end: Int) -> Bool {
  every place, ballots in polls {
    is_left_out = place < end and hidden.get(place) == false and not @places.has(place)
    if is_left_out and vote.lead_for_nothing(ballots) < 2 {
      any at in @close_calls {
        at <= @places.size and every i, kept in @places { (kept < place) == (i < at) }
      }
    }
  }
}

fn count_votes(copies: Grid, hidden: [Bool]) -> Draft {
  proved require hidden.size == copies.width
  claim is_drawn_from(result.letters, copies.rows, result.places, hidden, copies.width)
  claim has_only_winners_unmarked(result.letters, copies.rows, result.places)
  claim keeps_disputed(copies.rows, copies.verdicts(), result.places, hidden, copies.width)
  claim has_only_agreed_unmarked(result.letters, copies.verdicts(), result.places)
  claim result.has_close_calls_of(copies.ballots(), hidden, copies.width)

  verdicts = copies.verdicts()
  stays = stretches.find(copies.rows, verdicts)
  var draft = Draft {}
  for place, verdict in verdicts {
    invariant is_drawn_from(draft.letters, copies.rows, draft.places, hidden, place)
    invariant keeps_disputed(copies.rows, verdicts, draft.places, hidden, place)
    invariant has_only_agreed_unmarked(draft.letters, verdicts, draft.places)
    invariant draft.has_close_calls_of(copies.ballots(), hidden, place)

    // Rule 5 holds of the places that have been counted.
    invariant has_only_winners_unmarked(draft.letters, copies.rows, draft.places)

    prove if verdict is :agreed(c) | :doubtful(c) | :narrowly_omitted(c) {
      copies.rows.count(row => row.has_at(place, c)) >= 1
    }

    if hidden[place] {
      // The line break before a check is the space beside a last quantity, and may be in doubt.
      is_first = place == 0 or not hidden[place - 1]
      if is_first and verdict is :doubtful(_) | :narrowly_omitted(_) {
        draft.close_calls.push(draft.letters.size)
      }

      continue
    }

    match verdict {
      :agreed(value) => draft.letters.push(Letter { value, is_doubtful: false })
      :doubtful(value) => draft.letters.push(Letter { value, is_doubtful: true })
      :narrowly_omitted(value) if stays[place] =>
        draft.letters.push(Letter { value, is_doubtful: true })
      :narrowly_omitted(_) => {
        draft.close_calls.push(draft.letters.size)
        continue
      }
      :omitted => continue
    }

    draft.places.push(place)
  }

  draft
}

// This includes the space on each side, since if that's in doubt, the number may really go on.
fn Draft.is_settled(self, span: Span) -> Bool {
  proved require span.start < span.end <= @letters.size
  claim if result {
    every at in span.start..span.end { not @letters[at].is_doubtful }
  }

  with_spaces = @letters[max(span.start - 1, 0)..min(span.end + 1, @letters.size)]
  with_spaces.all(letter => not letter.is_doubtful)
    and not @close_calls.any(at => span.start <= at <= span.end)
}

// Votes on single characters can piece together a number that no copy had, so two copies have to
// have all of it. As in a vote, copies with no serial number can't settle a numbered bulletin.
fn is_witnessed(rows: [Row], place: Size, words: [Char], is_before_check: Bool) -> Bool {
  proved require not words.is_empty() and every row in rows { place < row.positions.size }
  claim if result { two_have_whole(rows, place, words) }

  var witnesses = 0, is_backed = rows.all(row => not row.is_numbered())
  for done, row in rows {
    invariant 0 <= witnesses <= rows[..done].count(each => has_whole(each, place, words))
    invariant if is_backed { has_numbered_witness(rows, place, words) }

    start = row.positions[place] else continue
    if witness.has_quantity(row.reception, start, words, is_before_check) {
      witnesses += 1
      if row.is_numbered() { is_backed = true }
    }
  }

  is_backed and witnesses >= 2
}

pub fn mark_unconfirmed(letters: [Letter], found: [Quantity]) -> List<Letter> {
  claim result.map(letter => letter.value) == letters.map(letter => letter.value)
  claim every at, letter in result {
    letter.is_doubtful == (letters[at].is_doubtful or is_unconfirmed_at(found, at))
  }

  List.filled_by(letters.size, at => Letter {
    value: letters[at].value,
    is_doubtful: letters[at].is_doubtful
      or found.any(quantity => not quantity.is_confirmed and quantity.start <= at < quantity.end),
  })
}

pub spec fn is_unconfirmed_at(found: [Quantity], at: Int) -> Bool {
  any quantity in found {
    not quantity.is_confirmed and quantity.start <= at < quantity.end
  }
}
