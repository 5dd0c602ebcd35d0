// Turns an unverified bulletin's lined-up copies into one text, and decides which quantities are
// confirmed. faithful.stet says what has to be true of the result.

import ./bulletin { Bulletin, Quantity }
import ./check_lines
import ./confirmation
import ./faithful
import ./grid { Grid }
import ./marks { Letter }
import ./quantities { Span }
import ./stretches
import ./vote { Ballot }
import ./witness

pub fn mend(copies: Grid) -> Bulletin {
  claim never panics
  claim faithful.is_faithful(result, copies)

  var mended = mend_by_vote(copies)

  // Something is wrong, and the votes don't say where.
  if mended.state is :mismatched and not mended.letters.any(letter => letter.is_doubtful) {
    for edit letter in mended.letters { letter.is_doubtful = true }
    for edit quantity in mended.quantities { quantity.is_confirmed = false }
  }

  mended
}

fn mend_by_vote(copies: Grid) -> Bulletin {
  claim faithful.is_true_to_votes(result, copies)

  has_check = not check_lines.readable_checks(copies).is_empty()
  hidden = check_lines.hidden_places(copies)
  draft = count_votes(copies, hidden)
  text = draft.letters.map(letter => letter.value)
  found = quantities.find(text).map(span => Quantity {
    start: span.start,
    end: span.end,
    is_confirmed: draft.is_settled(span)
      and witness.is_witnessed(
        copies.rows,
        draft.places[span.start],
        text[span.start..span.end],
        is_before_check: has_check and span.end == text.size,
      ),
  })

  // The quantities don't overlap, so marking one leaves the confirmed ones alone.
  prove every quantity in found {
    every at in quantity.start..quantity.end {
      if quantity.is_confirmed {
        not draft.letters[at].is_doubtful and not confirmation.is_unconfirmed_at(found, at)
      }
    }
  }

  mended = Bulletin {
    id: copies.id,
    serial: copies.serial(),
    copies: copies.rows.size,
    letters: confirmation.mark_unconfirmed(draft.letters, found),
    quantities: found,

    // A check with no text before it would otherwise be shown as a blank bulletin, with no mark.
    has_start: copies.edges().has_start and not (has_check and text.is_empty()),
    has_end: copies.edges().has_end,
    state: if has_check and copies.serial() is not none { :mismatched } else { :unchecked },
  }

  prove faithful.is_drawn_from(mended.letters, copies.rows, draft.places, hidden, copies.width)
  prove faithful.has_only_winners_unmarked(mended.letters, copies.rows, draft.places)
  prove faithful.has_only_agreed_unmarked(mended.letters, copies.verdicts(), draft.places)
  prove faithful.is_witnessed_by(mended, copies.rows, draft.places)
  prove faithful.confirms_no_close_call(mended.quantities, copies.ballots(), draft.places, hidden)
  prove faithful.is_read_at(mended, copies, draft.places)
  mended
}

// The outcome of the votes.
data Draft {
  letters: List<Letter> = [],

  // The place in the grid that each letter came from.
  places: List<Size> = [],

  // The positions in `letters` that have doubt but no letter to show it. A quantity that touches
  // one isn't confirmed. There are two kinds:
  // - A character was voted out by a lead of one. Two copies that lose the M of "5 MG" agree on a
  //   thousand times the dose. That happens far more often than two that get the same wrong
  //   character, so it takes a lead of two to rule it out.
  // - A hidden check begins with a place that's in doubt. That's the space after the last word, and
  //   a number there may really go on.
  unseen_doubts: List<Size> = [],
}

// It has an unseen doubt for each place before `end` that gave no letter, unless that's hidden or
// lost by at least two.
spec fn Draft.notes_close_calls(self, polls: [List<Ballot>], hidden: [Bool], end: Int) -> Bool {
  every place, ballots in polls {
    is_left_out = place < end and hidden.get(place) == false and not @places.has(place)
    if is_left_out and vote.lead_for_nothing(ballots) < 2 {
      any at in @unseen_doubts {
        at <= @places.size and every i, kept in @places { (kept < place) == (i < at) }
      }
    }
  }
}

fn count_votes(copies: Grid, hidden: [Bool]) -> Draft {
  proved require hidden.size == copies.width
  claim faithful.is_drawn_from(result.letters, copies.rows, result.places, hidden, copies.width)
  claim faithful.has_only_winners_unmarked(result.letters, copies.rows, result.places)
  claim faithful.keeps_disputed(copies.rows, copies.verdicts(), result.places, hidden, copies.width)
  claim faithful.has_only_agreed_unmarked(result.letters, copies.verdicts(), result.places)
  claim result.notes_close_calls(copies.ballots(), hidden, copies.width)

  verdicts = copies.verdicts()
  stays = stretches.find(copies.rows, verdicts)
  var draft = Draft {}
  for place, verdict in verdicts {
    invariant faithful.is_drawn_from(draft.letters, copies.rows, draft.places, hidden, place)
    invariant faithful.keeps_disputed(copies.rows, verdicts, draft.places, hidden, place)
    invariant faithful.has_only_agreed_unmarked(draft.letters, verdicts, draft.places)
    invariant draft.notes_close_calls(copies.ballots(), hidden, place)

    // So far, each letter that no clear vote settled is marked.
    invariant faithful.has_only_winners_unmarked(draft.letters, copies.rows, draft.places)

    prove if verdict is :agreed(c) | :doubtful(c) | :narrowly_omitted(c) {
      copies.rows.count(row => row.has_at(place, c)) >= 1
    }

    if hidden[place] {
      begins_check = place == 0 or not hidden[place - 1]
      if begins_check and verdict is :doubtful(_) | :narrowly_omitted(_) {
        draft.unseen_doubts.push(draft.letters.size)
      }
    } else if verdict.kept_char(stays[place]) is some(value) {
      draft.letters.push(Letter { value, is_doubtful: verdict is not :agreed(_) })
      draft.places.push(place)
    } else if verdict is :narrowly_omitted(_) {
      draft.unseen_doubts.push(draft.letters.size)
    }
  }

  draft
}

// This includes the space on each side, since if that's in doubt, the number may really go on.
fn Draft.is_settled(self, span: Span) -> Bool {
  proved require span.start < span.end <= @letters.size
  claim if result {
    every at in span.start..span.end { not @letters[at].is_doubtful }
  }

  with_spaces = @letters[max(span.start - 1, 0)..min(span.end + 1, @letters.size)]
  with_spaces.all(letter => not letter.is_doubtful)
    and not @unseen_doubts.any(at => span.start <= at <= span.end)
}
