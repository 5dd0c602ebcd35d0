// A text that has matched a check. It's kept apart from the copies, so that it lasts when they're
// outvoted or forgotten.

import ./align
import ./bulletin { Bulletin, Quantity }
import ./check { Check }
import ./confirmation
import ./edges { Edges }
import ./grid { Grid }
import ./marks { Letter }
import ./quantities { Span }
import ./readings { Reading }
import ./scanner { Reception }
import ./search
import ./vote { Ballot }
import ./wire { Serial }
import ./witness

// A quantity, and the first two sendings that had all of it.
data Tally { span: Span, sendings: List<Int> = [] }

pub type Verified {
  pub readonly serial: Serial,
  pub readonly text: List<Char>,
  pub readonly check: Check,
  tallies: List<Tally>,

  // The copies as they were when it matched, the text's reading, and the copies counted so far.
  pub readonly source: ProofOnly<Grid>,
  reading: ProofOnly<Reading>,
  counted: ProofOnly<List<Reception>> = proof_only([]),
}
  claim @check == Check.of(@serial, @text) and @text.size <= @source.width
  claim readings.is_reading_of(@reading, @source)
  claim search.is_text_for(readings.spell(@reading), @text, @check, @source)
  claim quantities.are_all_of(@tallies.map(tally => tally.span), @text)
  claim every tally in @tallies { tally.is_backed_by(@counted, @text) }

// It has at most two sendings, which differ, and a copy from each has the quantity whole.
spec fn Tally.is_backed_by(self, copies: [Reception], text: [Char]) -> Bool {
  @sendings.size <= 2
    and (if @sendings.size == 2 { @sendings[0] != @sendings[1] })
    and every sending in @sendings {
      any heard in copies { heard.sending == sending and has_span(heard, text, @span) }
    }
}

spec fn has_span(heard: Reception, text: [Char], span: Span) -> Bool {
  span.start <= span.end <= text.size and any start: Size {
    witness.has_whole_at(heard, start, text[span.start..span.end])
  }
}

// The text or a confirmation may rest on this copy.
pub spec fn Verified.draws_on(self, heard: Reception) -> Bool {
  @source.receptions().has(heard) or @counted.has(heard)
}

// The bulletin has just this text and number, and only its unconfirmed quantities are marked.
pub spec fn Verified.is_shown_as(self, mended: Bulletin) -> Bool {
  mended.state == :verified
    and mended.serial == @serial
    and mended.letters.map(letter => letter.value) == @text
    and mended.has_start
    and mended.has_end
    and confirmation.has_whole_quantities(mended)
    and confirmation.has_no_unchecked_digit(mended)
    and (every at, letter in mended.letters {
      letter.is_doubtful == confirmation.is_unconfirmed_at(mended.quantities, at)
    })
    and every quantity in mended.quantities {
      if quantity.is_confirmed { @two_have(Span { start: quantity.start, end: quantity.end }) }
    }
}

spec fn Verified.two_have(self, span: Span) -> Bool {
  any first in @counted {
    has_span(first, @text, span) and any second in @counted {
      second.sending != first.sending and has_span(second, @text, span)
    }
  }
}

// Returns none unless a text from the copies matches a check from them, under their serial number.
pub fn Verified.find(copies: Grid) -> Verified? {
  claim if result is some(found) {
    copies.has_serial(found.serial) and identical(found.source, copies) and every heard: Reception {
      if found.draws_on(heard) { copies.receptions().has(heard) }
    }
  }

  serial = try copies.serial()
  found = try search.find_match(copies, serial)
  tallies = quantities.find(found.text).map(span => Tally { span })
  var verified = Verified {
    serial,
    text: found.text,
    check: found.check,
    tallies,
    source: proof_only(copies),
    reading: proof_only(found.reading),
  }

  // These copies are lined up already, and doing it again would take far longer than the search.
  places = readings.places_of(found.reading)
  for row in copies.rows {
    verified.count_at(row.reception, places.map(place => row.positions[place]))
  }

  verified
}

// Counts a later copy toward each quantity that it has at the right place.
pub fn Verified.count(edit self, heard: Reception) {
  claim every other: Reception {
    if @draws_on(other) { other == heard or (old self).draws_on(other) }
  }

  if @tallies.all(tally => tally.is_confirmed()) { return }

  @count_at(heard, line_up(heard, @check.after(@text)))
}

// For each character of the text, `positions` says which of the copy's is lined up with it.
fn Verified.count_at(edit self, heard: Reception, positions: [Size?]) {
  proved require positions.size >= @text.size
  claim @counted == old @counted + [heard]

  @counted = proof_only(@counted + [heard])
  for edit tally in @tallies {
    if tally.is_confirmed() or tally.sendings.has(heard.sending) { continue }

    start = positions[tally.span.start] else continue
    words = @text[tally.span.start..tally.span.end]
    if witness.has_quantity(heard, start, words, is_before_check: tally.span.end == @text.size) {
      tally.sendings.push(heard.sending)
    }
  }
}

fn Tally.is_confirmed(self) -> Bool { @sendings.size >= 2 }

fn line_up(heard: Reception, sent: [Char]) -> List<Size?> {
  claim result.size == sent.size

  places = sent.map(c => List.filled(1, Ballot { choice: c, is_numbered: true }))
  var positions = List<Size?>.filled(sent.size, none)
  for step in align.align(heard.text, heard.edges, places, Edges {}) {
    if step.place is some(place) { positions[place] = step.at }
  }

  positions
}

pub fn Verified.bulletin(self, id: Int, copies: Int) -> Bulletin {
  claim @is_shown_as(result) and (result.id, result.copies) == (id, copies)

  found = @tallies.map(tally => Quantity {
    start: tally.span.start,
    end: tally.span.end,
    is_confirmed: tally.is_confirmed(),
  })

  letters = @text.map(value => Letter { value, is_doubtful: false })
  Bulletin {
    id,
    serial: @serial,
    copies,
    letters: confirmation.mark_unconfirmed(letters, found),
    quantities: found,
    has_start: true,
    has_end: true,
    state: :verified,
  }
}
