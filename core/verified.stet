// A text that has matched a check. It's kept apart from the copies, so that it lasts when they're
// outvoted or forgotten.

import ./align { Edges }
import ./bulletin { Bulletin, Quantity }
import ./check { Check }
import ./grid { Grid }
import ./marks { Letter }
import ./mend
import ./quantities { Span }
import ./readings { Reading }
import ./scanner { Reception }
import ./search
import ./vote { Ballot }
import ./wire { Serial }
import ./witness

// A quantity, and the first two sendings that had all of it.
data Tally { span: Span, sendings: List<Int> = [] }

pub type Verified {
  pub readonly serial: Serial,
  pub readonly text: List<Char>,
  pub readonly check: Check,
  tallies: List<Tally>,
}

// Returns none unless some reading of the copies matches its own check, under their serial number.
pub fn Verified.find(copies: Grid) -> Verified? {
  serial = try copies.serial()
  reading = try search.find_match(copies, serial)
  chars = readings.spell(reading)
  (text, found) = check.split(chars)
  tallies = quantities.find(text).map(span => Tally { span })
  var verified = Verified { serial, text, check: try found, tallies }

  // These copies are lined up already, and doing it again would take far longer than the search.
  places = readings.places_of(reading)
  for row in copies.rows {
    verified.count_at(row.reception, places.map(place => row.positions[place]))
  }

  verified
}

// Counts a later copy toward each quantity that it has at the right place.
pub fn Verified.count(edit self, heard: Reception) {
  if @tallies.all(tally => tally.is_confirmed()) { return }

  @count_at(heard, line_up(heard, @check.after(@text)))
}

// For each character of the text, `positions` says which of the copy's is lined up with it.
fn Verified.count_at(edit self, heard: Reception, positions: [Size?]) {
  for edit tally in @tallies {
    if tally.is_confirmed() or tally.sendings.has(heard.sending) { continue }

    start = positions[tally.span.start] else continue
    words = @text[tally.span.start..tally.span.end]
    if witness.has_quantity(heard, start, words, is_before_check: tally.span.end == @text.size) {
      tally.sendings.push(heard.sending)
    }
  }
}

fn Tally.is_confirmed(self) -> Bool { @sendings.size >= 2 }

fn line_up(heard: Reception, sent: [Char]) -> List<Size?> {
  claim result.size == sent.size

  places = sent.map(c => List.filled(1, Ballot { choice: c, is_numbered: true }))
  var positions = List<Size?>.filled(sent.size, none)
  for step in align.align(heard.text, heard.edges(), places, Edges {}) {
    if step.place is some(place) { positions[place] = step.at }
  }

  positions
}

pub fn Verified.bulletin(self, id: Int, copies: Int) -> Bulletin {
  found = @tallies.map(tally => Quantity {
    start: tally.span.start,
    end: tally.span.end,
    is_confirmed: tally.is_confirmed(),
  })

  letters = @text.map(value => Letter { value, is_doubtful: false })
  Bulletin {
    id,
    serial: @serial,
    copies,
    letters: mend.mark_unconfirmed(letters, found),
    quantities: found,
    has_start: true,
    has_end: true,
    state: :verified,
  }
}
