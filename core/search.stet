// Searches a bulletin's copies for a text that matches a check, in two stages. `find_reading` tries
// the readings of the lined-up copies, likeliest first, each against its own last line. If none
// matches, `pair_text_with_check` tries each copy's text against the checks of all the copies.

import ./check { Check }
import ./check_lines
import ./grid { Grid, Row }
import ./ranking { Change, ChangeSet, are_below }
import ./readings { Reading, is_choice_at }
import ./vote { Ballot }
import ./wire { Serial }

// Each wrong reading has one chance in 2^32 of matching, so this makes it about one in a million.
const max_tries = 4096

// A text, the check that it matches, and the reading that begins with that text.
pub data Match { text: List<Char>, check: Check, reading: Reading }

// The characters begin with the text. Either the rest of them is the check, or one of the copies
// ends with the check.
pub spec fn is_text_for(chars: [Char], text: [Char], sum: Check, copies: Grid) -> Bool {
  text.size <= chars.size
    and chars[..text.size] == text
    and (check.is_text_with(chars, text, sum)
      or any row in copies.rows { row.reception.check() == sum })
}

pub fn find_match(copies: Grid, serial: Serial) -> Match? {
  claim if result is some(found) {
    found.check == Check.of(serial, found.text)
      and readings.is_reading_of(found.reading, copies)
      and is_text_for(readings.spell(found.reading), found.text, found.check, copies)
  }

  if not check_lines.may_have_check(copies) { return none }

  reading = find_reading(copies, serial) else return pair_text_with_check(copies, serial)
  chars = readings.spell(reading)
  (text, sum) = check.split(chars)
  Match { text, check: try sum, reading }
}

// Returns a reading whose text matches its own check, if one is found.
fn find_reading(copies: Grid, serial: Serial) -> Reading? {
  claim if result is some(reading) {
    readings.is_reading_of(reading, copies) and check.matches(serial, readings.spell(reading))
  }

  options = options_of(copies)
  first = whole_readings(copies, options.changes)
  found = try ranking.first_match(options.changes, first, max_tries, set => {
    check.matches(serial, readings.spell(options.apply(set)))
  })

  options.apply(found)
}

// Tries each copy's own text against every copy's readable check. No reading need have the two in
// order, since a check can be lined up with words that its copy has lost.
fn pair_text_with_check(copies: Grid, serial: Serial) -> Match? {
  claim if result is some(found) {
    found.check == Check.of(serial, found.text)
      and readings.is_reading_of(found.reading, copies)
      and is_text_for(readings.spell(found.reading), found.text, found.check, copies)
  }

  for row in copies.rows {
    reading = List.filled_by(copies.width, place => row.char_at(place))
    chars = readings.spell(reading)

    // Its last line may be text, or a check that's wrong or damaged.
    for text in [chars[..], check.before_last_line(chars)] {
      sum = Check.of(serial, text)
      if copies.rows.any(other => other.reception.check() == sum) {
        return Match { text, check: sum, reading }
      }
    }
  }

  none
}

// The likeliest reading, and every change that can be made to it, cheapest first. Any other
// reading is described by the changes that lead to it.
type Options { likeliest: Reading, changes: List<Change>, copies: ProofOnly<Grid> }
  claim readings.is_reading_of(@likeliest, @copies) and are_from(@changes, @copies)

spec fn are_from(changes: [Change], copies: Grid) -> Bool {
  every change in changes {
    change.place < copies.width and is_choice_at(copies.rows, change.place, change.choice)
  }
}

fn Options.apply(self, set: [Size]) -> Reading {
  proved require are_below(set, @changes.size)
  claim readings.is_reading_of(result, @copies)

  var reading = copy @likeliest
  for index in set {
    invariant readings.is_reading_of(reading, @copies)

    reading[@changes[index].place] = @changes[index].choice
  }

  reading
}

// Every change costs a little, so that fewer changes come first when the votes are tied.
const tie_cost = 0.01

// A choice that has no vote comes after all that do. It's either a character that couldn't be
// decoded, or nothing from a copy that was cut off or faded out.
const unvoted_cost = 1_000_000.0

fn options_of(copies: Grid) -> Options {
  claim identical(result.copies, copies)

  var likeliest = List<Char?>(), changes = List<Change>()
  for place, ballots in copies.ballots() {
    invariant likeliest.size == place and are_from(changes, copies)
    invariant every done, choice in likeliest { is_choice_at(copies.rows, done, choice) }

    // On a tie, a character is kept, as it is in the vote.
    choices = choices_at(copies.rows, place, proof_only(copies.width))
    best = choices.max_by(choice => (support(ballots, choice), choice is not none))
      else panic("a grid with a place has a row")
    likeliest.push(best)
    changes += choices
      .filter(choice => choice != best)
      .map(choice => Change { place, choice, cost: cost_of(ballots, best, choice) })
  }

  changes.sort_by(change => change.cost)
  Options { likeliest, changes, copies: proof_only(copies) }
}

fn choices_at(rows: [Row], place: Size, width: ProofOnly<Size>) -> List<Char?> {
  proved require grid.are_lined_up(rows, width) and place < width
  claim result.is_empty() == rows.is_empty()
  claim every choice in result { is_choice_at(rows, place, choice) }

  var choices = List<Char?>()
  for done, row in rows {
    invariant choices.is_empty() == (done == 0)
    invariant every choice in choices { is_choice_at(rows, place, choice) }

    choices.push_unique(row.char_at(place))
  }

  choices
}

fn cost_of(ballots: [Ballot], best: Char?, choice: Char?) -> F64 {
  votes = support(ballots, choice)
  F64(support(ballots, best) - votes) + (if votes == 0 { unvoted_cost } else { tie_cost })
}

fn support(ballots: [Ballot], choice: Char?) -> Size {
  if choice == vote.unreadable { 0 } else { ballots.count(ballot => ballot.choice == choice) }
}

// These are likely however many changes they take: the vote, each copy alone, and the vote with
// each copy's readable check, which sendings without one may have outvoted. The last makes no
// change at all.
fn whole_readings(copies: Grid, changes: [Change]) -> List<ChangeSet> {
  proved require every change in changes { change.place < copies.width }
  claim every set in result { are_below(set, changes.size) }

  voted = readings.voted(copies)
  var found = List<ChangeSet>()
  found.push(changes_toward(changes, place => voted[place]))
  for _, row in reverse copies.rows {
    invariant every set in found { are_below(set, changes.size) }

    found.push_unique(changes_toward(changes, place => row.char_at(place)))
  }

  for row in copies.rows {
    invariant every set in found { are_below(set, changes.size) }

    start = check_lines.line_break_before_check(row) else continue
    found.push_unique(changes_toward(changes, place => if place < start {
      voted[place]
    } else {
      row.char_at(place)
    }))
  }

  found.push_unique([])
  found
}

fn changes_toward(changes: [Change], choice_at: fn(Size) -> Char?) -> ChangeSet {
  claim are_below(result, changes.size)

  var set = List<Size>()
  for index, change in changes {
    if choice_at(change.place) == change.choice { set.push(index) }
  }

  set
}
