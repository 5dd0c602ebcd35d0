// Searches the readings of a bulletin's copies for one that matches its check, likeliest first.
// Each is described by how it differs from the reading that has the most votes at every place.

import ./check
import ./grid { Grid, Row }
import ./ranking { Change, ChangeSet }
import ./readings { Reading }
import ./vote { Ballot }
import ./wire { Serial }

// Each wrong reading has one chance in 2^32 of matching, so this makes it about one in a million.
const max_tries = 4096

// The likeliest reading, and every change that can be made to it, cheapest first.
data Options { likeliest: Reading = [], changes: List<Change> = [] }

// Returns a reading whose text matches its own check, if one is found.
pub fn find_match(copies: Grid, serial: Serial) -> Reading? {
  // This spares the bulletins that were sent with no check.
  if not copies.rows.any(row => row.reception.text.has(check.sign)) { return none }

  options = options_of(copies)
  first = whole_readings(copies, options.changes)
  found = try ranking.first_match(options.changes, first, max_tries, set => {
    check.matches(serial, readings.spell(options.apply(set)))
  })

  options.apply(found)
}

fn Options.apply(self, changes: [Size]) -> Reading {
  var reading = copy @likeliest
  for index in changes { reading[@changes[index].place] = @changes[index].choice }
  reading
}

// Every change costs a little, so that fewer changes come first when the votes are tied.
const tie_cost = 0.01

// A choice that has no vote comes after all that do. It's either a character that couldn't be
// decoded, or nothing from a copy that was cut off or faded out.
const unvoted_cost = 1_000_000.0

fn options_of(copies: Grid) -> Options {
  var options = Options {}
  for place, ballots in copies.ballots() {
    var choices = List<Char?>()
    for row in copies.rows { choices.push_unique(row.char_at(place)) }

    // On a tie, a character is kept, as it is in the vote.
    best = choices.max_by(choice => (support(ballots, choice), choice is not none))
      else panic("a grid with a place has a row")
    options.likeliest.push(best)
    for choice in choices {
      if choice == best { continue }

      votes = support(ballots, choice)
      lead = F64(support(ballots, best) - votes)
      cost = lead + (if votes == 0 { unvoted_cost } else { tie_cost })
      options.changes.push(Change { place, choice, cost })
    }
  }

  options.changes.sort_by(change => change.cost)
  options
}

fn support(ballots: [Ballot], choice: Char?) -> Size {
  if choice == vote.unreadable { 0 } else { ballots.count(ballot => ballot.choice == choice) }
}

// These are likely however many changes they take: the vote, each copy alone, and the vote with
// each copy's readable check, which sendings without one may have outvoted. The last makes no
// change at all.
fn whole_readings(copies: Grid, changes: [Change]) -> List<ChangeSet> {
  voted = readings.voted(copies)
  var found = List<ChangeSet>()
  found.push(changes_toward(changes, place => voted[place]))
  for _, row in reverse copies.rows {
    found.push_unique(changes_toward(changes, place => row.char_at(place)))
  }

  for row in copies.rows {
    start = check_start(row) else continue
    found.push_unique(changes_toward(changes, place => if place < start {
      voted[place]
    } else {
      row.char_at(place)
    }))
  }

  found.push_unique([])
  found
}

// Returns the place of the line break before the copy's readable check.
fn check_start(row: Row) -> Size? {
  if row.reception.check() is none { return none }

  line_break = row.reception.text.size - check.line_size - 1
  row.positions.find_where(position => position is some(at) and at == line_break)
}

fn changes_toward(changes: [Change], choice_at: fn(Size) -> Char?) -> ChangeSet {
  var set = List<Size>()
  for index, change in changes {
    if choice_at(change.place) == change.choice { set.push(index) }
  }

  set
}
