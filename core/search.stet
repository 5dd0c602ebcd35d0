// Searches the readings of a bulletin's copies for one that matches its check, likeliest first.
// Each is described by how it differs from the reading that has the most votes at every place.

import ./check
import ./grid { Grid, Row }
import ./readings { Reading }
import ./vote { Ballot }
import ./wire { Serial }

// Each wrong reading has one chance in 2^32 of matching, so this makes it about one in a million.
const max_tries = 4096

// Another choice at one place. The higher its cost, the less likely it is.
data Change { place: Size, choice: Char?, cost: F64 }

// The indexes of some changes, rising, with at most one change for any place.
type ChangeSet = List<Size>

// The likeliest reading, and every change that can be made to it, cheapest first.
data Options { likeliest: Reading = [], changes: List<Change> = [] }

// Returns a reading whose text matches its own check, if one is found.
pub fn find_match(copies: Grid, serial: Serial) -> Reading? {
  // This spares the bulletins that were sent with no check.
  if not copies.rows.any(row => row.reception.text.has(check.sign)) { return none }

  options = options_of(copies)
  for changes in plan(copies, options.changes, max_tries) {
    reading = options.apply(changes)
    if check.matches(serial, readings.spell(reading)) { return reading }
  }

  none
}

fn Options.apply(self, changes: [Size]) -> Reading {
  var reading = copy @likeliest
  for index in changes { reading[@changes[index].place] = @changes[index].choice }
  reading
}

// Every change costs a little, so that fewer changes come first when the votes are tied.
const tie_cost = 0.01

// A choice that has no vote comes after all that do. It's either a character that couldn't be
// decoded, or nothing from a copy that was cut off or faded out.
const unvoted_cost = 1_000_000.0

fn options_of(copies: Grid) -> Options {
  var options = Options {}
  for place, ballots in copies.ballots() {
    var choices = List<Char?>()
    for row in copies.rows { choices.push_unique(row.char_at(place)) }

    // On a tie, a character is kept, as it is in the vote.
    best = choices.max_by(choice => (support(ballots, choice), choice is not none))
      else panic("a grid with a place has a row")
    options.likeliest.push(best)
    for choice in choices {
      if choice == best { continue }

      votes = support(ballots, choice)
      lead = F64(support(ballots, best) - votes)
      cost = lead + (if votes == 0 { unvoted_cost } else { tie_cost })
      options.changes.push(Change { place, choice, cost })
    }
  }

  options.changes.sort_by(change => change.cost)
  options
}

fn support(ballots: [Ballot], choice: Char?) -> Size {
  if choice == vote.unreadable { 0 } else { ballots.count(ballot => ballot.choice == choice) }
}

// Returns the readings to try, in order and each just once. If there are no more than `limit`, it
// has them all.
fn plan(copies: Grid, changes: [Change], limit: Size) -> List<ChangeSet> {
  claim result.size <= limit

  first = whole_readings(copies, changes)
  var planned = first + cheapest_sets(changes, limit).filter(set => not first.has(set))
  planned.truncate(limit)
  planned
}

// These are likely however many changes they take: the vote, each copy alone, and the vote with
// each copy's readable check, which sendings without one may have outvoted.
fn whole_readings(copies: Grid, changes: [Change]) -> List<ChangeSet> {
  voted = readings.voted(copies)
  var found = List<ChangeSet>()
  found.push(changes_toward(changes, place => voted[place]))
  for _, row in reverse copies.rows {
    found.push_unique(changes_toward(changes, place => row.char_at(place)))
  }

  for row in copies.rows {
    start = check_start(row) else continue
    found.push_unique(changes_toward(changes, place => if place < start {
      voted[place]
    } else {
      row.char_at(place)
    }))
  }

  found
}

// Returns the place of the line break before the copy's readable check.
fn check_start(row: Row) -> Size? {
  if row.reception.check() is none { return none }

  line_break = row.reception.text.size - check.line_size - 1
  row.positions.find_where(position => position is some(at) and at == line_break)
}

fn changes_toward(changes: [Change], choice_at: fn(Size) -> Char?) -> ChangeSet {
  var set = List<Size>()
  for index, change in changes {
    if choice_at(change.place) == change.choice { set.push(index) }
  }

  set
}

// A set that's waiting its turn, which is `earlier` and one more change.
data Waiting { earlier: ChangeSet, last: Size, cost: F64 }

fn is_cheaper(a: Waiting, b: Waiting) -> Bool { a.cost < b.cost }

// Returns up to `limit` sets, cheapest first, beginning with the empty one. Each leads to two that
// cost no less: its last change can give way to the next one, or be joined by it.
fn cheapest_sets(changes: [Change], limit: Size) -> List<ChangeSet> {
  var sets = List<ChangeSet>(), queue = Heap<Waiting>()
  sets.push([])
  offer(edit queue, changes, [], from: 0)
  for _ in 1..limit {
    next = queue.pop(is_cheaper) else break
    var set = copy next.earlier
    set.push(next.last)
    offer(edit queue, changes, next.earlier, from: next.last + 1)
    offer(edit queue, changes, set, from: next.last + 1)
    sets.push(set)
  }

  sets
}

// Queues `earlier` with the first change from `from` on whose place it hasn't used.
fn offer(edit queue: Heap<Waiting>, changes: [Change], earlier: [Size], from: Size) {
  for last in from..changes.size {
    if earlier.any(index => changes[index].place == changes[last].place) { continue }

    var cost = changes[last].cost
    for index in earlier { cost += changes[index].cost }
    queue.push(Waiting { earlier, last, cost }, is_cheaper)
    return
  }
}
