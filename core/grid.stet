// The copies of one bulletin, lined up in rows. Each column is a place in the bulletin.

part proofs/grid

import ./align { counts_to, rises_to }
import ./edges { Edges }
import ./headers { have_different_serials }
import ./scanner { Reception }
import ./vote { Ballot, Verdict }
import ./wire { Serial }

// For each place, `positions` says which of the copy's characters is there, if any.
pub data Row { reception: Reception, positions: List<Size?> }

pub fn Row.char_at(self, place: Int) -> Char? { @reception.text[try @positions[place]] }

pub fn Row.is_numbered(self) -> Bool { @reception.serial() is not none }

pub type Grid {
  pub readonly id: Int,
  pub readonly rows: List<Row> = [],
  pub readonly width: Size = 0,
}
  claim can_vote_together(@receptions())
  claim are_lined_up(@rows, @width) and every place in 0..@width { is_used(@rows, place) }

pub spec fn are_lined_up(rows: [Row], width: Int) -> Bool {
  every row in rows { row.fits(width) }
}

// The row has every character of its copy once, in order.
spec fn Row.fits(self, width: Int) -> Bool {
  @positions.size == width and counts_to(@positions, @reception.text.size)
}

// There are no more places than the copies have characters.
pub spec fn Grid.is_compact(self) -> Bool { @width <= @rows.sum(row => row.reception.text.size) }

pub spec fn is_used(rows: [Row], place: Int) -> Bool {
  any row in rows { row.is_present_at(place) }
}

pub spec fn Row.is_present_at(self, place: Int) -> Bool { @positions.get(place) is some(some(_)) }

pub spec fn Row.has_at(self, place: Int, c: Char) -> Bool {
  @positions.get(place) is some(some(at)) and @reception.text.get(at) == c
}

// The row has nothing here, and that's one of at most three places that it lacks between a
// character or a marker on each side. So it can't have been cut off or faded out.
pub spec fn Row.plainly_lacks(self, place: Int) -> Bool {
  not @is_present_at(place) and any before in place - 3..place {
    @is_heard_at(before) and any after in place + 1..=before + 4 { @is_heard_at(after) }
  }
}

pub spec fn Row.is_heard_at(self, place: Int) -> Bool {
  @is_present_at(place)
    or (place == -1 and @reception.edges.has_start)
    or (place == @positions.size and @reception.edges.has_end)
}

pub spec fn Grid.receptions(self) -> [Reception] { @rows.map(row => row.reception) }

pub spec fn can_vote_together(copies: [Reception]) -> Bool {
  every i, first in copies {
    every j, second in copies { i == j or are_compatible(first, second) }
  }
}

// No sending gets two votes, and different readable serial numbers are never in the same bulletin.
spec fn are_compatible(a: Reception, b: Reception) -> Bool {
  a.sending != b.sending and not have_different_serials(a.header, b.header)
}

pub spec fn Grid.accepts(self, heard: Reception) -> Bool {
  every other in @receptions() { are_compatible(other, heard) }
}

pub fn Grid.new(id: Int) -> Grid { Grid { id } }

pub spec fn Grid.has_serial(self, serial: Serial) -> Bool {
  any heard in @receptions() { heard.serial() == serial }
}

pub fn Grid.serial(self) -> Serial? {
  numbered = try @rows.first_where(row => row.is_numbered())
  numbered.reception.serial()
}

pub fn Grid.edges(self) -> Edges {
  Edges {
    has_start: @rows.any(row => row.reception.edges.has_start),
    has_end: @rows.any(row => row.reception.edges.has_end),
  }
}

pub fn Grid.add(edit self, take reception: Reception) {
  proved require @accepts(reception)
  claim @receptions() == (old self).receptions() + [old reception]

  @insert(@rows.size, reception)

  // The earlier copies were lined up with less to go on, so each in turn gets another try.
  spec all = @receptions()
  for index in realignment_order(@rows) {
    invariant @receptions() == all

    @insert(index, @remove(index))
  }
}

// Returns the indexes of the whole copies, oldest first, and then of the others, longest first. One
// that was cut off waits for those that reach further, or their words could be put in the middle of
// its own, where it would vote against them.
fn realignment_order(rows: [Row]) -> List<Size> {
  claim every index in result { index < rows.size }

  var whole = List<Size>(), cut_off = List<Fragment>()
  for index, row in rows {
    if row.reception.edges.is_cut_off() {
      cut_off.push(Fragment { index, size: row.reception.text.size })
    } else {
      whole.push(index)
    }
  }

  cut_off.sort_by(fragment => -fragment.size)
  whole + cut_off.map(fragment => fragment.index)
}

// The row of a copy that was cut off, and the size of its text.
data Fragment { index: Size, size: Size }

fn Grid.insert(edit self, index: Size, take reception: Reception) {
  proved require @accepts(reception) and index <= @rows.size
  spec before = (old self).receptions()
  claim @receptions() == before[..index] + [old reception] + before[index..]

  steps = align.align(reception.text, reception.edges, @ballots(), @edges())
  rearrange(edit @rows, steps.map(step => step.place), proof_only(@width))
  @rows.insert(index, Row { reception, positions: steps.map(step => step.at) })
  @width = steps.size
}

// Removes a copy, along with the places that only it had.
pub fn Grid.remove(edit self, index: Size) -> Reception {
  require index < @rows.size
  spec before = (old self).receptions()
  claim result == before[index] and @receptions() == before[..index] + before[index + 1..]
  claim @accepts(result)

  removed = @rows.remove(index)
  kept = used_places(@rows, @width)
  rearrange(edit @rows, kept, proof_only(@width))
  @width = kept.size
  removed.reception
}

fn used_places(rows: [Row], width: Size) -> List<Size?> {
  proved require are_lined_up(rows, width)
  claim rises_to(result, width) and keeps_used_places(result, rows, width)
  claim every slot in result { slot is some(place) and is_used(rows, place) }

  var used = List<Size?>()
  for place in 0..width {
    invariant rises_to(used, place) and keeps_used_places(used, rows, place)

    if rows.any(row => row.positions[place] is not none) { used.push(place) }
  }

  used
}

spec fn keeps_used_places(places: [Size?], rows: [Row], width: Int) -> Bool {
  every place in 0..width {
    if is_used(rows, place) {
      any slot in places { slot is some(kept) and kept == place }
    }
  }
}

// Each of `places` is an existing place, or none for a new and empty one.
fn rearrange(edit rows: List<Row>, places: [Size?], width: ProofOnly<Size>) {
  proved require are_lined_up(rows, width)
  proved require rises_to(places, width) and keeps_used_places(places, rows, width)
  claim rows.map(row => row.reception) == (old rows).map(row => row.reception)
  claim are_lined_up(rows, places.size)
  claim every at, slot in places {
    if slot is some(place) and is_used(old rows, place) { is_used(rows, at) }
  }

  for edit row in rows {
    row.positions = places.map(place => row.positions[try place])
  }
}

// Each row that has a character at the place casts one vote for it. The only other votes are for
// nothing, by rows that have nothing there, including all that plainly lack it.
pub spec fn is_poll_of(ballots: [Ballot], rows: [Row], place: Int) -> Bool {
  blank = ballots.count(ballot => ballot.choice == none)
  ballots.size - blank == rows.count(row => row.is_present_at(place))
    and rows.count(row => row.plainly_lacks(place)) <= blank
    and ballots.size <= rows.size
    and every c: Char {
      ballots.count(ballot => ballot.choice == c) == rows.count(row => row.has_at(place, c))
    }
}

// Returns the ballots for each place. A copy has no say where it was cut off or faded out, or two
// fades that overlap would outvote the one copy that heard the words, and leave no mark.
pub fn Grid.ballots(self) -> List<List<Ballot>> {
  claim result.size == @width
  claim every place, ballots in result { is_poll_of(ballots, @rows, place) }

  // It takes the verdicts of a first count to recognize a fade.
  verdicts = @poll(none).map(ballots => vote.decide(ballots))
  @poll(verdicts)
}

// Returns the outcome of the vote at each place.
pub fn Grid.verdicts(self) -> List<Verdict> { @ballots().map(ballots => vote.decide(ballots)) }

fn Grid.poll(self, verdicts: [Verdict]?) -> List<List<Ballot>> {
  proved require if verdicts is some(first_count) { first_count.size == @width }
  claim result.size == @width
  claim every place, ballots in result { is_poll_of(ballots, @rows, place) }

  var polls = List.filled(@width, List<Ballot>())
  for done, row in @rows {
    invariant polls.size == @width
    invariant every place, ballots in polls { is_poll_of(ballots, @rows[..done], place) }

    row.cast_votes(edit polls, verdicts)
  }

  polls
}

fn Row.cast_votes(self, edit polls: List<List<Ballot>>, verdicts: [Verdict]?) {
  proved require @fits(polls.size)
  proved require if verdicts is some(first_count) { first_count.size == polls.size }
  claim never panics
  spec before = old polls
  claim polls.size == before.size
  claim every place in 0..polls.size { @has_voted(place, before[place], polls[place]) }

  blank = Ballot {
    choice: none,
    is_numbered: @is_numbered(),
    is_cut_off: @reception.edges.is_cut_off(),
  }

  var start = 0
  while start < polls.size {
    invariant 0 <= start <= polls.size == before.size
    invariant start == 0
      or start == polls.size
      or @is_present_at(start - 1)
      or @is_present_at(start)
    invariant every place in 0..start { @has_voted(place, before[place], polls[place]) }
    invariant every place in start..polls.size { polls[place] == before[place] }

    if @char_at(start) is some(c) {
      polls[start].push(Ballot { ..blank, choice: c })
      start += 1
      continue
    }

    gap = @gap_from(start)
    if not @abstains_at(gap, verdicts) {
      for place in gap.start..gap.end { polls[place].push(blank) }
    }

    start = gap.end
  }
}

spec fn Row.has_voted(self, place: Int, before: [Ballot], after: [Ballot]) -> Bool {
  if after == before {
    return not @is_present_at(place) and not @plainly_lacks(place)
  }

  after.last() is some(ballot) and after == before + [ballot] and match ballot.choice {
    some(c) => @has_at(place, c)
    none => not @is_present_at(place)
  }
}

// A whole run of places at which a row has nothing.
data Gap { start: Int, end: Int }

fn Row.gap_from(self, start: Size) -> Gap {
  proved require start <= @positions.size

  size = @positions[start..].find_where(position => position is not none)
  Gap { start, end: start + (size else @positions.size - start) }
}

fn Row.abstains_at(self, gap: Gap, verdicts: [Verdict]?) -> Bool {
  proved require 0 <= gap.start <= gap.end <= @positions.size
  proved require if verdicts is some(first_count) { first_count.size == @positions.size }
  claim never panics

  @is_cut_off_at(gap) or (verdicts is some(first_count) and @is_faded_at(gap, first_count))
}

fn Row.is_cut_off_at(self, gap: Gap) -> Bool {
  (gap.start == 0 and not @reception.edges.has_start)
    or (gap.end == @positions.size and not @reception.edges.has_end)
}

// A gap of this many places is more likely one fade than so many separate losses.
const min_fade = 4

// A long gap may just be opposite another copy's static, and then it has to keep its vote. It's a
// fade if it misses something that others agree on, or if its own row has static beside it.
fn Row.is_faded_at(self, gap: Gap, verdicts: [Verdict]) -> Bool {
  proved require 0 <= gap.start <= gap.end <= verdicts.size == @positions.size

  if gap.end - gap.start < min_fade { return false }

  verdicts[gap.start..gap.end].any(verdict => verdict is :agreed(_))
    or @has_static_at(gap.start - 2, verdicts)
    or @has_static_at(gap.end, verdicts)
}

// Whether the row has two characters here that are both voted out. One is just an ordinary error.
fn Row.has_static_at(self, start: Int, verdicts: [Verdict]) -> Bool {
  proved require start <= verdicts.size == @positions.size

  [start, start + 1].all(
    place => verdicts.get(place)?.is_voted_out() == true and @positions[place] is not none
  )
}
