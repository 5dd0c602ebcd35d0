// Prices the moves that line a copy up with a bulletin's places.
//
// The three prices that come first apply the rule for U+FFFD. A character that couldn't be decoded
// earns nothing and costs nothing, so the others are lined up as if it weren't there. It's paired
// with a place wherever that's no worse. The rest of the file prices what could be decoded, and has
// the rules for copies that were cut off.

import ./edges { Edges }
import ./vote { Ballot }

// The reward for a match, and the penalty for a wrong, missing or spurious character. It's large so
// that it can be split among a place's ballots.
pub const point = 1000
pub const jump_penalty = 5 * point

// The edges of the copy that's being lined up, and those of the earlier copies taken together.
pub data Prices { heard: Edges, known: Edges }

// The cost of a character that's paired with no place.
pub fn spurious_penalty(c: Char) -> Int {
  if c == vote.unreadable { 0 } else { point }
}

// The cost of a place that's paired with no character.
pub fn Prices.missing_penalty(self, ballots: [Ballot]) -> Int {
  claim 0 <= result <= point

  if vote.has_readable(ballots) { @readable_missing_penalty(ballots) } else { 0 }
}

pub fn Prices.pair_score(self, c: Char, ballots: [Ballot]) -> Int {
  claim -point <= result <= point

  if c == vote.unreadable { -@missing_penalty(ballots) } else { @readable_pair_score(c, ballots) }
}

// It costs little to lack a character that most of the earlier copies lack too.
fn Prices.readable_missing_penalty(self, ballots: [Ballot]) -> Int {
  proved require not ballots.is_empty()

  // The static where another copy was cut off mustn't push a whole copy's words out of line.
  is_static = ballots.any(ballot => ballot.choice is none)
    and ballots.all(ballot => ballot.choice is none or ballot.is_cut_off)
  if is_static and not @heard.is_cut_off() { return 0 }

  point * ballots.count(ballot => ballot.choice is not none) / ballots.size
}

// A match earns more the more copies it's with, but always at least half a point. Otherwise copies
// of a phrase would each jump to places of their own, and each be voted out there by the rest.
fn Prices.readable_pair_score(self, c: Char, ballots: [Ballot]) -> Int {
  same = ballots.count(ballot => ballot.choice == c)
  if same == 0 { return -point }

  // A copy that was cut off has no far edge to hold it in place. If popular matches earned more, it
  // would pass over a line that only one copy has, and so vote against words that it never reached.
  if @heard.is_cut_off() { point } else { point * (ballots.size + same) / (2 * ballots.size) }
}

// A jump costs less at an edge that either side lost, so a copy that was cut off stays in one
// piece, and isn't stretched to reach that edge. Being cut off is a likelier story than having lost
// even one character just before the edge.
const cut_off_penalty = point * 9 / 10

pub fn Prices.start_jump_penalty(self) -> Int {
  if @heard.has_start and @known.has_start { jump_penalty } else { cut_off_penalty }
}

pub fn Prices.end_jump_penalty(self) -> Int {
  if @heard.has_end and @known.has_end { jump_penalty } else { cut_off_penalty }
}

// Whether a jump passes over its places before its characters. Static at a lost start or end has to
// stay beside its own text. If a jump left it on the far side of the words that were cut off,
// they'd look like a gap in the middle of that copy.
pub fn Prices.jumps_places_first(self) -> Bool {
  not @heard.has_start or (@heard.has_end and not @known.has_end)
}
