// Decides what belongs at one place in a bulletin.

// Stands for a character that was heard but couldn't be decoded.
pub const unreadable: Char = '\u{fffd}'

// What one copy has at the place, which may be nothing, whether its serial number was readable, and
// whether its start or its end was lost.
pub data Ballot { choice: Char?, is_numbered: Bool, is_cut_off: Bool = false }

pub fn has_readable(ballots: [Ballot]) -> Bool {
  ballots.any(ballot => ballot.choice is some(c) and c != unreadable)
}

// A character is narrowly omitted if the votes for nothing lead by only one.
pub type Verdict = agreed(Char) | doubtful(Char) | narrowly_omitted(Char) | omitted

pub fn Verdict.is_voted_out(self) -> Bool { self is :narrowly_omitted(_) | :omitted }

// Returns the character that the place gives the text. One that's narrowly omitted is kept only if
// it's in a stretch that has to stay.
pub fn Verdict.kept_char(self, must_stay: Bool) -> Char? {
  match self {
    :agreed(c) | :doubtful(c) => some(c)
    :narrowly_omitted(c) if must_stay => some(c)
    :narrowly_omitted(_) | :omitted => none
  }
}

// How many more of the votes are for nothing than for a character.
pub spec fn lead_for_nothing(ballots: [Ballot]) -> Int {
  2 * ballots.count(ballot => ballot.choice == none) - ballots.size
}

pub fn decide(ballots: [Ballot]) -> Verdict {
  claim if result is :agreed(c) | :doubtful(c) | :narrowly_omitted(c) {
    ballots.count(ballot => ballot.choice == c) >= 1
  }

  // Neither a lone copy nor a tie settles anything.
  claim if result is :agreed(c) {
    lead = ballots.count(ballot => ballot.choice == c)
    lead >= 2 and ballots.count(ballot => ballot.choice == none) < lead and every rival: Char {
      rival == c or ballots.count(ballot => ballot.choice == rival) < lead
    }
  }

  // A character that was heard never vanishes unless most copies have nothing there.
  claim if result is :narrowly_omitted(_) { lead_for_nothing(ballots) == 1 }
  claim if result is :omitted and not ballots.is_empty() { lead_for_nothing(ballots) >= 1 }
  claim if result is :omitted and ballots.count(ballot => ballot.choice == none) < ballots.size {
    lead_for_nothing(ballots) >= 2
  }

  best = ballots.max_by(ballot => rank(ballots, ballot)) else return :omitted
  leader = best.choice else return :omitted
  margin = 2 * votes(ballots, none) - ballots.size
  if margin >= 1 and is_backed(ballots, none) {
    return if margin == 1 { :narrowly_omitted(leader) } else { :omitted }
  }

  lead = votes(ballots, leader)
  is_settled = lead >= 2
    and leader != unreadable
    and is_backed(ballots, leader)
    and ballots.all(rival => rival.choice == leader or votes(ballots, rival.choice) < lead)

  if is_settled { :agreed(leader) } else { :doubtful(leader) }
}

fn votes(ballots: [Ballot], choice: Char?) -> Int {
  ballots.count(ballot => ballot.choice == choice)
}

// Any readable character is a better guess than none. After that, a numbered copy's comes before
// the most popular one, so that a bulletin isn't shown with a similar one's words, even as a guess.
fn rank(ballots: [Ballot], ballot: Ballot) -> Int {
  if ballot.choice is none { return 0 }
  if ballot.choice == unreadable { return 1 }
  1 + votes(ballots, ballot.choice) + (if ballot.is_numbered { ballots.size } else { 0 })
}

// A copy with no serial number may belong to a similar bulletin that says OPEN where this one says
// SHUT. So such copies can't settle a place against all of the numbered ones.
fn is_backed(ballots: [Ballot], choice: Char?) -> Bool {
  ballots.all(ballot => not ballot.is_numbered)
    or ballots.any(ballot => ballot.is_numbered and ballot.choice == choice)
}
