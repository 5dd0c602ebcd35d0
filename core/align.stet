// Lines a new copy up with the places of a bulletin, taking all of the earlier copies into account.
//
// This is Needleman-Wunsch alignment with one more move, a jump, which passes over any number of
// characters and places for a fixed penalty. Fades and bursts of static are jumped, so their
// characters aren't paired with whatever they happen to match. scoring.stet has the prices.

import ./edges { Edges }
import ./scoring { Prices, jump_penalty, point }
import ./vote { Ballot }

// A place, a position in the copy's text, or both if they're paired.
pub data Step { place: Size?, at: Size? }

// The numbers rise, and are all below `size`.
pub spec fn rises_to(slots: [Size?], size: Int) -> Bool {
  every i, slot in slots {
    if slot is some(n) {
      n < size and every j in 0..i {
        if slots[j] is some(earlier) { earlier < n }
      }
    }
  }
}

// The slots hold each number below `size` once, in order, perhaps with empty ones in between.
pub spec fn counts_to(slots: [Size?], size: Int) -> Bool {
  rises_to(slots, size) and every n in 0..size {
    any slot in slots { slot is some(held) and held == n }
  }
}

// Returns the best alignment, which has each place and each position once, in order.
pub fn align(text: [Char], heard: Edges, places: [List<Ballot>], known: Edges) -> List<Step> {
  claim never panics
  claim terminates
  claim counts_to(result.map(step => step.place), places.size)
  claim counts_to(result.map(step => step.at), text.size)
  claim every step in result { step.place is not none or step.at is not none }
  claim every step in result {
    if step.place is some(place) { place < places.size }
  }

  claim every step in result {
    if step.at is some(at) { at < text.size }
  }

  (choices, ends_in_jump) = choose_moves(text, places, Prices { heard, known })
  var steps = List<Step>(), place = places.size, at = text.size, is_jumping = ends_in_jump
  var move = Move.switch
  while place > 0 or at > 0 {
    invariant counts_down(steps.map(step => step.place), places.size, place)
    invariant counts_down(steps.map(step => step.at), text.size, at)
    decreases (place + at, Int(choices[place][at].move(is_jumping, move) is :switch))

    move = choices[place][at].move(is_jumping, move)
    match move {
      :switch => is_jumping = not is_jumping
      :pair => {
        (place, at) = (place - 1, at - 1)
        steps.push(Step { place, at })
      }
      :pass_place => {
        place -= 1
        steps.push(Step { place, at: none })
      }
      :pass_char => {
        at -= 1
        steps.push(Step { place: none, at })
      }
    }
  }

  steps.reverse()
  steps
}

spec fn counts_down(slots: [Size?], from: Int, to: Int) -> Bool {
  0 <= to <= from
    and (every n in to..from {
      any slot in slots { slot is some(held) and held == n }
    })
    and every i, slot in slots {
      if slot is some(n) {
        to <= n < from and every j in 0..i {
          if slots[j] is some(earlier) { earlier > n }
        }
      }
    }
}

// A switch begins or ends a jump.
type Move = pair | pass_place | pass_char | switch

// The last move of the best way to align two prefixes, both outside a jump and in the middle of
// one. If `walking` is a pair and a pass is just as good, `tied` is that pass.
data Choice { walking: Move, tied: Move, jumping: Move }

// The table's first cell keeps this, since no move leads there.
const no_choice = Choice { walking: :switch, tied: :switch, jumping: :switch }

// On a tie, a gap is kept in one piece. Otherwise "DO GO" would have its first O paired with the
// one in the NOT of "DO NOT GO", and the T would be voted out as a single spurious character.
fn Choice.move(self, is_jumping: Bool, following: Move) -> Move {
  if is_jumping { return @jumping }
  if following is :pass_place | :pass_char and @tied == following { @tied } else { @walking }
}

// Following the row's choices never leaves the table, and never switches back and forth.
spec fn leads_back(row: [Choice], place: Int) -> Bool {
  every at, choice in row {
    (place == 0 and at == 0)
      or (is_possible(choice.walking, place, at)
        and is_possible(choice.tied, place, at)
        and is_possible(choice.jumping, place, at)
        and (choice.walking is not :switch or choice.jumping is not :switch))
  }
}

spec fn is_possible(move: Move, place: Int, at: Int) -> Bool {
  match move {
    :pair => place > 0 and at > 0
    :pass_place => place > 0
    :pass_char => at > 0
    :switch => true
  }
}

// Returns a table with a row for each prefix of the places, and a column for each one of the text.
// It also says whether the best alignment ends in a jump.
fn choose_moves(
  text: [Char],
  places: [List<Ballot>],
  prices: Prices,
) -> (List<List<Choice>>, Bool) {
  claim result.0.size == places.size + 1
  claim every place, row in result.0 { row.size == text.size + 1 and leads_back(row, place) }

  var scores = List<Scores>(), choices = List<List<Choice>>()
  choices.push(first_row(edit scores, text, prices))
  for done, ballots in places {
    invariant choices.size == done + 1 and scores.size == text.size + 1
    invariant every place, row in choices { row.size == text.size + 1 and leads_back(row, place) }
    invariant every cell in scores { cell.are_in_reach(done) }

    choices.push(next_row(edit scores, text, ballots, prices, proof_only(done)))
  }

  last = scores[text.size]
  refund = jump_penalty - prices.end_jump_penalty()
  (choices, last.jumping + refund > last.walking)
}

// The scores of the best ways to align two prefixes, outside a jump and in the middle of one.
data Scores { walking: Int, jumping: Int }

spec fn Scores.are_in_reach(self, places: Int) -> Bool {
  is_in_reach(@walking, places) and is_in_reach(@jumping, places)
}

// One jump can pass over everything, and no place earns more than a point.
spec fn is_in_reach(score: Int, places: Int) -> Bool { -jump_penalty <= score <= point * places }

// A jump has been paid for already, so only a walk pays to pass a place or a character.
fn Scores.after_pass(self, penalty: Int) -> Scores {
  Scores { ..self, walking: @walking - penalty }
}

// Returns the choices for the row that has no places, and fills in its scores.
fn first_row(edit scores: List<Scores>, text: [Char], prices: Prices) -> List<Choice> {
  proved require scores.is_empty()
  claim result.size == scores.size == text.size + 1 and leads_back(result, 0)
  claim every cell in scores { cell.are_in_reach(0) }

  var row = List.filled(text.size + 1, no_choice)
  scores.push(Scores { walking: 0, jumping: -prices.start_jump_penalty() })
  for at, c in text {
    invariant row.size == text.size + 1 and scores.size == at + 1 and leads_back(row[..at + 1], 0)
    invariant every cell in scores { cell.are_in_reach(0) }

    (best, choice) = scores[at].after_pass(scoring.spurious_penalty(c)).reached_only_by(:pass_char)
    scores.push(best)
    row[at + 1] = choice
  }

  row
}

// Returns the choices for the row with one more place, which has these ballots. It turns the
// previous row's scores into this row's, from left to right.
fn next_row(
  edit scores: List<Scores>,
  text: [Char],
  ballots: [Ballot],
  prices: Prices,
  done: ProofOnly<Size>,
) -> List<Choice> {
  proved require scores.size == text.size + 1 and every cell in scores { cell.are_in_reach(done) }
  claim result.size == scores.size == text.size + 1 and leads_back(result, done + 1)
  claim every cell in scores { cell.are_in_reach(done + 1) }

  missing = prices.missing_penalty(ballots)
  var row = List.filled(text.size + 1, no_choice), diagonal = scores[0].walking
  (scores[0], row[0]) = scores[0].after_pass(missing).reached_only_by(:pass_place)
  for at, c in text {
    invariant row.size == scores.size == text.size + 1
    invariant leads_back(row[..at + 1], done + 1) and is_in_reach(diagonal, done)
    invariant every column, cell in scores {
      cell.are_in_reach(if column <= at { done + 1 } else { done })
    }

    offers = Offers {
      pair: diagonal + prices.pair_score(c, ballots),
      pass_place: scores[at + 1].after_pass(missing),
      pass_char: scores[at].after_pass(scoring.spurious_penalty(c)),
    }

    diagonal = scores[at + 1].walking
    (scores[at + 1], row[at + 1]) = offers.choose(prices.jumps_places_first())
  }

  row
}

// A cell in the first row or column has just one way in.
fn Scores.reached_only_by(self, move: Move) -> (Scores, Choice) {
  settle(Best { score: @walking, move }, Best { score: @jumping, move })
}

// What each way into any other cell would score.
data Offers { pair: Int, pass_place: Scores, pass_char: Scores }

// Picks the best moves, and breaks the ties between them.
fn Offers.choose(self, jumps_places_first: Bool) -> (Scores, Choice) {
  walk = Best { score: @pair, move: :pair }
    .or_better(Best { score: @pass_place.walking, move: :pass_place })
    .or_better(Best { score: @pass_char.walking, move: :pass_char })

  // These are a jump's last move, which is a character if its places come first.
  by_place = Best { score: @pass_place.jumping, move: :pass_place }
  by_char = Best { score: @pass_char.jumping, move: :pass_char }
  jump = if jumps_places_first { by_char.or_better(by_place) } else { by_place.or_better(by_char) }

  (scores, choice) = settle(walk, jump)
  (scores, Choice { ..choice, tied: @tied_with(choice.walking) })
}

// If a pair won and a pass is just as good, returns that pass. Otherwise it returns the winner.
fn Offers.tied_with(self, winner: Move) -> Move {
  if winner is not :pair { return winner }
  if @pass_char.walking == @pair { return :pass_char }
  if @pass_place.walking == @pair { :pass_place } else { :pair }
}

// Completes a cell, where the walk may also begin a jump, or the jump may end.
fn settle(walk: Best, jump: Best) -> (Scores, Choice) {
  jumping = jump.or_better(Best { score: walk.score - jump_penalty, move: :switch })
  walking = walk.or_better(Best { score: jumping.score, move: :switch })
  (
    Scores { walking: walking.score, jumping: jumping.score },
    Choice { walking: walking.move, tied: walking.move, jumping: jumping.move },
  )
}

data Best { score: Int, move: Move }

// On a tie, it keeps the first.
fn Best.or_better(self, other: Best) -> Best {
  if other.score > @score { other } else { self }
}
