// Lines a new copy up with the places of a bulletin, taking all of the earlier copies into account.
//
// This is Needleman-Wunsch alignment with one more move, a jump, which passes over any number of
// characters and places for a fixed penalty. Fades and bursts of static are jumped, so their
// characters aren't paired with whatever they happen to match. scoring.stet has the prices.

import ./edges { Edges }
import ./scoring { Prices, jump_penalty, point }
import ./vote { Ballot }

// A place, a position in the copy's text, or both if they're paired.
pub data Step { place: Size?, at: Size? }

// The numbers rise, and are all below `size`.
pub spec fn rises_to(slots: [Size?], size: Int) -> Bool {
  every i, slot in slots {
    if slot is some(n) {
      n < size and every j in 0..i {
        if slots[j] is some(earlier) { earlier < n }
      }
    }
  }
}

// The slots hold each number below `size` once, in order, perhaps with empty ones in between.
pub spec fn counts_to(slots: [Size?], size: Int) -> Bool {
  rises_to(slots, size) and every n in 0..size {
    any slot in slots { slot is some(held) and held == n }
  }
}

// Returns the best alignment, which has each place and each position once, in order.
pub fn align(text: [Char], heard: Edges, places: [List<Ballot>], known: Edges) -> List<Step> {
  claim never panics
  claim terminates
  claim counts_to(result.map(step => step.place), places.size)
  claim counts_to(result.map(step => step.at), text.size)
  claim every step in result { step.place is not none or step.at is not none }
  claim every step in result {
    if step.place is some(place) { place < places.size }
  }

  claim every step in result {
    if step.at is some(at) { at < text.size }
  }

  (choices, ends_in_jump) = choose_moves(text, places, Prices { heard, known })
  var steps = List<Step>(), place = places.size, at = text.size, is_jumping = ends_in_jump
  var move = Move.switch
  while place > 0 or at > 0 {
    invariant counts_down(steps.map(step => step.place), places.size, place)
    invariant counts_down(steps.map(step => step.at), text.size, at)
    decreases (place + at, Int(choices[place][at].move(is_jumping, move) is :switch))

    move = choices[place][at].move(is_jumping, move)
    match move {
      :switch => is_jumping = not is_jumping
      :pair => {
        (place, at) = (place - 1, at - 1)
        steps.push(Step { place, at })
      }
      :pass_place => {
        place -= 1
        steps.push(Step { place, at: none })
      }
      :pass_char => {
        at -= 1
        steps.push(Step { place: none, at })
      }
    }
  }

  steps.reverse()
  steps
}

spec fn counts_down(slots: [Size?], from: Int, to: Int) -> Bool {
  0 <= to <= from
    and (every n in to..from {
      any slot in slots { slot is some(held) and held == n }
    })
    and every i, slot in slots {
      if slot is some(n) {
        to <= n < from and every j in 0..i {
          if slots[j] is some(earlier) { earlier > n }
        }
      }
    }
}

// A switch begins or ends a jump.
type Move = pair | pass_place | pass_char | switch

// The last move of the best way to align two prefixes, both outside a jump and in the middle of
// one. If `walking` is a pair and a pass is just as good, `tied` is that pass.
data Choice { walking: Move, tied: Move, jumping: Move }

// On a tie, a gap is kept in one piece. Otherwise "DO GO" would have its first O paired with the
// one in the NOT of "DO NOT GO", and the T would be voted out as a single spurious character.
fn Choice.move(self, is_jumping: Bool, following: Move) -> Move {
  if is_jumping { return @jumping }
  if following is :pass_place | :pass_char and @tied == following { @tied } else { @walking }
}

// Following the row's choices never leaves the table, and never switches back and forth.
spec fn leads_back(row: [Choice], place: Int) -> Bool {
  every at, choice in row {
    (place == 0 and at == 0)
      or (is_possible(choice.walking, place, at)
        and is_possible(choice.tied, place, at)
        and is_possible(choice.jumping, place, at)
        and (choice.walking is not :switch or choice.jumping is not :switch))
  }
}

spec fn is_possible(move: Move, place: Int, at: Int) -> Bool {
  match move {
    :pair => place > 0 and at > 0
    :pass_place => place > 0
    :pass_char => at > 0
    :switch => true
  }
}

// One jump can pass over everything, and no place earns more than a point.
spec fn is_in_reach(score: Int, places: Int) -> Bool { -jump_penalty <= score <= point * places }

data Best { score: Int = Int.min_value(), move: Move = :switch }

fn Best.offer(edit self, score: Int, move: Move) {
  if score > @score { (@score, @move) = (score, move) }
}

// Returns a table with a row for each prefix of the places, and a column for each one of the text.
// It also says whether the best alignment ends in a jump.
fn choose_moves(
  text: [Char],
  places: [List<Ballot>],
  prices: Prices,
) -> (List<List<Choice>>, Bool) {
  claim result.0.size == places.size + 1
  claim every place, row in result.0 { row.size == text.size + 1 and leads_back(row, place) }

  jumps_places_first = prices.jumps_places_first()
  var choices = List<List<Choice>>()

  // These hold the current row's scores before `at`, and the previous row's from there on.
  var walking = List.filled(text.size + 1, 0), jumping = List.filled(text.size + 1, 0)
  for place in 0..places.size + 1 {
    invariant choices.size == place and walking.size == jumping.size == text.size + 1
    invariant every done, row in choices { row.size == text.size + 1 and leads_back(row, done) }
    invariant every at in 0..=text.size {
      is_in_reach(walking[at], max(place - 1, 0)) and is_in_reach(jumping[at], max(place - 1, 0))
    }

    ballots: [Ballot] = if place > 0 { places[place - 1] } else { [] }
    missing = prices.missing_penalty(ballots)
    var row =
      List.filled(text.size + 1, Choice { walking: :switch, tied: :switch, jumping: :switch })
    var diagonal = 0
    for at in 0..text.size + 1 {
      invariant row.size == walking.size == jumping.size == text.size + 1
      invariant leads_back(row[..at], place) and is_in_reach(diagonal, max(place - 1, 0))
      invariant every column in 0..=text.size {
        reach = if column < at { place } else { max(place - 1, 0) }
        is_in_reach(walking[column], reach) and is_in_reach(jumping[column], reach)
      }

      spurious = if at > 0 { scoring.spurious_penalty(text[at - 1]) } else { 0 }
      var walk = Best {}, jump = Best {}
      if place == 0 and at == 0 {
        walk.score = 0
        jump.score = -prices.start_jump_penalty()
      }

      if place > 0 and at > 0 {
        walk.offer(diagonal + prices.pair_score(text[at - 1], ballots), :pair)
      }

      // The first offer wins a tie, and so is the jump's last move.
      if at > 0 and jumps_places_first { jump.offer(jumping[at - 1], :pass_char) }
      if place > 0 {
        walk.offer(walking[at] - missing, :pass_place)
        jump.offer(jumping[at], :pass_place)
      }

      if at > 0 {
        walk.offer(walking[at - 1] - spurious, :pass_char)
        jump.offer(jumping[at - 1], :pass_char)
      }

      jump.offer(walk.score - jump_penalty, :switch)
      walk.offer(jump.score, :switch)

      var tied = walk.move
      if walk.move is :pair {
        if walking[at] - missing == walk.score { tied = :pass_place }
        if walking[at - 1] - spurious == walk.score { tied = :pass_char }
      }

      diagonal = walking[at]
      (walking[at], jumping[at]) = (walk.score, jump.score)
      row[at] = Choice { walking: walk.move, tied, jumping: jump.move }
    }

    choices.push(row)
  }

  refund = jump_penalty - prices.end_jump_penalty()
  (choices, jumping[text.size] + refund > walking[text.size])
}
