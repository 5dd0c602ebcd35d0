// Lines a new copy up with the places of a bulletin, taking all of the earlier copies into account.
//
// This is Needleman-Wunsch alignment with one more move, a jump, which passes over any number of
// characters and places for a fixed penalty. Fades and bursts of static are jumped, so their
// characters aren't paired with whatever they happen to match.

import ./vote { Ballot }

// A place, a position in the copy's text, or both if they're paired.
pub data Step { place: Size?, at: Size? }

// The reward for a match, and the penalty for a wrong, missing or spurious character. It's large so
// that it can be split among a place's ballots.
const point = 1000
const jump_penalty = 5 * point

// The numbers rise, and are all below `size`.
pub spec fn rises_to(slots: [Size?], size: Int) -> Bool {
  every i, slot in slots {
    if slot is some(n) {
      n < size and every j in 0..i {
        if slots[j] is some(earlier) { earlier < n }
      }
    }
  }
}

// The slots hold each number below `size` once, in order, perhaps with empty ones in between.
pub spec fn counts_to(slots: [Size?], size: Int) -> Bool {
  rises_to(slots, size) and every n in 0..size {
    any slot in slots { slot is some(held) and held == n }
  }
}

// Returns the best alignment, which has each place and each position once, in order.
pub fn align(text: [Char], places: [List<Ballot>]) -> List<Step> {
  claim counts_to(result.map(step => step.place), places.size)
  claim counts_to(result.map(step => step.at), text.size)
  claim every step in result { step.place is not none or step.at is not none }

  choices = choose_moves(text, places)
  var steps = List<Step>(), place = places.size, at = text.size, is_jumping = false
  while place > 0 or at > 0 {
    invariant counts_down(steps.map(step => step.place), places.size, place)
    invariant counts_down(steps.map(step => step.at), text.size, at)

    choice = choices[place * (text.size + 1) + at]
    match if is_jumping { choice.jumping } else { choice.walking } {
      :switch => is_jumping = not is_jumping
      :pair => {
        (place, at) = (place - 1, at - 1)
        steps.push(Step { place, at })
      }
      :pass_place => {
        place -= 1
        steps.push(Step { place, at: none })
      }
      :pass_char => {
        at -= 1
        steps.push(Step { place: none, at })
      }
    }
  }

  steps.reverse()
  steps
}

spec fn counts_down(slots: [Size?], from: Int, to: Int) -> Bool {
  0 <= to <= from
    and (every n in to..from {
      any slot in slots { slot is some(held) and held == n }
    })
    and every i, slot in slots {
      if slot is some(n) {
        to <= n < from and every j in 0..i {
          if slots[j] is some(earlier) { earlier > n }
        }
      }
    }
}

// A switch begins or ends a jump.
type Move = pair | pass_place | pass_char | switch

// The last move of the best way to align two prefixes, both outside a jump and in the middle of
// one.
data Choice { walking: Move, jumping: Move }

data Best { score: Int = Int.min_value(), move: Move = :switch }

fn Best.offer(edit self, score: Int, move: Move) {
  if score > @score { (@score, @move) = (score, move) }
}

// Returns a table with a row for each prefix of the places, and a column for each one of the text.
fn choose_moves(text: [Char], places: [List<Ballot>]) -> List<Choice> {
  var choices = List<Choice>()
  choices.reserve((places.size + 1) * (text.size + 1))

  // These hold the current row's scores before `at`, and the previous row's from there on.
  var walking = List.filled(text.size + 1, 0), jumping = List.filled(text.size + 1, 0)
  for place in 0..=places.size {
    missing = if place > 0 { missing_penalty(places[place - 1]) } else { 0 }
    var diagonal = 0
    for at in 0..=text.size {
      var walk = Best {}, jump = Best {}
      if place == 0 and at == 0 { walk.score = 0 }
      if place > 0 and at > 0 {
        walk.offer(diagonal + pair_score(text[at - 1], places[place - 1]), :pair)
      }

      if place > 0 {
        walk.offer(walking[at] - missing, :pass_place)
        jump.offer(jumping[at], :pass_place)
      }

      if at > 0 {
        walk.offer(walking[at - 1] - point, :pass_char)
        jump.offer(jumping[at - 1], :pass_char)
      }

      jump.offer(walk.score - jump_penalty, :switch)
      walk.offer(jump.score, :switch)

      diagonal = walking[at]
      (walking[at], jumping[at]) = (walk.score, jump.score)
      choices.push(Choice { walking: walk.move, jumping: jump.move })
    }
  }

  choices
}

// A match earns more the more copies it's with, but always at least half a point. Otherwise copies
// of a phrase would each jump to places of their own, and each be voted out there by the rest.
fn pair_score(c: Char, ballots: [Ballot]) -> Int {
  same = ballots.count(ballot => ballot.choice == c)
  if same == 0 { -point } else { point * (ballots.size + same) / (2 * ballots.size) }
}

// It costs little to lack a character that most of the earlier copies lack too.
fn missing_penalty(ballots: [Ballot]) -> Int {
  heard = ballots.count(ballot => ballot.choice is not none)
  if heard == 0 { 0 } else { point * heard / ballots.size }
}
