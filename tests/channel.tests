// Sends known bulletins over a simulated radio, and compares what's mended with what was sent.

import random
import ../core/bulletin { Bulletin }
import ../core/sender { frame, frame_with_check }
import ./radio { hear_flushing_each, quantities_of, words_of }

// The first two differ only in a quantity and a word, which makes them easy to mix up.
const sent: List<Text> = [
  "KALU GANGA AT RATNAPURA IS 9.4 M AND RISING. THE BRIDGE IS OPEN. SEND 1000 KG RICE.",
  "KALU GANGA AT RATNAPURA IS 9.9 M AND RISING. THE BRIDGE IS SHUT. SEND 1000 KG RICE.",
  "WELL WATER IS NOT SAFE. USE 1 TABLET IN 20 L AND WAIT 30 MIN.\nFOR A BOAT CALL 117.",
]

const alphabet: List<Char> = "ABCDEFGHIJKLMNOPQRSTUVWXYZ0123456789 .,#\n".char_list()

// `errors` is the percentage of characters that are wrong, missing or spurious, and `fades` is the
// percentage of copies that lose a long stretch.
type Channel { rng: random.Rng, errors: Int, fades: Int }

fn Channel.noise(edit self, size: Size) -> List<Char> {
  List.filled_by(size, _ => alphabet[@rng.below(alphabet.size)])
}

fn Channel.carry(edit self, framed: Str) -> List<Char> {
  var heard = @noise(@rng.below(20))
  for c in framed.chars {
    if @rng.below(100) >= @errors {
      heard.push(c)
      continue
    }

    kind = @rng.below(3)
    if kind >= 1 { heard += @noise(1) }
    if kind == 2 { heard.push(c) }
  }

  if @rng.below(100) >= @fades { return heard }
  start = @rng.below(heard.size)
  end = min(start + @rng.below(40), heard.size)
  heard[..start] + @noise(@rng.below(20)) + heard[end..]
}

data Score {
  // These count the last version of each bulletin that was sent.
  exact: Int = 0,
  free_of_doubt: Int = 0,
  wrong_with_no_mark: Int = 0,
  verified: Int = 0,

  // This counts every version.
  wrongly_verified: Int = 0,

  // These count the quantities in every version.
  confirmed: Int = 0,
  wrongly_confirmed: Int = 0,
}

// Sends the bulletins in turn, `copies` times each, to a new receiver, as one transmission.
fn Score.broadcast(edit self, edit channel: Channel, copies: Int, has_check: Bool) {
  var heard = ""
  for _ in 0..copies {
    for serial, text in sent {
      framed = if has_check { frame_with_check(serial, text) } else { frame(serial, text) }
      heard += Text.from_chars(channel.carry(framed))
    }
  }

  versions = hear_flushing_each([heard])
  for mended in versions {
    @judge_quantities(mended)
    if mended.state is :verified and not is_as_sent(mended) { @wrongly_verified += 1 }
  }

  for serial in 0..sent.size {
    last = versions.filter(mended => mended.serial == serial).max_by(mended => mended.copies)
      else continue
    if last.state is :verified { @verified += 1 }
    is_exact = is_as_sent(last)
    if is_exact { @exact += 1 }
    if last.letters.any(letter => letter.is_doubtful) { continue }
    if is_exact { @free_of_doubt += 1 } else { @wrong_with_no_mark += 1 }
  }
}

fn is_as_sent(mended: Bulletin) -> Bool {
  serial = mended.serial else return false
  sent.get(serial) is some(text) and words_of(mended) == text
}

fn Score.judge_quantities(edit self, mended: Bulletin) {
  truth = if mended.serial is some(serial) and serial < sent.size {
    sent[serial]
  } else {
    sent.join(" ")
  }

  for (words, is_confirmed) in quantities_of(mended) {
    if not is_confirmed { continue }
    @confirmed += 1
    if not " {truth} ".replace("\n", " ").contains(" {words} ") { @wrongly_confirmed += 1 }
  }
}

// Sends three bulletins in each round.
fn trial(errors: Int, fades: Int, copies: Int, rounds: Int = 20, has_check: Bool = false) -> Score {
  var channel = Channel { rng: random.new(1), errors, fades }, score = Score {}
  for _ in 0..rounds { score.broadcast(edit channel, copies, has_check) }
  score
}

test "on a clear channel, two copies leave no doubt" {
  expect trial(0, 0, 2) == Score { exact: 60, free_of_doubt: 60, confirmed: 160 }
}

test "five copies mend every bulletin when 3% of characters are damaged" {
  score = trial(3, 0, 5)
  expect score.exact == 60 and score.free_of_doubt >= 54
}

test "nine copies mend nearly every bulletin despite 10% damage and fades" {
  set_time_limit(120s)

  // About 280 of these 300 come out exact, give or take five from one sample to another.
  score = trial(10, 25, 9, rounds: 100)
  expect score.exact >= 270

  // Now and then, two copies are damaged in the same way, which no receiver could tell.
  expect score.wrong_with_no_mark <= 5
  expect score.confirmed >= 2500 and score.wrongly_confirmed * 200 <= score.confirmed
}

test "on a clear channel, one copy with a check is verified" {
  expect trial(0, 0, 1, has_check: true).verified == 60
}

test "two copies verify four in five bulletins when 3% of characters are damaged" {
  set_time_limit(120s)
  score = trial(3, 0, 2, rounds: 100, has_check: true)
  expect score.verified >= 240 and score.wrongly_verified == 0
}

test "nothing is verified wrongly despite 10% damage and fades" {
  set_time_limit(120s)
  score = trial(10, 25, 5, has_check: true)
  expect score.verified >= 40 and score.wrongly_verified == 0
}
