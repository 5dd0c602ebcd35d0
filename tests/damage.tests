// Damages the sendings of a known text at every point, and compares what's mended with that text.

import ../core/bulletin { Bulletin }
import ../core/helpers { text_of }
import ../core/sender { frame }
import ../mender { Limits, Receiver }

const start_marker = "ZCZCZCZC"
const ending = "\nQXQXQXQX\n"

// Returns each version that comes out. Each transmission is followed by a flush.
fn mend_all(transmissions: [Text], limits: Limits = Limits {}) -> List<Bulletin> {
  var receiver = Receiver.new(limits), versions = List<Bulletin>()
  for heard in transmissions {
    for c in heard.chars {
      if receiver.push(u32(Int(c))) is some(mended) { versions.push(mended) }
    }

    if receiver.flush() is some(mended) { versions.push(mended) }
  }

  versions
}

fn words_of(mended: Bulletin) -> Text { text_of(mended.letters.map(letter => letter.value)) }

const appeal = "SEND 250 KG RICE AND 40 KG DHAL TO THE TEMPLE AT GALLE"

test "whatever part of a sending is heard, what's shown is a stretch of its text" {
  sent = frame(7, appeal)
  at = each(0..appeal.size)
  heard =
    each("{appeal[at..]}{ending}", "{start_marker}{appeal[at..]}{ending}", sent[..sent.size - at])

  versions = mend_all([frame(6, "GO") + heard + heard])
  expect versions.size >= 2
  for mended in versions[1..] { expect appeal.contains(words_of(mended)) }
}

test "wherever the size limit falls, what's shown is a stretch of the text" {
  versions = mend_all([frame(7, appeal).repeat(2)], Limits { copy_size: each(64..100) })
  expect versions.size >= 2
  for mended in versions { expect appeal.contains(words_of(mended)) }
}
