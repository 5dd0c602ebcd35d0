// Cuts the copies of a known text off at every point, and compares what's mended with that text.

import ../core/bulletin { Bulletin }
import ../core/sender { frame }
import ../mender { Limits }
import ./radio { ending, hear_flushing_each, start_marker, words_of }

const appeal = "SEND 250 KG RICE AND 40 KG DHAL TO THE TEMPLE AT GALLE"

test "whatever part of a sending is heard, what's shown is a stretch of its text" {
  sent = frame(7, appeal)
  at = each(0..appeal.size)
  heard =
    each("{appeal[at..]}{ending}", "{start_marker}{appeal[at..]}{ending}", sent[..sent.size - at])

  versions = hear_flushing_each([frame(6, "GO") + heard + heard])
  expect versions.size >= 2
  for mended in versions[1..] { expect appeal.contains(words_of(mended)) }
}

test "wherever the size limit falls, what's shown is a stretch of the text" {
  versions = hear_flushing_each([frame(7, appeal).repeat(2)], Limits { copy_size: each(64..100) })
  expect versions.size >= 2
  for mended in versions { expect appeal.contains(words_of(mended)) }
}

// Its lines begin alike and end alike, so the edge of a piece often resembles an edge of the whole.
const camps = "CAMP A NEEDS 100\nCAMP B NEEDS 100\nCAMP C NEEDS 100"

// Whether the text has all of these characters in this order, perhaps with others between them.
fn has_in_order(text: Str, wanted: Str) -> Bool {
  var found = 0
  for c in text.bytes {
    if wanted.get(found) == c { found += 1 }
  }

  found == wanted.size
}

test "copies that are cut off erase nothing from a whole one, and settle only what they heard" {
  set_time_limit(120s)

  // A fragment of under twenty characters is too short to join a bulletin.
  size = each(21..camps.size)
  is_end_lost = each(true, false)
  noises = each(("", ""), ("k", "j"), ("kjv", "vj"))
  var heard = [noises.0, noises.1].map(noise => if is_end_lost {
    "{start_marker}\n{camps.first_bytes(size)}{noise}"
  } else {
    "{noise}{camps.last_bytes(size)}{ending}"
  })

  // No copy has a serial number, since that would let the whole one outvote the others.
  heard.insert(each(0..3), "{start_marker}\n{camps}{ending}")
  mended = hear_flushing_each(heard).last() else panic("a copy gives a version")
  expect mended.copies == 3 and has_in_order(words_of(mended), camps)

  letters = mended.letters.filter(letter => letter.value is not 'a'..='z')
  missed = if is_end_lost { letters[size..] } else { letters[..camps.size - size] }
  expect missed.all(letter => letter.is_doubtful)
}

const first_order = "SEND 20 BOATS TO ELLA.\n"
const orders = "{first_order}SEND 100 BOATS TO AMPARA.\nSEND 50 BOATS TO GALLE."

fn is_in_doubt(mended: Bulletin, words: Str) -> Bool {
  start = words_of(mended).find_bytes(words) else return false
  mended.letters[start..start + words.size].all(letter => letter.is_doubtful)
}

test "a copy that broke off doesn't erase a line that it never reached, in any order" {
  var left: List<Text> = [
    frame(7, "{first_order}SEND 100 BOATS LLE."),
    "{start_marker} #0007 #0007 #0007\n{first_order}SEND 100\n",
    frame(7, "{first_order}SEND 100 BOATS TO GALLE."),
    frame(7, orders),
  ]
  var heard = ""
  while not left.is_empty() { heard += left.remove(each(0..left.size)) }

  mended = hear_flushing_each([heard])[3]
  expect mended.copies == 4 and words_of(mended) == orders
  expect is_in_doubt(mended, "AMPARA") and is_in_doubt(mended, "50 BOATS")
}

test "wherever a copy is cut off, it doesn't help two that faded to erase what a whole one has" {
  set_time_limit(120s)
  fades = each([(38, 68), (41, 66)], [(8, 32), (17, 41)], [(44, 70), (44, 70)])
  var copies = fades.map(((start, end)) => frame(7, orders[..start] + orders[end..]))
  copies.insert(each(0, 2), frame(7, orders))

  // A fragment of under twenty characters is too short to join a bulletin.
  size = each(21..orders.size)
  noise = each("", "kjvwq")
  is_end_lost = each(true, false)
  if is_end_lost {
    broke_off = "{start_marker} #0007 #0007 #0007\n{orders.first_bytes(size)}{noise}"
    copies.insert(each(1, 3), broke_off)
  } else {
    // With no header, it can only join once its words have been heard.
    copies.push("{noise}{orders.last_bytes(size)}{ending}")
  }

  // If it heard all of a lost stretch but one character, that one may be voted out by the others.
  missed = if is_end_lost { orders[size + 1..] } else { orders[..orders.size - size - 1] }
  mended = hear_flushing_each(copies)[3]
  expect mended.copies == 4 and has_in_order(words_of(mended), missed)
  expect words_of(mended) == orders or mended.letters.any(letter => letter.is_doubtful)
}
