// Damages the sendings of a known text at every point, and compares what's mended with that text.

import ../core/bulletin { Bulletin }
import ../core/sender { frame, frame_with_check }
import ../mender { Limits }
import ./radio { hear_flushing_each, rice, words_of }

const start_marker = "ZCZCZCZC"
const ending = "\nQXQXQXQX\n"

const appeal = "SEND 250 KG RICE AND 40 KG DHAL TO THE TEMPLE AT GALLE"

test "whatever part of a sending is heard, what's shown is a stretch of its text" {
  sent = frame(7, appeal)
  at = each(0..appeal.size)
  heard =
    each("{appeal[at..]}{ending}", "{start_marker}{appeal[at..]}{ending}", sent[..sent.size - at])

  versions = hear_flushing_each([frame(6, "GO") + heard + heard])
  expect versions.size >= 2
  for mended in versions[1..] { expect appeal.contains(words_of(mended)) }
}

test "wherever the size limit falls, what's shown is a stretch of the text" {
  versions = hear_flushing_each([frame(7, appeal).repeat(2)], Limits { copy_size: each(64..100) })
  expect versions.size >= 2
  for mended in versions { expect appeal.contains(words_of(mended)) }
}

// Its lines begin alike and end alike, so the edge of a piece often resembles an edge of the whole.
const camps = "CAMP A NEEDS 100\nCAMP B NEEDS 100\nCAMP C NEEDS 100"

// Whether the text has all of these characters in this order, perhaps with others between them.
fn has_in_order(text: Str, wanted: Str) -> Bool {
  var found = 0
  for c in text.bytes {
    if wanted.get(found) == c { found += 1 }
  }

  found == wanted.size
}

test "copies that are cut off erase nothing from a whole one, and settle only what they heard" {
  set_time_limit(120s)

  // A fragment of under twenty characters is too short to join a bulletin.
  size = each(21..camps.size)
  is_end_lost = each(true, false)
  noises = each(("", ""), ("k", "j"), ("kjv", "vj"))
  var heard = [noises.0, noises.1].map(noise => if is_end_lost {
    "{start_marker}\n{camps.first_bytes(size)}{noise}"
  } else {
    "{noise}{camps.last_bytes(size)}{ending}"
  })

  // No copy has a serial number, since that would let the whole one outvote the others.
  heard.insert(each(0..3), "{start_marker}\n{camps}{ending}")
  mended = hear_flushing_each(heard).last() else panic("a copy gives a version")
  expect mended.copies == 3 and has_in_order(words_of(mended), camps)

  letters = mended.letters.filter(letter => letter.value is not 'a'..='z')
  missed = if is_end_lost { letters[size..] } else { letters[..camps.size - size] }
  expect missed.all(letter => letter.is_doubtful)
}

test "whichever character one of two copies has wrong, only a quantity that was sent is confirmed" {
  sent = ["1 500 KG", "USD 20 EACH", "5\nML", "0 11 213"]
  text = "SEND {sent[0]} RICE AND {sent[1]} AND {sent[2]} AND CALL {sent[3]}"
  at = each(0..text.size)
  damaged = "{text[..at]}{each("x", "7", " ", ".", "")}{text[at + 1..]}"
  heard = each([frame(7, damaged), frame(7, text)], [frame(7, text), frame(7, damaged)])
  mended = hear_flushing_each(heard)[1]
  for quantity in mended.quantities.filter(quantity => quantity.is_confirmed) {
    expect sent.has(words_of(mended)[quantity.start..quantity.end])
  }
}

// These begin like more of a header, or would fit inside one.
const short_texts: List<Text> = ["#0416 IS CANCELED", "NO\nENTRY", "1.\n2.", "GO"]

test "whatever stretch of a header is lost, all of the text after its line break is kept" {
  header = "{start_marker} #0417 #0417 #0417"
  start = each(0..header.size)
  left = header[..start] + header[each(start..=header.size)..]
  text = each(short_texts)

  // Text with neither a start nor an end is static.
  has_start = left.starts_with(start_marker) or left.count("#0417") >= 2
  end = if has_start { each(ending, "") } else { ending }
  versions = hear_flushing_each(["{left}\n{text}{end}"])
  expect versions.size == 1 and words_of(versions[0]).ends_with(text)
}

test "all of the text after three tags is kept, though the line break was lost" {
  text = each(short_texts)
  versions = hear_flushing_each(["{each(start_marker, "")} #0417 #0417 #0417{text}{ending}"])
  expect versions.map(words_of) == [text]
}

const bridge = "THE BRIDGE AT RATNAPURA IS"

// Returns a sending whose first `lost` characters are replaced by static.
fn late(sent: Text, lost: Size, noise: Str) -> Text { "{noise}{sent[lost..]}" }

// Losing any more than this costs part of the last tag.
const before_last_tag = 21

test "two bulletins are kept apart while each has a whole tag, however late it was picked up" {
  noise = each("", "k3 j", "{start_marker} a long burst of static")
  versions = hear_flushing_each([
    late(frame(7, "{bridge} OPEN"), each(0..=before_last_tag), noise),
    late(frame(8, "{bridge} SHUT"), each(0..=before_last_tag), noise.upper_ascii()),
  ])

  ends = versions.filter(mended => mended.has_end)
  expect ends.size == 2 and ends.all(mended => mended.copies == 1)
}

test "a copy that's picked up late joins its own bulletin, even if that mentions another" {
  sent = frame(8, each("{bridge} SHUT", "#0007 IS WRONG. {bridge} SHUT"))
  picked_up = late(sent, each(0..=before_last_tag + 6), "")
  versions = hear_flushing_each(each([sent, picked_up], [picked_up, sent], [picked_up, picked_up]))
  expect versions.map(mended => mended.copies) == [1, 2]
}

fn describe(mended: Bulletin) -> Text {
  serial = mended.serial.map(number => "#{number}") else "no number"
  "{mended.id}, {serial}, {mended.copies}: {mended.marked_text()}"
}

test "a cancellation with one wrong digit in its header doesn't join the order that it cancels" {
  cancellation = "CANCEL #0416 {rice}"
  damaged = frame(417, cancellation).replace("#0417\n", "#0416\n")
  expect hear_flushing_each([frame(416, rice) + damaged]).map(describe)
    == ["1, #416, 1: [{rice}]", "2, #417, 1: [{cancellation}]"]

  checked = frame_with_check(417, cancellation).replace("#0417\n", "#0416\n")
  expect hear_flushing_each([frame_with_check(416, rice) + checked])
      .map(mended => (mended.serial, mended.state))
    == [(some(416), :verified), (some(417), :verified)]
}

test "a text may begin with the number that one of its header's tags was changed to" {
  tags = each("#0416 #0417 #0417", "#0417 #0416 #0417", "#0417 #0417 #0416")
  expect hear_flushing_each(["{start_marker} {tags}\n#0416 IS CANCELLED.{ending}"]).map(describe)
    == ["1, #417, 1: [#0416 IS CANCELLED.]"]
}

// Each mentions the number once or twice, at every distance that a header could reach across.
fn texts_mentioning(tag: Str) -> List<Text> {
  var texts = List<Text>()
  for size in 0..16 {
    before = "CANCEL, AND SEE".first_bytes(size)
    texts += ["{before}{tag} GO", "{before}{tag} {tag} GO"]
  }

  texts
}

test "whichever character of a header is wrong, its copy keeps its number and all of its text" {
  set_time_limit(120s)
  header = "{start_marker} #0417 #0417 #0417\n"
  at = each(0..header.size)
  wrong = each("6", "#", " ", "\n", "Z", "\u{fffd}")
  damaged = "{header[..at]}{wrong}{header[at + 1..]}"

  // A receiver could take the damaged tag's number for a mention's, or its own for a new header's.
  tags = damaged.words().filter(word => word.size == 5 and word.starts_with("#"))
  for text in Set.of(tags).keys().flat_map(texts_mentioning) {
    _ = frame(417, text) catch _ { continue }
    versions = hear_flushing_each(["{damaged}{text}{ending}"])
    expect versions.map(mended => mended.serial) == [some(417)]
    expect words_of(versions[0]).ends_with(text)
    if wrong != "\n" and damaged.ends_with("\n") { expect words_of(versions[0]) == text }
  }
}

fn undecoded(size: Size) -> Text { "\u{fffd}".repeat(size) }

const evacuation = "EVACUATE 40 HOMES IN ELLA."

test "an evacuation doesn't join a bulletin whose header was lost in the same noise" {
  numbered = each(frame(416, rice), frame_with_check(416, rice))
  evacuations = "{undecoded(30)}{evacuation}{ending}".repeat(2)
  versions = hear_flushing_each(["{undecoded(30)}{rice}{ending}{numbered}{evacuations}"])
  expect versions.map(mended => (mended.id, mended.serial, mended.copies))
    == [(1, none, 1), (1, some(416), 2), (2, none, 1), (2, none, 2)]
  expect versions[3].marked_text() == "[...][{undecoded(30)}]{evacuation}"
  expect versions[3].quantities.map(quantity => quantity.is_confirmed) == [true]
}

// No two of these are alike, and some are much shorter than the noise.
table Topic | text: Str {
  food      | "SEND 250 KG RICE TO GALLE."
  homes     | "EVACUATE 40 HOMES IN ELLA."
  water     | "BOIL WATER"
  stop      | "STOP"
}

type Opening = numbered | marker_only | lost

// A run of characters that couldn't be decoded, which comes this far through the text.
data Burst { percent: Int where 0 <= it <= 100, size: Int where 1 <= it <= 60 }
data NoisyCopy { topic: Topic, opening: Opening, bursts: List<Burst> where it.size <= 3 }
type NoisyCopies = List<NoisyCopy> where it.size <= 5

fn NoisyCopy.heard(self) -> Text {
  var text = @topic.text.char_list()
  for burst in @bursts {
    at = text.size * burst.percent / 100
    text = text[..at] + undecoded(burst.size).char_list() + text[at..]
  }

  match @opening {
    :numbered => frame(7, Text.from_chars(text))
    :marker_only => "{start_marker}\n{Text.from_chars(text)}{ending}"
    :lost => "{Text.from_chars(text)}{ending}"
  }
}

test "whatever couldn't be decoded, copies share a bulletin just if their texts are the same" (
  copies: NoisyCopies,
) {
  versions = hear_flushing_each(copies.map(noisy => noisy.heard()))
  expect versions.size == copies.size
  for at, mended in versions {
    for other in 0..at {
      expect (versions[other].id == mended.id) == (copies[other].topic == copies[at].topic)
    }
  }
}

test "a short text isn't doubled by undecoded runs, so a later copy still joins it" {
  heard = [frame(7, "STO{undecoded(7)}P"), frame(7, "{undecoded(5)}STOP"), frame(7, "STOP")]
  versions = hear_flushing_each([heard.join("") + "{start_marker}\nSTOP{ending}"])
  expect versions.map(mended => mended.copies) == [1, 2, 3, 4]
}

test "a copy with nothing that could be decoded is like no other, even under the same number" {
  (noise, other) = (frame(7, undecoded(30)), frame(7, each(undecoded(30), rice)))
  expect hear_flushing_each(each([noise, other], [other, noise])).map(mended => mended.id) == [1, 2]
}

test "two copies are lined up by their text, wherever each has a run that couldn't be decoded" {
  heard = [each(0, 9, rice.size), each(0, 17, rice.size)].map(
    at => frame(7, "{rice[..at]}{undecoded(40)}{rice[at..]}")
  )
  mended = hear_flushing_each(heard)[1]
  expect mended.copies == 2 and words_of(mended).replace(undecoded(1), "") == rice
}

const first_order = "SEND 20 BOATS TO ELLA.\n"
const orders = "{first_order}SEND 100 BOATS TO AMPARA.\nSEND 50 BOATS TO GALLE."

fn is_in_doubt(mended: Bulletin, words: Str) -> Bool {
  start = words_of(mended).find_bytes(words) else return false
  mended.letters[start..start + words.size].all(letter => letter.is_doubtful)
}

test "a copy that broke off doesn't erase a line that it never reached, in any order" {
  var left: List<Text> = [
    frame(7, "{first_order}SEND 100 BOATS LLE."),
    "{start_marker} #0007 #0007 #0007\n{first_order}SEND 100\n",
    frame(7, "{first_order}SEND 100 BOATS TO GALLE."),
    frame(7, orders),
  ]
  var heard = ""
  while not left.is_empty() { heard += left.remove(each(0..left.size)) }

  mended = hear_flushing_each([heard])[3]
  expect mended.copies == 4 and words_of(mended) == orders
  expect is_in_doubt(mended, "AMPARA") and is_in_doubt(mended, "50 BOATS")
}

test "wherever a copy is cut off, it doesn't help two that faded to erase what a whole one has" {
  set_time_limit(120s)
  fades = each([(38, 68), (41, 66)], [(8, 32), (17, 41)], [(44, 70), (44, 70)])
  var copies = fades.map(((start, end)) => frame(7, orders[..start] + orders[end..]))
  copies.insert(each(0, 2), frame(7, orders))

  // A fragment of under twenty characters is too short to join a bulletin.
  size = each(21..orders.size)
  noise = each("", "kjvwq")
  is_end_lost = each(true, false)
  if is_end_lost {
    broke_off = "{start_marker} #0007 #0007 #0007\n{orders.first_bytes(size)}{noise}"
    copies.insert(each(1, 3), broke_off)
  } else {
    // With no header, it can only join once its words have been heard.
    copies.push("{noise}{orders.last_bytes(size)}{ending}")
  }

  // If it heard all of a lost stretch but one character, that one may be voted out by the others.
  missed = if is_end_lost { orders[size + 1..] } else { orders[..orders.size - size - 1] }
  mended = hear_flushing_each(copies)[3]
  expect mended.copies == 4 and has_in_order(words_of(mended), missed)
  expect words_of(mended) == orders or mended.letters.any(letter => letter.is_doubtful)
}
