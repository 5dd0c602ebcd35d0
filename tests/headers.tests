// Damages headers at every point, and checks that each copy keeps its number and its text.

import ../core/bulletin { Bulletin }
import ../core/sender { frame, frame_with_check }
import ./radio { ending, hear_flushing_each, rice, start_marker, words_of }

// These begin like more of a header, or would fit inside one.
const short_texts: List<Text> = ["#0416 IS CANCELED", "NO\nENTRY", "1.\n2.", "GO"]

test "whatever stretch of a header is lost, all of the text after its line break is kept" {
  header = "{start_marker} #0417 #0417 #0417"
  start = each(0..header.size)
  left = header[..start] + header[each(start..=header.size)..]
  text = each(short_texts)

  // Text with neither a start nor an end is static.
  has_start = left.starts_with(start_marker) or left.count("#0417") >= 2
  end = if has_start { each(ending, "") } else { ending }
  versions = hear_flushing_each(["{left}\n{text}{end}"])
  expect versions.size == 1 and words_of(versions[0]).ends_with(text)
}

test "all of the text after three tags is kept, though the line break was lost" {
  text = each(short_texts)
  versions = hear_flushing_each(["{each(start_marker, "")} #0417 #0417 #0417{text}{ending}"])
  expect versions.map(words_of) == [text]
}

const bridge = "THE BRIDGE AT RATNAPURA IS"

// Returns a sending whose first `lost` characters are replaced by static.
fn late(sent: Text, lost: Size, noise: Str) -> Text { "{noise}{sent[lost..]}" }

// Losing any more than this costs part of the last tag.
const before_last_tag = 21

test "two bulletins are kept apart while each has a whole tag, however late it was picked up" {
  noise = each("", "k3 j", "{start_marker} a long burst of static")
  versions = hear_flushing_each([
    late(frame(7, "{bridge} OPEN"), each(0..=before_last_tag), noise),
    late(frame(8, "{bridge} SHUT"), each(0..=before_last_tag), noise.upper_ascii()),
  ])

  ends = versions.filter(mended => mended.has_end)
  expect ends.size == 2 and ends.all(mended => mended.copies == 1)
}

test "a copy that's picked up late joins its own bulletin, even if that mentions another" {
  sent = frame(8, each("{bridge} SHUT", "#0007 IS WRONG. {bridge} SHUT"))
  picked_up = late(sent, each(0..=before_last_tag + 6), "")
  versions = hear_flushing_each(each([sent, picked_up], [picked_up, sent], [picked_up, picked_up]))
  expect versions.map(mended => mended.copies) == [1, 2]
}

fn describe(mended: Bulletin) -> Text {
  serial = mended.serial.map(number => "#{number}") else "no number"
  "{mended.id}, {serial}, {mended.copies}: {mended.marked_text()}"
}

test "a cancellation with one wrong digit in its header doesn't join the order that it cancels" {
  cancellation = "CANCEL #0416 {rice}"
  damaged = frame(417, cancellation).replace("#0417\n", "#0416\n")
  expect hear_flushing_each([frame(416, rice) + damaged]).map(describe)
    == ["1, #416, 1: [{rice}]", "2, #417, 1: [{cancellation}]"]

  checked = frame_with_check(417, cancellation).replace("#0417\n", "#0416\n")
  expect hear_flushing_each([frame_with_check(416, rice) + checked])
      .map(mended => (mended.serial, mended.state))
    == [(some(416), :verified), (some(417), :verified)]
}

test "a text may begin with the number that one of its header's tags was changed to" {
  tags = each("#0416 #0417 #0417", "#0417 #0416 #0417", "#0417 #0417 #0416")
  expect hear_flushing_each(["{start_marker} {tags}\n#0416 IS CANCELLED.{ending}"]).map(describe)
    == ["1, #417, 1: [#0416 IS CANCELLED.]"]
}

// Each mentions the number once or twice, at every distance that a header could reach across.
fn texts_mentioning(tag: Str) -> List<Text> {
  var texts = List<Text>()
  for size in 0..16 {
    before = "CANCEL, AND SEE".first_bytes(size)
    texts += ["{before}{tag} GO", "{before}{tag} {tag} GO"]
  }

  texts
}

test "whichever character of a header is wrong, its copy keeps its number and all of its text" {
  set_time_limit(120s)
  header = "{start_marker} #0417 #0417 #0417\n"
  at = each(0..header.size)
  wrong = each("6", "#", " ", "\n", "Z", "\u{fffd}")
  damaged = "{header[..at]}{wrong}{header[at + 1..]}"

  // A receiver could take the damaged tag's number for a mention's, or its own for a new header's.
  tags = damaged.words().filter(word => word.size == 5 and word.starts_with("#"))
  for text in Set.of(tags).keys().flat_map(texts_mentioning) {
    _ = frame(417, text) catch _ { continue }
    versions = hear_flushing_each(["{damaged}{text}{ending}"])
    expect versions.map(mended => mended.serial) == [some(417)]
    expect words_of(versions[0]).ends_with(text)
    if wrong != "\n" and damaged.ends_with("\n") { expect words_of(versions[0]) == text }
  }
}
