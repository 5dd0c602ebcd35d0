// Sends damaged copies of a text with its check, and looks at the versions that come out.

import ../core/bulletin { Bulletin }
import ../core/sender { frame, frame_with_check }
import ../core/wire
import ../mender { Limits }
import ./radio { garbled, hear_flushing_each, quantities_of, rice }

// Each transmission has to give just one version.
fn versions_of(transmissions: [Text], limits: Limits = Limits {}) -> List<Bulletin> {
  versions = hear_flushing_each(transmissions, limits)
  expect versions.size == transmissions.size
  versions
}

fn describe(mended: Bulletin) -> Text { "{mended.state.name}: {mended.marked_text()}" }

fn shown(transmissions: [Text]) -> List<Text> { versions_of(transmissions).map(describe) }

fn last_shown(transmissions: [Text]) -> Text { shown(transmissions)[transmissions.size - 1] }

fn whole(meant: Str) -> Text { frame_with_check(7, meant) }

fn without_number(sent: Str) -> Text { sent.replace("#0007 #0007 #0007", "#00x7 #0y07 #xxxx") }

fn without_end(sent: Str) -> Text { sent.trim_suffix("\nQXQXQXQX\n") }

const rice_unconfirmed = "verified: SEND [250 KG] RICE TO GALLE."
const too_much_rice = "SEND 280 KG RICE TO GALLE."

test "one undamaged copy is verified, and a second confirms its quantity" {
  expect shown([whole(rice), whole(rice)]) == [rice_unconfirmed, "verified: {rice}"]
  expect shown([whole("ජලය උතුරවා බොන්න.")]) == ["verified: ජලය උතුරවා බොන්න."]
  expect shown([frame(7, rice)]) == ["unchecked: [{rice}]"]
}

test "a check matches only under its own serial number" {
  expect shown([whole(rice).replace("#0007", "#0008")]) == ["mismatched: [{rice}]"]

  unnumbered = versions_of([without_number(whole(rice))])[0]
  expect describe(unnumbered) == "unchecked: [{rice}]" and unnumbered.serial is none
}

test "a mismatched bulletin that would have no mark is all doubtful" {
  mended = versions_of(List.filled(2, garbled(rice, too_much_rice)))[1]
  expect describe(mended) == "mismatched: [{too_much_rice}]"
  expect mended.quantities.map(quantity => quantity.is_confirmed) == [false]

  expect last_shown(List.filled(2, without_end(garbled(rice, too_much_rice))))
    == "mismatched: [{too_much_rice}][...]"
  expect shown([garbled(rice, "")]) == ["mismatched: [...]"]
}

test "a mismatched bulletin that has a mark is marked as any other is" {
  copies = [garbled(rice, "SEND 250 KG RxCE TO GALE."), garbled(rice, "SEND 250 KG RICE TO GALE.")]
  expect last_shown(copies) == "mismatched: SEND 250 KG R[x]CE TO GALE."
}

test "a damaged check leaves a bulletin unchecked, until the vote mends it" {
  sent = garbled(rice, too_much_rice)
  copies = ["=xDOPHFOD", "=JDOxHFOD", "=JDOPHFxD"].map(line => sent.replace("=JDOPHFOD", line))
  versions = shown(copies)
  expect versions[0] == "unchecked: [{too_much_rice}\n=xDOPHFOD]"
  expect versions[2] == "mismatched: [{too_much_rice}]"
}

test "a verified bulletin has its end, although the end marker was lost" {
  expect shown([without_end(whole(rice))]) == [rice_unconfirmed]
}

const boats = "BOATS AT GALLE: 12"

test "a quantity just before the check is confirmed, whatever became of that in the other copy" {
  other = each(
    whole(boats),
    without_end(whole(boats)),
    whole(boats).replace("=CJJOJNAG", each("=CJxOJNAG", "CJJ0JNAG")),
    frame(7, boats),
  )
  mended = versions_of(each([whole(boats), other], [other, whole(boats)]))[1]
  expect describe(mended) == "verified: {boats}"
  expect mended.quantities.map(found => (found.start, found.end, found.is_confirmed))
    == [(16, 18, true)]
}

test "a copy with more or less of the number doesn't confirm a verified quantity" {
  other = each(
    garbled(boats, "BOATS AT GALLE: {each("125", "112", "1", "12 000", "3 12", "12 DOZEN")}"),
    without_end(frame(7, boats)),
  )
  expect last_shown([whole(boats), other]) == "verified: BOATS AT GALLE: [12]"
}

test "the same quantity somewhere else doesn't confirm a verified one" {
  camps = "GALLE NEEDS 50 KG AND MATARA NEEDS 50 KG TODAY."
  expect last_shown([whole(camps), garbled(camps, camps.replace("50 KG AND", "60 KG AND"))])
    == "verified: GALLE NEEDS [50 KG] AND MATARA NEEDS 50 KG TODAY."
}

test "any two sendings confirm a verified quantity, whatever comes between them or after" {
  wrong = List.filled(each(0, 3, 12), garbled(rice, each(too_much_rice, "SEND 2x50 KG RICE")))
  second = each(whole(rice), without_number(frame(7, rice)))
  first: List<Text> = [whole(rice)]
  expect shown(first + wrong + [second] + wrong)
    == List<Text>.filled(1 + wrong.size, rice_unconfirmed)
      + List<Text>.filled(1 + wrong.size, "verified: {rice}")
}

test "the longest text with a check comes back whole and verified" {
  text = "{"BOIL ALL WATER. ".repeat(126)[..2010]}."
  expect shown([frame_with_check(7, text, 2048)]) == ["verified: {text}"]
}

test "two damaged copies are verified if they hold every character between them" {
  first = garbled(rice, "SEND 250 KG RxCE TO GALLE.")
  second = garbled(rice, "SEND 250 KG RICE TO GALE.")
  expect shown([first, second]) == ["mismatched: [SEND 250 KG RxCE TO GALLE.]", "verified: {rice}"]

  damaged = [first.replace("=JDOPHFOD", "=JDxPHFOD"), second.replace("=JDOPHFOD", "=JDOPHFD")]
  expect last_shown(damaged) == "verified: {rice}"
}

test "a mistake that two copies share is mended by a third, and stays mended" {
  wrong = garbled(rice, too_much_rice)
  var copies = List.filled(14, wrong)
  copies.insert(2, garbled(rice, "SEND 250 KG RxCE TO GALLE."))
  versions = versions_of(copies)
  expect describe(versions[1]) == "mismatched: [{too_much_rice}]"
  for at, mended in versions[2..] {
    expect (mended.id, mended.copies, describe(mended)) == (1, min(at + 3, 9), rice_unconfirmed)
  }
}

const warning = "THE WATER AT GALLE IS NOT SAFE TO DRINK."

test "a word that three of four copies lack is restored" {
  var copies = List.filled(3, garbled(warning, warning.replace("NOT ", "")))
  copies.insert(each(0..=3), garbled(warning, warning.replace("WATER", "WATxR")))
  expect last_shown(copies) == "verified: {warning}"
}

test "one undamaged copy is found, however far it is from the vote" {
  wrong = garbled(warning, "THx WxTEx xT GxLxE xS SxFE xO xRIxK.")
  var copies = List.filled(each(1, 8, 12), wrong)
  copies.push(whole(warning))
  expect last_shown(copies) == "verified: {warning}"
}

test "an undamaged text is verified once its serial number arrives" {
  wrong = garbled(warning, "THx WxTEx xT GxLxE xS SxFE xO xRIxK.")
  expect last_shown([without_number(whole(warning)), without_number(wrong), wrong])
    == "verified: {warning}"
}

test "the vote is tried with a check that sendings without one have outvoted" {
  plain = List.filled(4, frame(7, warning))
  expect last_shown(plain + [garbled(warning, "THx WxTEx xT GxLxE xS SxFE xO xRIxK.")])
    == "verified: {warning}"
}

// Makes every third character wrong, where `wrong` has the bit for it.
fn with_errors(text: Str, wrong: Int) -> Text {
  var chars = text.char_list()
  for bit in 0..chars.size / 3 {
    if ((wrong >> bit) & 1) == 1 { chars[3 * bit + 1] = 'x' }
  }

  Text.from_chars(chars)
}

test "any one of 4,096 readings is found" {
  set_time_limit(120s)
  in_first = each(1, 0x800, 0x555, 0xf0f, 0x7ff, 0xffe, 0xdff)
  copies = [in_first, 0xfff - in_first].map(wrong => garbled(warning, with_errors(warning, wrong)))
  expect last_shown(copies) == "verified: {warning}"
}

test "the search stops after 4,096 readings" {
  // Of the 8,192 readings, the right one is among the furthest from the vote.
  copies = [0x1ffe, 1].map(wrong => garbled(warning, with_errors(warning, wrong)))
  expect last_shown(copies).starts_with("mismatched")
  expect last_shown(copies.reversed()) == "verified: {warning}"
}

const open = "THE BRIDGE AT GALLE IS OPEN."
const shut = "THE BRIDGE AT GALLE IS SHUT."

test "a check keeps an update apart under its old number" {
  later = [garbled(shut, shut.replace("BRIDGE", "BRIDxE")), whole(shut), whole(open)]
  versions = versions_of(List.filled(3, whole(open)) + later)
  expect versions.all(mended => mended.serial == 7)
  expect versions[3..].map(mended => "{mended.id}, {mended.copies}, {describe(mended)}") == [
    "2, 1, mismatched: [THE BRIDxE AT GALLE IS SHUT.]",
    "2, 2, verified: {shut}",
    "1, 4, verified: {open}",
  ]
}

test "a verified check keeps an update apart after the copies that had it are forgotten" {
  plain = List.filled(9, frame(7, open))
  update = garbled(shut, shut.replace("BRIDGE", "BRIDxE"))
  first: List<Text> = [whole(open)]
  expect versions_of(first + plain + [update]).last()?.id == 2
}

test "an update that verifies alone is kept apart, even if its check resembles the old one" {
  update = "SEND 2151 KG RICE TO GALLE."
  expect whole(update).contains("=MDGGHFOD") and whole(rice).contains("=JDOPHFOD")
  expect versions_of([whole(rice), whole(update), whole(rice)]).map(mended => mended.id)
    == [1, 2, 1]
}

test "an update whose check is lost can't change a verified bulletin" {
  lost = each(frame(7, shut), whole(shut).replace("=FABDINIG", "=FABxINIG"))
  first: List<Text> = [whole(open)]
  versions = versions_of(first + List.filled(12, lost) + [whole(shut)])
  expect versions[..13].all(mended => (mended.id, describe(mended)) == (1, "verified: {open}"))
  expect (versions[13].id, describe(versions[13])) == (2, "verified: {shut}")
}

test "whatever is damaged near a verified quantity, it's confirmed just if two copies have it" {
  set_time_limit(120s)
  meant = "GO 220 KG TO GALLE."
  var damaged = List<Text>(), verified = 0
  for at in 1..7 {
    for in_place in ["", "x", meant[at..at + 1].repeat(2)] {
      damaged.push("{meant[..at]}{in_place}{meant[at + 1..]}")
    }
  }

  for turn in 0..damaged.size.pow(3) {
    var copies = [0, 1, 2].map(nth => damaged[turn / damaged.size.pow(nth) % damaged.size])

    // The first two share a mistake, so that nothing is verified before the third.
    for edit text in copies[..2] { text = text.replace("GALLE", "GAxLE") }
    mended = versions_of(copies.map(text => garbled(meant, text)))[2]
    if mended.state is not :verified { continue }

    verified += 1
    expect mended.quantities.map(quantity => quantity.is_confirmed)
      == [copies.count(text => text.contains(" 220 KG ")) >= 2]
  }

  // The rest have errors at the same point, or so close that no reading of the lineup is right.
  expect 10 * verified >= 9 * damaged.size.pow(3)
}

test "any text that's accepted with a check comes back whole and verified" (text: Text) {
  meant = "GO{text}{each(".", "\n=ABCDEFGH\nNOW", "\u{fffd}", "\n7")}"
  sent = frame_with_check(7, meant) catch _ { return }
  mended = versions_of([sent])[0]
  expect mended.state == :verified
  expect mended.letters.map(letter => letter.value) == meant.char_list()
}

test "under any limit, a check takes ten characters, and what fits is verified" {
  (copy_size, letter) = (each(64, 65, 257), each("A", "ක", "🌊"))
  longest = letter.repeat(copy_size - 37)
  sent = frame_with_check(7, longest, copy_size)
  expect versions_of([sent], Limits { copy_size }).map(describe) == ["verified: {longest}"]
  expect frame_with_check(7, longest + letter, copy_size) fails :too_long
}

test "each line of a Sinhala list is confirmed by the two copies that have it whole" {
  list = "ගාල්ල 50\nමාතර 20\nකළුතර 10"
  copies = ["5", "2", "1"].map(digit => garbled(list, list.replace("{digit}0", "{digit}x")))
  mended = versions_of(copies)[2]
  expect describe(mended) == "verified: {list}"
  expect quantities_of(mended) == [("ගාල්ල 50", true), ("මාතර 20", true), ("කළුතර 10", true)]
}

test "the right text in one copy and the right check in another are verified, in either order" {
  meant = "THE WATER AT GALLE IS NOT SAFE"
  (text_only, check_only) = (frame(7, meant), garbled(meant, "THE WATER AT GALLE IS"))
  expect check_only.contains("\n=IFEGCBDC\n")
  expect last_shown(each([text_only, check_only], [check_only, text_only])) == "verified: {meant}"
}

test "whatever a copy with the right check has lost, one with just the right text is verified" {
  set_time_limit(120s)
  meant = each("THE WATER AT GALLE IS NOT SAFE", "SEND 20 BOATS TO ELLA.\nSEND 100 BOATS TO GALLE")
  has_text = each(
    frame(7, meant),
    without_end(frame(7, meant)),
    without_number(frame(7, meant)),
    wire.wrap(7, "{meant}\n{each("=IFE", "=AxCDEFGH")}"),
  )

  // Losing any more could keep the two from joining.
  for size in 1..=10 {
    for start in 0..=meant.size - size {
      has_check = garbled(meant, meant[..start] + meant[start + size..])
      for copies in [[has_text, has_check], [has_check, has_text]] {
        mended = versions_of(copies)[1]
        expect (mended.copies, mended.state) == (2, :verified)
        expect mended.letters.map(letter => letter.value) == meant.char_list()
      }
    }
  }
}

test "the lowest and the highest serial number each verify a bulletin of their own" {
  (lowest, highest) = (frame_with_check(0, rice), frame_with_check(9999, rice))
  expect lowest.contains("\n=EBDKDDGF\n") and highest.contains("\n=CIODAKNE\n")
  expect versions_of([lowest, highest, lowest]).map(mended => (mended.id, describe(mended)))
    == [(1, rice_unconfirmed), (2, rice_unconfirmed), (1, "verified: {rice}")]
}

test "a verified bulletin that has been forgotten begins again" {
  heard = [whole(rice), whole(rice), frame(8, "BOIL ALL WELL WATER."), whole(rice)]
  mended = versions_of(heard, Limits { bulletins: 1 })[3]
  expect (mended.id, mended.copies, describe(mended)) == (3, 1, rice_unconfirmed)
}

test "a return before each line break doesn't spoil the check of a text of one line" {
  expect last_shown(List.filled(2, whole(rice).replace("\n", "\r\n"))) == "verified: {rice}"
}

test "two copies are verified if each has decoded what the other couldn't" {
  copies = ["5", "I"].map(lost => garbled(rice, rice.replace(lost, "\u{fffd}")))
  versions = versions_of(copies)
  expect versions[0].state == :mismatched and describe(versions[1]) == rice_unconfirmed
}
