// Sends whole copies of a text, some of which have lost the same part of it, and checks what a
// person reads after the last.

import ../core/bulletin { Bulletin }
import ../core/sender { frame }
import ../mender { Limits, Receiver }

fn mended_from(copies: [Text]) -> Bulletin {
  var receiver = Receiver.new(Limits {}), versions = List<Bulletin>()
  for text in copies {
    for c in frame(7, text).chars {
      if receiver.push(u32(Int(c))) is some(mended) { versions.push(mended) }
    }
  }

  expect versions.last()?.copies == copies.size
  versions.last() else panic("a copy gives a version")
}

// One text is sent once, at each turn, and another the given number of times.
fn one_against(once: Str, other: Str, times: Size) -> Bulletin {
  var copies = List<Text>.filled(times, other)
  copies.insert(each(0..=times), once)
  mended_from(copies)
}

test "a quantity that two copies have lost a character of is confirmed only by a third" {
  (before, sent, lossy, after) = each(
    ("GIVE EACH CHILD", "5 MG", "5 G", "DAILY."),
    ("GIVE EACH CHILD", "1/2 TABLET", "12 TABLET", "DAILY."),
    ("SEND", "2 5 KG", "25 KG", "BAGS TO GALLE."),
  )
  (once, other) = ("{before} {sent} {after}", "{before} {lossy} {after}")
  expect one_against(once, other, 2).marked_text() == "{before} [{lossy}] {after}"
  expect one_against(once, other, 3).marked_text() == other
}

test "two copies confirm a quantity against one that has a different character" {
  mended = one_against("SEND 250 KG RICE TO GALLE.", "SEND 280 KG RICE TO GALLE.", 2)
  expect mended.marked_text() == "SEND 280 KG RICE TO GALLE."
  expect mended.quantities.map(quantity => quantity.is_confirmed) == [true]
}

test "whichever character of a quantity is left out, it takes a lead of two to confirm it" {
  written = each("15 MG", "(1/2 TABLET)", "-2.5m³", "Rs1,500 EACH", "12 500 KG", "මීටර් 35 ක්")
  sent = written.char_list()
  at = each(0..sent.size)
  (before, after) = each(("GIVE THEM ", " DAILY."), ("", " IS NEEDED."), ("THEY NEED ", ""))
  whole = "{before}{Text.from_chars(sent)}{after}"
  lossy = "{before}{Text.from_chars(sent[..at] + sent[at + 1..])}{after}"

  for close in [
    mended_from([whole, lossy, lossy]),
    mended_from([lossy, whole, lossy, whole, lossy]),
  ] {
    expect close.quantities.map(quantity => quantity.is_confirmed) == [false]
  }

  settled = mended_from([lossy, lossy, whole, lossy])
  expect settled.marked_text() == lossy and settled.quantities.size == 1
}
