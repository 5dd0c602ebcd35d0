// Sends whole copies of a text, some of which have lost the same part of it, and checks what a
// person reads after the last.

import ../core/bulletin { Bulletin }
import ../core/sender { frame }
import ../mender { Limits, Receiver }
import ./radio { push_all }

fn mended_from(copies: [Text]) -> Bulletin {
  var receiver = Receiver.new(Limits {})
  versions = push_all(edit receiver, copies.map(text => frame(7, text)).join(""))
  expect versions.last()?.copies == copies.size
  versions.last() else panic("a copy gives a version")
}

// One text is sent once, at each turn, and another the given number of times.
fn one_against(once: Str, other: Str, times: Size) -> Bulletin {
  var copies = List<Text>.filled(times, other)
  copies.insert(each(0..=times), once)
  mended_from(copies)
}

test "a quantity that two copies have lost a character of is confirmed only by a third" {
  (before, sent, lossy, after) = each(
    ("GIVE EACH CHILD", "5 MG", "5 G", "DAILY."),
    ("GIVE EACH CHILD", "1/2 TABLET", "12 TABLET", "DAILY."),
    ("SEND", "2 5 KG", "25 KG", "BAGS TO GALLE."),
  )
  (once, other) = ("{before} {sent} {after}", "{before} {lossy} {after}")
  expect one_against(once, other, 2).marked_text() == "{before} [{lossy}] {after}"
  expect one_against(once, other, 3).marked_text() == other
}

test "two copies confirm a quantity against one that has a different character" {
  mended = one_against("SEND 250 KG RICE TO GALLE.", "SEND 280 KG RICE TO GALLE.", 2)
  expect mended.marked_text() == "SEND 280 KG RICE TO GALLE."
  expect mended.quantities.map(quantity => quantity.is_confirmed) == [true]
}

test "whichever character of a quantity is left out, it takes a lead of two to confirm it" {
  written = each("15 MG", "(1/2 TABLET)", "-2.5m³", "Rs1,500 EACH", "12 500 KG", "මීටර් 35 ක්")
  sent = written.char_list()
  at = each(0..sent.size)
  (before, after) = each(("GIVE THEM ", " DAILY."), ("", " IS NEEDED."), ("THEY NEED ", ""))
  whole = "{before}{Text.from_chars(sent)}{after}"
  lossy = "{before}{Text.from_chars(sent[..at] + sent[at + 1..])}{after}"

  for close in [
    mended_from([whole, lossy, lossy]),
    mended_from([lossy, whole, lossy, whole, lossy]),
  ] {
    expect close.quantities.map(quantity => quantity.is_confirmed) == [false]
  }

  settled = mended_from([lossy, lossy, whole, lossy])
  expect settled.marked_text() == lossy and settled.quantities.size == 1
}

const warning = "THE WATER AT GALLE IS NOT SAFE TO DRINK."
const its_opposite = "THE WATER AT GALLE IS SAFE TO DRINK."

test "a word that's outvoted by one stays, marked, and a lead of two removes it" {
  marked = "THE WATER AT GALLE IS[ NOT] SAFE TO DRINK."
  (has, lacks, shown) = each((1, 2, marked), (2, 3, marked), (1, 3, its_opposite), (3, 2, warning))
  with_it = List<Text>.filled(has, warning)
  without = List<Text>.filled(lacks, its_opposite)
  expect mended_from(each(with_it + without, without + with_it)).marked_text() == shown
}

test "so does part of a word, a first or last word, and part of a number" {
  (once, other, shown) = each(
    ("THE BRIDGE IS UNSAFE TODAY.", "THE BRIDGE IS SAFE TODAY.", "THE BRIDGE IS [UN]SAFE TODAY."),
    (
      "NO ENTRY TO THE TOWN BY ROAD.",
      "ENTRY TO THE TOWN BY ROAD.",
      "[NO ]ENTRY TO THE TOWN BY ROAD.",
    ),
    ("THE RIVER IS OPEN TO BOATS", "THE RIVER IS OPEN", "THE RIVER IS OPEN[ TO BOATS]"),
    ("SEND 1000 KG RICE TO GALLE.", "SEND 10 KG RICE TO GALLE.", "SEND [1000 KG] RICE TO GALLE."),
  )
  expect one_against(once, other, 2).marked_text() == shown
}

test "a quantity in a stretch that stays is listed, but not confirmed" {
  mended = one_against("SEND 250 KG RICE AND 40 KG DHAL TO GALLE.", "SEND 250 KG RICE TO GALLE.", 2)
  expect mended.marked_text() == "SEND 250 KG RICE[ AND 40 KG DHAL] TO GALLE."
  expect mended.quantities.map(quantity => quantity.is_confirmed) == [true, false]
}

test "one spurious character goes, and so does static in place of lost words" {
  (once, other) = each(
    ("BOIL ALL WELxL WATER.", "BOIL ALL WELL WATER."),
    ("THE WATER AT kjvwqzz SAFE TO DRINK.", warning),
  )
  expect one_against(once, other, 2).marked_text() == other
}

// Its words share letters with their neighbors, so a gap can often be lined up in several ways.
const notice = "DO NOT GO ON, YOU CANNOT GET TO THE TOWN."

test "whichever two or more characters are outvoted by one, they all stay, and are marked" {
  set_time_limit(120s)
  size = each(2..=7)
  start = each(0..=notice.size - size)
  lossy = notice[..start] + notice[start + size..]

  // A receiver trims the space around a copy, so it would have lost more.
  if lossy.trim() != lossy { return }

  of_five = mended_from([notice, lossy, lossy, notice, lossy])
  for mended in [one_against(notice, lossy, 2), of_five] {
    expect mended.letters.map(letter => letter.value) == notice.char_list()
    sure = mended.letters.filter(letter => not letter.is_doubtful)
    expect sure.map(letter => letter.value) == lossy.char_list()
  }

  expect mended_from([lossy, notice, lossy, lossy]).marked_text() == lossy
}

test "wherever static stands in place of words, two whole copies remove it" {
  start = each(0..=warning.size - 5)
  noisy = warning[..start] + each("kjv", "kjvwqzzpf") + warning[start + 5..]
  expect one_against(noisy, warning, 2).marked_text() == warning
}
