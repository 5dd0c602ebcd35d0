// Cuts up sendings of two lists in every way that the size limit and `flush` can, and checks what a
// person reads. The lists repeat themselves and each other, so any piece resembles any other.

import ../core/bulletin { Bulletin }
import ../core/sender { frame }
import ../mender { Limits, Receiver }
import ./radio { push_all, push_and_flush }

type Lines = Int where 1 <= it <= 6
type CopySize = Int where 64 <= it <= 160

// A flush comes after this many characters. One inside the header can make the serial number
// unreadable, and then the copy may fairly join the other list. So those are tried on their own.
const header_size = 27
type FlushPoint = Int where header_size <= it <= 180

data Sending { is_update: Bool, lines: Lines, flushes: List<FlushPoint> }
type Sendings = List<Sending> where it.size <= 6

// Only the first list has 2s and the word RICE, and only the update has 7s and the word DHAL.
fn list_of(sending: Sending) -> Text {
  line = if sending.is_update { "CAMP NEEDS 77 KG DHAL.\n" } else { "CAMP NEEDS 22 KG RICE.\n" }
  line.repeat(sending.lines)
}

// It flushes at the sending's own points and at `early_flush`, but not at the end.
fn Receiver.hear(edit self, sending: Sending, early_flush: Int? = none) -> List<Bulletin> {
  framed = frame(if sending.is_update { 10 } else { 9 }, list_of(sending))
  var versions = List<Bulletin>(), start = 0
  for at in 0..framed.size {
    if early_flush == at or sending.flushes.any(point => point == at) {
      versions += push_and_flush(edit self, framed[start..at])
      start = at
    }
  }

  versions + push_all(edit self, framed[start..])
}

test "one sending settles nothing, however it's cut" (sending: Sending, copy_size: CopySize) {
  var receiver = Receiver.new(Limits { copy_size })
  for mended in receiver.hear(sending, early_flush: each(0..header_size)) {
    expect mended.copies == 1 and mended.letters.all(letter => letter.is_doubtful)
    expect mended.quantities.all(quantity => not quantity.is_confirmed)
  }
}

test "no bulletin draws on both lists, or twice on a sending" (all: Sendings, copy_size: CopySize) {
  var receiver = Receiver.new(Limits { copy_size })
  var sources = Map<Int, List<Int>>()
  for number, sending in all {
    for mended in receiver.hear(sending) {
      edit earlier = sources.get_or_insert(mended.id, [])
      expect earlier.all(other => other != number and all[other].is_update == sending.is_update)
      earlier.push(number)

      expect mended.copies == earlier.size
      expect not mended.marked_text().contains(if sending.is_update { "2" } else { "7" })
      if mended.serial is some(serial) {
        expect serial == if sending.is_update { 10 } else { 9 }
      }
    }
  }
}

test "two whole sendings give the list exactly, with no doubt" (is_update: Bool, lines: Lines) {
  var receiver = Receiver.new(Limits {})
  sending = Sending { is_update, lines, flushes: [] }
  versions = receiver.hear(sending) + receiver.hear(sending)
  expect versions.size == 2 and versions[1].quantities.size == lines
  expect versions[1].marked_text() == list_of(sending).trim()
}
