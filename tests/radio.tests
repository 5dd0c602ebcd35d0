// Builds copies and feeds them to a receiver, for every test that goes through `push`. A helper
// flushes only if its name says so.

import ../core/bulletin { Bulletin }
import ../core/check { Check }
import ../core/wire
import ../mender { Limits, Receiver }

// Returns each version that comes out.
pub fn push_all(edit receiver: Receiver, heard: Str) -> List<Bulletin> {
  var versions = List<Bulletin>()
  for c in heard.chars {
    if receiver.push(u32(Int(c))) is some(mended) { versions.push(mended) }
  }

  versions
}

pub fn push_and_flush(edit receiver: Receiver, heard: Str) -> List<Bulletin> {
  var versions = push_all(edit receiver, heard)
  if receiver.flush() is some(mended) { versions.push(mended) }
  versions
}

// Gives the transmissions to a new receiver, and returns each version that comes out.
pub fn hear_flushing_each(transmissions: [Text], limits: Limits = Limits {}) -> List<Bulletin> {
  var receiver = Receiver.new(limits), versions = List<Bulletin>()
  for heard in transmissions { versions += push_and_flush(edit receiver, heard) }
  versions
}

// Returns its text with no marks.
pub fn words_of(mended: Bulletin) -> Text {
  Text.from_chars(mended.letters.map(letter => letter.value))
}

// Returns each quantity's words, and whether it's confirmed.
pub fn quantities_of(mended: Bulletin) -> List<(Text, Bool)> {
  mended.quantities.map(found => {
    letters = mended.letters[found.start..found.end]
    (Text.from_chars(letters.map(letter => letter.value)), found.is_confirmed)
  })
}

pub const start_marker = "ZCZCZCZC"
pub const ending = "\nQXQXQXQX\n"
pub const rice = "SEND 250 KG RICE TO GALLE."

// Returns a whole copy under #0007, with the undamaged check of the text that was meant.
pub fn garbled(meant: Str, heard: Str) -> Text {
  wire.wrap(7, Text.from_chars(Check.of(7, meant.char_list()).after(heard.char_list())))
}
