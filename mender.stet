// Mends radio bulletins by voting among their garbled copies. The program that owns the radio
// pushes each decoded character into a Receiver, and gets a better version of a bulletin after each
// copy.

import ./core/bulletin { Bulletin }
import ./core/counter
import ./core/dossier { CopyLimit }
import ./core/scanner { CopySizeLimit, Reception, Scanner }
import ./core/sender  // This exports `frame` and `frame_with_check`.
import ./core/shelf { BulletinLimit, Shelf }
import ./core/vote

// How much a receiver remembers. The time and memory that it takes to line up a copy grow with the
// square of its size.
pub data Limits {
  // The characters in one copy, counting its markers and header. A longer one is cut off.
  copy_size: CopySizeLimit = scanner.standard_copy_size,

  // The copies of one bulletin. The oldest is forgotten, taking unnumbered ones first.
  copies: CopyLimit = 9,

  // The bulletins. The one that has gone unheard the longest is forgotten.
  bulletins: BulletinLimit = 64,
}

export fn Limits.standard() -> Limits { Limits {} }

// The state for one radio channel.
pub type Receiver { scanner: Scanner, shelf: Shelf, limits: ProofOnly<Limits> }
  claim @keeps_to(@limits)
  claim every method { @limits == old @limits and @shelf.follows(old @shelf) }

  // Each copy that's kept, or that a verified text draws on, was really heard, with the header that
  // it's filed under.
  claim every heard: Reception {
    if @shelf.has(heard) { @scanner.has_heard(heard) }
  }

// It uses just these limits, and all that it holds is within them.
spec fn Receiver.keeps_to(self, limits: Limits) -> Bool {
  @scanner.pending.size <= @scanner.copy_size == limits.copy_size
    and @shelf.bulletins.size <= @shelf.max_bulletins == limits.bulletins
    and @shelf.max_copies == limits.copies
    and every filed in @shelf.bulletins {
      filed.copies.rows.size <= limits.copies
        and filed.copies.is_compact()
        and if filed.verified is some(known) { known.source.is_compact() }
    }
    and every heard: Reception {
      if @shelf.has(heard) { heard.fits_in(limits.copy_size) }
    }
}

// The bulletin is true to what's kept for it.
spec fn Receiver.vouches_for(self, mended: Bulletin) -> Bool {
  @shelf.bulletins.last() is some(filed) and filed.vouches_for(mended)
}

export fn Receiver.new(limits: Limits) -> Receiver {
  claim never panics
  claim result.limits == limits and result.scanner.pushed().is_empty()

  Receiver {
    scanner: Scanner.new(limits.copy_size),
    shelf: Shelf.new(limits.bulletins, limits.copies),
    limits: proof_only(limits),
  }
}

// Takes the next decoded character, as a Unicode code point. If it ends a copy, this returns the
// new version of that copy's bulletin. For a character that was heard but couldn't be decoded, push
// U+FFFD. Any code that isn't a character is taken as that too.
export fn Receiver.push(edit self, code: u32) -> Bulletin? {
  claim never panics except [counter.ran_out]
  claim terminates
  claim @scanner.pushed() == (old @scanner).pushed() + [Char.of(code) else '\u{fffd}']
  claim if result is some(mended) { @vouches_for(mended) }

  heard = Char.of(code) else vote.unreadable
  @shelf.file(try @scanner.push(heard))
}

// Call this when a transmission is over. If a copy's end marker was lost, this ends the copy and
// returns its bulletin, which would otherwise wait for the next marker. Pushing can go on
// afterward, but text that comes before the next marker may be more of the same sending, so it
// can't vote with that copy.
export fn Receiver.flush(edit self) -> Bulletin? {
  claim never panics except [counter.ran_out]
  claim terminates
  claim @scanner.pushed() == (old @scanner).pushed()
  claim if result is some(mended) { @vouches_for(mended) }

  @shelf.file(try @scanner.flush())
}
