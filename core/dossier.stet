// All that's kept of one bulletin.

import ./bulletin { Bulletin }
import ./check { Check }
import ./check_lines
import ./faithful
import ./grid { Grid }
import ./mend
import ./scanner { Reception }
import ./verified { Verified }
import ./wire { Serial }

// With fewer than two copies, nothing could ever be confirmed.
pub type CopyLimit = Int where it >= 2

pub type Dossier { pub readonly copies: Grid, pub readonly verified: Verified? = none }
  claim if @verified is some(known) {
    @copies.has_serial(known.serial)
      and known.source.id == @copies.id
      and known.source.rows.size <= @copies.rows.size
  }

pub fn Dossier.new(id: Int) -> Dossier { Dossier { copies: Grid.new(id) } }

pub spec fn Dossier.has(self, heard: Reception) -> Bool {
  @copies.receptions().has(heard) or (@verified is some(known) and known.draws_on(heard))
}

// It has the same id as before, and still has any serial number and any verified text that it had.
pub spec fn Dossier.follows(self, before: Dossier) -> Bool {
  @copies.id == before.copies.id
    and (every serial: Serial {
      if before.copies.has_serial(serial) { @copies.has_serial(serial) }
    })
    and if before.verified is some(earlier) {
      @verified is some(known) and known.text == earlier.text
    }
}

// The bulletin shows its verified text, or else is true to the copies that are kept for it.
pub spec fn Dossier.vouches_for(self, mended: Bulletin) -> Bool {
  known = @verified else return faithful.is_faithful(mended, @copies)
  known.is_shown_as(mended) and (mended.id, mended.copies) == (@copies.id, @copies.rows.size)
}

pub fn Dossier.add(edit self, heard: Reception, max_copies: CopyLimit) {
  proved require @copies.accepts(heard) and @copies.rows.size <= max_copies
  claim @copies.rows.size <= max_copies and @copies.receptions().last() == heard
  claim @follows(old self)
  claim every kept: Reception {
    if @has(kept) { kept == heard or (old self).has(kept) }
  }

  if @copies.rows.size == max_copies { forget_a_copy(edit @copies) }
  @copies.add(heard)
  if edit @verified is some(known) {
    known.count(heard)
  } else {
    @verified = Verified.find(@copies)
  }
}

// Unnumbered copies go first, so that they can never push out all of the numbered ones.
fn forget_a_copy(edit copies: Grid) {
  proved require copies.rows.size >= 2
  claim every serial: Serial {
    if (old copies).has_serial(serial) { copies.has_serial(serial) }
  }

  _ = copies.remove(copies.rows.find_where(row => not row.is_numbered()) else 0)
}

// Returns its readable checks. Once it's verified, that check stands in for what the vote gives.
pub fn Dossier.checks(self) -> List<Check> {
  known = @verified else return check_lines.readable_checks(@copies)
  check_lines.own_checks(@copies) + [known.check]
}

pub fn Dossier.bulletin(self) -> Bulletin {
  claim @vouches_for(result)

  if @verified is some(known) { return known.bulletin(@copies.id, @copies.rows.size) }
  mend.mend(@copies)
}
