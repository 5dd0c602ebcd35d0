// Keeps the recent bulletins' copies, and files each new copy with its own bulletin.

import ./bulletin { Bulletin }
import ./counter
import ./grid { Grid }
import ./grouping
import ./mend
import ./scanner { Reception }
import ./wire { Serial }

// With fewer than two copies, nothing could ever be confirmed.
pub type CopyLimit = Int where it >= 2
pub type BulletinLimit = Int where it >= 1

pub type Shelf {
  pub readonly max_bulletins: BulletinLimit,
  pub readonly max_copies: CopyLimit,

  // The one that was heard most recently is last.
  pub readonly bulletins: List<Grid> = [],
  next_id: Int = 1,
}
  claim @bulletins.size <= @max_bulletins
  claim every copies in @bulletins { copies.rows.size <= @max_copies }

  // A caller replaces a bulletin by its id, so two that shared one would be merged there.
  claim every at, copies in @bulletins {
    copies.id < @next_id and every other in @bulletins[..at] { other.id != copies.id }
  }

pub fn Shelf.new(max_bulletins: BulletinLimit, max_copies: CopyLimit) -> Shelf {
  Shelf { max_bulletins, max_copies }
}

pub spec fn Shelf.has(self, heard: Reception) -> Bool {
  any copies in @bulletins { copies.receptions().has(heard) }
}

// No id is used again, and one that had a serial number still has it.
pub spec fn Shelf.follows(self, before: Shelf) -> Bool {
  @next_id >= before.next_id and every copies in @bulletins { before.can_lead_to(copies) }
}

spec fn Shelf.can_lead_to(self, copies: Grid) -> Bool {
  copies.id >= @next_id or any earlier in @bulletins {
    earlier.id == copies.id and every serial: Serial {
      if earlier.has_serial(serial) { copies.has_serial(serial) }
    }
  }
}

// Adds a copy, and returns the new version of its bulletin.
pub fn Shelf.file(edit self, heard: Reception) -> Bulletin {
  claim @bulletins.last() is some(copies) and mend.is_faithful(result, copies)
  claim @bulletins.last()?.receptions().last() == heard
  claim @follows(old self)
  claim every kept: Reception {
    if @has(kept) { kept == heard or (old self).has(kept) }
  }

  var copies = @take_bulletin_for(heard)
  if copies.rows.size == @max_copies { forget_a_copy(edit copies) }
  copies.add(heard)
  mended = mend.mend(copies)
  @bulletins.push(copies)
  mended
}

// Unnumbered copies go first, so that they can never push out all of the numbered ones.
fn forget_a_copy(edit copies: Grid) {
  proved require copies.rows.size >= 2
  claim every serial: Serial {
    if (old copies).has_serial(serial) { copies.has_serial(serial) }
  }

  _ = copies.remove(copies.rows.find_where(row => not row.is_numbered()) else 0)
}

// Takes the copy's bulletin off the shelf, or begins a new one and makes room for it.
fn Shelf.take_bulletin_for(edit self, heard: Reception) -> Grid {
  claim result.accepts(heard) and result.rows.size <= @max_copies
  claim @bulletins.size < @max_bulletins
  claim @follows(old self) and (old self).can_lead_to(result)
  claim result.id < @next_id and every other in @bulletins { other.id != result.id }
  claim every kept: Reception {
    if @has(kept) or result.receptions().has(kept) { (old self).has(kept) }
  }

  if grouping.choose(@bulletins, heard) is some(index) { return @bulletins.remove(index) }
  if @bulletins.size == @max_bulletins { _ = @bulletins.remove(0) }
  Grid.new(replace(edit @next_id, counter.next(@next_id)))
}
