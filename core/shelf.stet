// Keeps the recent bulletins' copies, and files each new copy with its own bulletin.

import ./bulletin { Bulletin }
import ./grid { Grid }
import ./grouping
import ./mend
import ./scanner { Reception }

// With fewer than two copies, nothing could ever be confirmed.
pub type CopyLimit = Int where it >= 2
pub type BulletinLimit = Int where it >= 1

pub type Shelf {
  pub readonly max_bulletins: BulletinLimit,
  pub readonly max_copies: CopyLimit,

  // The one that was heard most recently is last.
  pub readonly bulletins: List<Grid> = [],
  next_id: Int = 1,
}
  claim @bulletins.size <= @max_bulletins
  claim every copies in @bulletins { copies.rows.size <= @max_copies }

pub fn Shelf.new(max_bulletins: BulletinLimit, max_copies: CopyLimit) -> Shelf {
  Shelf { max_bulletins, max_copies }
}

pub spec fn Shelf.has(self, heard: Reception) -> Bool {
  any copies in @bulletins { copies.receptions().has(heard) }
}

// Adds a copy, and returns the new version of its bulletin.
pub fn Shelf.file(edit self, heard: Reception) -> Bulletin {
  claim @bulletins.last() is some(copies) and mend.is_faithful(result, copies)
  claim @bulletins.last()?.receptions().last() == heard
  claim every kept: Reception {
    if @has(kept) { kept == heard or (old self).has(kept) }
  }

  var copies = @take_bulletin_for(heard)
  if copies.rows.size == @max_copies {
    // Unnumbered copies go first, so that they can never push out all of the numbered ones.
    _ = copies.remove(copies.rows.find_where(row => not row.is_numbered()) else 0)
  }

  copies.add(heard)
  mended = mend.mend(copies)
  @bulletins.push(copies)
  mended
}

// Takes the copy's bulletin off the shelf, or begins a new one and makes room for it.
fn Shelf.take_bulletin_for(edit self, heard: Reception) -> Grid {
  claim result.accepts(heard) and result.rows.size <= @max_copies
  claim @bulletins.size < @max_bulletins
  claim every kept: Reception {
    if @has(kept) or result.receptions().has(kept) { (old self).has(kept) }
  }

  if grouping.choose(@bulletins, heard) is some(index) { return @bulletins.remove(index) }
  if @bulletins.size == @max_bulletins { _ = @bulletins.remove(0) }
  @next_id += 1
  Grid.new(@next_id - 1)
}
