// Keeps the recent bulletins' copies, and files each new copy with its own bulletin.

import ./bulletin { Bulletin }
import ./counter
import ./dossier { CopyLimit, Dossier }
import ./grouping
import ./scanner { Reception }

pub type BulletinLimit = Int where it >= 1

pub type Shelf {
  pub readonly max_bulletins: BulletinLimit,
  pub readonly max_copies: CopyLimit,

  // The one that was heard most recently is last.
  pub readonly bulletins: List<Dossier> = [],
  next_id: Int = 1,
}
  claim @bulletins.size <= @max_bulletins
  claim every filed in @bulletins { filed.copies.rows.size <= @max_copies }

  // A caller replaces a bulletin by its id, so two that shared one would be merged there.
  claim every at, filed in @bulletins {
    filed.copies.id < @next_id
      and every other in @bulletins[..at] { other.copies.id != filed.copies.id }
  }

pub fn Shelf.new(max_bulletins: BulletinLimit, max_copies: CopyLimit) -> Shelf {
  Shelf { max_bulletins, max_copies }
}

pub spec fn Shelf.has(self, heard: Reception) -> Bool {
  any filed in @bulletins { filed.has(heard) }
}

// No id is used again, and one that had a serial number or a verified text still has it.
pub spec fn Shelf.follows(self, before: Shelf) -> Bool {
  @next_id >= before.next_id and every filed in @bulletins { before.can_lead_to(filed) }
}

spec fn Shelf.can_lead_to(self, filed: Dossier) -> Bool {
  filed.copies.id >= @next_id or any earlier in @bulletins { filed.follows(earlier) }
}

// Adds a copy, and returns the new version of its bulletin.
pub fn Shelf.file(edit self, heard: Reception) -> Bulletin {
  claim @bulletins.last() is some(filed) and filed.vouches_for(result)
  claim @bulletins.last()?.copies.receptions().last() == heard
  claim @follows(old self)
  claim every kept: Reception {
    if @has(kept) { kept == heard or (old self).has(kept) }
  }

  var filed = @take_bulletin_for(heard)
  filed.add(heard, @max_copies)
  mended = filed.bulletin()
  @bulletins.push(filed)
  mended
}

// Takes the copy's bulletin off the shelf, or begins a new one and makes room for it.
fn Shelf.take_bulletin_for(edit self, heard: Reception) -> Dossier {
  claim result.copies.accepts(heard) and result.copies.rows.size <= @max_copies
  claim @bulletins.size < @max_bulletins
  claim @follows(old self) and (old self).can_lead_to(result)
  claim result.copies.id < @next_id
    and every other in @bulletins { other.copies.id != result.copies.id }
  claim every kept: Reception {
    if @has(kept) or result.has(kept) { (old self).has(kept) }
  }

  if grouping.choose(@bulletins, heard) is some(index) { return @bulletins.remove(index) }
  if @bulletins.size == @max_bulletins { _ = @bulletins.remove(0) }
  Dossier.new(replace(edit @next_id, counter.next(@next_id)))
}
