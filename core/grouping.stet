// Decides which bulletin a copy belongs to.

import ./align
import ./check
import ./dossier { Dossier }
import ./grid { Grid }
import ./headers
import ./scanner { Reception }
import ./vote

// How well a copy fits the bulletin at `index`, whether their headers have a number in common, and
// whether a tag in a text speaks against it.
data Fit { index: Size, is_named: Bool, is_numbered: Bool, has_conflict: Bool, matches: Int }

// Returns the index of the copy's bulletin, or none if it should begin a new one.
pub fn choose(bulletins: [Dossier], heard: Reception) -> Size? {
  claim if result is some(index) {
    index < bulletins.size and bulletins[index].copies.accepts(heard)
  }

  var fits = List<Fit>()
  for index, filed in bulletins {
    // Without this, the proof takes a long search.
    invariant every fit in fits {
      fit.index < index and bulletins[fit.index].copies.accepts(heard)
    }

    copies = filed.copies
    if copies.rows.any(row => rules_out(row.reception, heard)) { continue }
    if has_other_check(filed, heard) or verifies_other_text(filed, heard) { continue }

    is_named = copies.rows.any(row => row.reception.header.shares_number(heard.header))
    overlap = compare(copies, heard)
    if overlap.is_convincing(is_named) {
      is_numbered = copies.serial() is not none
      has_conflict = has_conflicting_tags(copies, heard)
      fits.push(Fit { index, is_named, is_numbered, has_conflict, matches: overlap.matches })
    }
  }

  // An update often differs from the last bulletin by less than the noise does, so similarity alone
  // mustn't choose between numbered bulletins.
  if fits.count(fit => fit.is_numbered) > 1 {
    fits.retain(fit => fit.is_named or not fit.is_numbered)
  }

  // This comes last, since a tag in the text is too weak a sign to choose between bulletins.
  fits.retain(fit => not fit.has_conflict)

  fits.max_by(fit => (fit.is_named, fit.is_numbered, fit.matches))?.index
}

// Two pieces of one sending are different parts of its text, however alike they look.
fn rules_out(kept: Reception, heard: Reception) -> Bool {
  kept.sending == heard.sending or kept.header.contradicts(heard.header)
}

// A changed text has a wholly different check, so this keeps an update apart under its old number.
fn has_other_check(filed: Dossier, heard: Reception) -> Bool {
  own = heard.check() else return false
  checks = filed.checks()
  not checks.is_empty() and not checks.any(other => other.resembles(own))
}

// Now and then, two texts have checks that resemble each other.
fn verifies_other_text(filed: Dossier, heard: Reception) -> Bool {
  known = filed.verified else return false
  serial = heard.serial() else return false
  check.matches(serial, heard.text) and check.split(heard.text).0 != known.text
}

// A copy with no header may have what's left of one in its text. A tag that the other side's text
// has too is more likely a mention of another bulletin, and doesn't count.
fn has_conflicting_tags(copies: Grid, heard: Reception) -> Bool {
  var header = copy heard.header
  if header.tags.is_empty() {
    header = headers.first_tags(heard.text)
    header.tags.retain(tag => not copies.rows.any(row => headers.has_tag(row.reception.text, tag)))
  }

  if copies.rows.any(row => not row.reception.header.tags.is_empty()) {
    return copies.rows.any(row => row.reception.header.contradicts(header))
  }

  copies.rows.any(row => {
    var kept = headers.first_tags(row.reception.text)
    kept.tags.retain(tag => not headers.has_tag(heard.text, tag))
    kept.contradicts(header)
  })
}

// How many characters two texts have in common, and their sizes. Those that couldn't be decoded say
// nothing about a text, so they're left out of all three.
data Overlap { matches: Int, shorter: Int, longer: Int }

fn compare(copies: Grid, heard: Reception) -> Overlap {
  text = heard.text.filter(c => c != vote.unreadable)
  var places = copies.ballots()
  places.retain(vote.has_readable)
  size = places.count(ballots => not vote.decide(ballots).is_voted_out())
  matches = align.align(text, heard.edges, places, copies.edges()).count(step => {
    step.place is some(place)
      and step.at is some(at)
      and places[place].any(ballot => ballot.choice == text[at])
  })

  Overlap { matches, shorter: min(size, text.size), longer: max(size, text.size) }
}

// Unrelated bulletins have a few words in common, so a fragment has to match more than that.
const min_fragment = 20

// The text has to be similar even under the same serial number, since numbers get used again.
fn Overlap.is_convincing(self, is_named: Bool) -> Bool {
  size = if is_named or @matches >= min_fragment { @shorter } else { @longer }
  @matches > 0 and 2 * @matches >= size
}
