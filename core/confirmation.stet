// Marks the quantities that aren't confirmed. That's the same for every bulletin, whether or not
// it's verified.

import ./bulletin { Bulletin, Quantity }
import ./marks { Letter }
import ./quantities

pub fn mark_unconfirmed(letters: [Letter], found: [Quantity]) -> List<Letter> {
  claim result.map(letter => letter.value) == letters.map(letter => letter.value)
  claim every at, letter in result {
    letter.is_doubtful == (letters[at].is_doubtful or is_unconfirmed_at(found, at))
  }

  List.filled_by(letters.size, at => Letter {
    value: letters[at].value,
    is_doubtful: letters[at].is_doubtful
      or found.any(quantity => not quantity.is_confirmed and quantity.start <= at < quantity.end),
  })
}

pub spec fn is_unconfirmed_at(found: [Quantity], at: Int) -> Bool {
  any quantity in found {
    not quantity.is_confirmed and quantity.start <= at < quantity.end
  }
}

// No quantity is just part of a number. All of it is marked, or none of it if it's confirmed.
pub spec fn has_whole_quantities(mended: Bulletin) -> Bool {
  text = mended.letters.map(letter => letter.value)
  every quantity in mended.quantities {
    quantities.is_whole(text, quantity.start, quantity.end)
      and every at in quantity.start..quantity.end {
        mended.letters[at].is_doubtful != quantity.is_confirmed
      }
  }
}

// Each digit is either marked or part of a confirmed quantity.
pub spec fn has_no_unchecked_digit(mended: Bulletin) -> Bool {
  every at, letter in mended.letters {
    if quantities.is_digit(letter.value) and not letter.is_doubtful {
      any quantity in mended.quantities {
        quantity.is_confirmed and quantity.start <= at < quantity.end
      }
    }
  }
}
