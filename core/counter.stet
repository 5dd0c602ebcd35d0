// Numbers sendings and bulletins.

pub fn next(number: Int) -> Int { number.checked_add(1) else ran_out() }

// This is the one panic that the receiver's claims allow. At a million markers a second, it would
// take nearly 300,000 years.
pub fn ran_out() -> never { panic("a counter ran out of numbers") }
