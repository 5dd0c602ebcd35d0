// Goes through the sets of changes that can be made to a reading, cheapest first. It makes one pass
// for each total cost. A queue would save those passes, but wouldn't fit in a small heap.

// Another choice at one place. The higher its cost, the less likely it is. Costs are floating point
// because a set's total then can't overflow, which the proof that `push` never panics relies on.
pub data Change { place: Size, choice: Char?, cost: F64 }

// The indexes of some changes, rising, with at most one change for any place.
pub type ChangeSet = List<Size>

pub spec fn are_below(set: [Size], size: Int) -> Bool {
  every index in set { index < size }
}

// Tries the sets in `first`, and then the cheapest others that aren't empty, up to `limit` in all.
// The changes have to be in order of cost.
pub fn first_match(
  changes: [Change],
  first: [ChangeSet],
  limit: Size,
  is_match: fn([Size]) -> Bool,
) -> ChangeSet? {
  for set in first.first_items(limit) {
    if is_match(set) { return set }
  }

  // Each pass meets a new set, and each set that it meets has had a try or gets one. So neither
  // loop runs out before the tries do.
  var tries = first.size, budget = (try changes.first()).cost
  for _ in 0..limit {
    var pass = Pass { budget }
    for _ in 0..limit {
      invariant are_below(pass.set, changes.size)

      if tries >= limit { return none }

      cost = pass.advance(changes) else break
      if cost < budget or first.has(pass.set) { continue }
      if is_match(pass.set) { return pass.set }
      tries += 1
    }

    budget = try pass.next_budget
  }

  none
}

// Walks through the sets that are within a budget, and notes the least cost that's over it.
data Pass { budget: F64, set: ChangeSet = [], next_budget: F64? = none }

// Moves to the next set in dictionary order, and returns its cost.
fn Pass.advance(edit self, changes: [Change]) -> F64? {
  proved require are_below(@set, changes.size)
  claim are_below(@set, changes.size)

  var from = @set.last().map(index => index + 1) else 0
  loop {
    decreases @set.size

    if first_free(changes, @set, from) is some(index) {
      cost = @set.sum(used => changes[used].cost) + changes[index].cost
      if cost <= @budget {
        @set.push(index)
        return cost
      }

      @next_budget = min(cost, @next_budget else cost)
    }

    from = (try @set.pop()) + 1
  }
}

// Returns the first change from `from` on whose place the set hasn't used.
fn first_free(changes: [Change], set: [Size], from: Size) -> Size? {
  proved require are_below(set, changes.size)

  for index in from..changes.size {
    if set.all(used => changes[used].place != changes[index].place) { return index }
  }

  none
}
