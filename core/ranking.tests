type Place = Int where 0 <= it <= 4
type Costs = List<(Place, u8)> where it.size <= 12

fn tried(changes: [Change], limit: Size) -> List<ChangeSet> {
  var sets = List<ChangeSet>()
  _ = first_match(changes, [], limit, set => {
    sets.push(set)
    false
  })

  sets
}

test "every set of changes comes once, cheapest first" (costs: Costs, few: u8) {
  changes = costs
    .sorted_by(pair => pair.1)
    .map(((place, cost)) => Change { place, choice: none, cost: F64(cost) })

  sets = tried(changes, 4096)
  expect tried(changes, few) == sets.first_items(few)
  expect sets.map(set => set.sum(index => changes[index].cost)).is_sorted()
  for set in sets {
    expect set.is_sorted() and Set.of(set.map(index => changes[index].place)).size == set.size > 0
  }

  var with_empty = 1
  for place in 0..=4 {
    with_empty *= 1 + changes.count(change => change.place == place)
  }

  expect sets.size == Set.of(sets).size == with_empty - 1
}
