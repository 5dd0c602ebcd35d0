import ./helpers { reception_of }

// Files a copy from a new sending.
fn Shelf.hear(edit self, sketch: Str) -> Bulletin {
  latest =
    @bulletins.flat_map(filed => filed.copies.rows.map(row => row.reception.sending)).max() else 0
  @file(reception_of(sketch, latest + 1))
}

fn Shelf.id_for(edit self, sketch: Str) -> Int { @hear(sketch).id }

test "a bulletin keeps its id when its serial number arrives" {
  var shelf = Shelf.new(4, 4)
  first = shelf.hear("BOJL WATER")
  expect shelf.id_for("8 8|STAY HOME") == 2
  second = shelf.hear("7 7|BOIL WATER")
  expect (first.id, first.copies) == (1, 1) and first.serial is none
  expect (second.id, second.copies) == (1, 2) and second.serial == 7
}

test "a full shelf forgets the bulletin that has gone unheard the longest" {
  var shelf = Shelf.new(2, 4), ids = List<Int>()
  for serial in [1, 2, 1, 3, 1, 2] { ids.push(shelf.id_for("{serial} {serial}|BOIL WATER")) }
  expect ids == [1, 2, 1, 3, 1, 4]
}

test "a full bulletin forgets its oldest copy" {
  var shelf = Shelf.new(1, 2)
  for sketch in ["7 7|BOJL WATER", "7 7|BOIL WATER"] { _ = shelf.id_for(sketch) }
  mended = shelf.hear("7 7|BOIL WATER")
  expect mended.copies == 2 and mended.marked_text() == "BOIL WATER"
}

test "unnumbered copies never push out the last numbered one" {
  var shelf = Shelf.new(1, 2)
  _ = shelf.id_for("7 7|BOIL WATER")
  for _ in 0..3 { expect shelf.hear("BOIL WATER").serial == 7 }
}
