// Shows that a grid's width is bounded, by counting the places that each row can use.

part of grid

pub proof fn is_always_compact(copies: Grid) {
  about copies.is_compact()
  claim copies.is_compact()

  rows_use_few_places(copies.rows, copies.width)
}

proof fn rows_use_few_places(rows: [Row], width: Size) {
  require are_lined_up(rows, width)
  claim range_list(0, width).count(place => is_used(rows, place))
    <= rows.sum(row => row.reception.text.size)

  if rows.last() is some(row) {
    rows_use_few_places(rows[..rows.size - 1], width)
    row_uses_few_places(row, width, row.reception.text.size)
    one_more_row(rows, width)
  }
}

proof fn one_more_row(rows: [Row], end: Size) {
  require rows.size > 0

  spec places = range_list(0, end)
  claim places.count(place => is_used(rows, place))
    <= places.count(place => is_used(rows[..rows.size - 1], place))
      + places.count(place => rows[rows.size - 1].is_present_at(place))

  if end > 0 { one_more_row(rows, end - 1) }
}

proof fn row_uses_few_places(row: Row, end: Size, size: Size) {
  require end <= row.positions.size and rises_to(row.positions[..end], size)
  claim range_list(0, end).count(place => row.is_present_at(place)) <= size

  if end > 0 {
    row_uses_few_places(row, end - 1, row.positions[end - 1] else size)
  }
}
