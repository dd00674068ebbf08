fn is_in_square(cell: Cell, column: Int, row: Int, side: Int) -> Bool {
  column <= cell % columns < column + side and row <= cell / columns < row + side
}

expect find(_ => true) == Unswept { patches: [], scattered_cells: 0 }
expect find(_ => false).patches.map(it => hectares(it.cells)) == [240.0]

test "patches are listed by size, and specks are only counted" {
  found = find(cell => {
    not (is_in_square(cell, 77, 0, 3)
      or is_in_square(cell, 10, 38, 5)
      or is_in_square(cell, 40, 9, 2))
  })

  expect found.scattered_cells == 4
  expect found.patches == [
    Patch { cells: 25, heart: Point { x: 312.5, y: 1012.5 }, is_enclosed: true },
    Patch { cells: 9, heart: Point { x: 1962.5, y: 37.5 }, is_enclosed: false },
  ]
  expect found.patches.map(it => it.whereabouts()) == ["southwest", "northeast"]
}

test "patches don't join at a corner, or round the field's edge" {
  expect find(cell => not (is_in_square(cell, 5, 5, 3) or is_in_square(cell, 8, 8, 3))).patches.size
    == 2
  expect find(cell => 0 < cell % columns < columns - 1).patches.size == 2
}

test "every unswept cell is counted once, and each heart is unswept" (squares: List<(u8, u8, u8)>) {
  swept = List.filled_by(cell_count, cell => {
    squares.any(((column, row, side)) => is_in_square(cell, column / 3, row / 5, side / 6))
  })

  found = find(cell => swept[cell])
  expect found.patches.sum(it => it.cells) + found.scattered_cells == swept.count(it => not it)
  expect not found.patches.any(it => swept[sweep.cell_at(it.heart)])
}
