import ./vector { Vector }

test "the edge of the glass is where it's drawn" {
  expect glass.cell_at(Vector { x: -360.0, y: -260.0 }) == Cell { column: 0, row: 0 }
  expect glass.cell_at(Vector { x: 359.9, y: 259.9 }) == Cell { column: 719, row: 519 }
  for (x, y) in [(-360.1, 0.0), (360.0, 0.0), (0.0, -260.1), (0.0, 260.0), (F64.nan(), 0.0)] {
    expect glass.cell_at(Vector { x, y }) is none
  }
}

test "a spot's center is in its own cell" (spot: Spot) {
  expect glass.cell_at(spot.center()) == Cell { column: spot.column, row: spot.row }
}

test "a grain lands on the glass or goes off the edge" {
  var sand = Sand(5)
  sand.drop_grain(Cell { column: 7, row: 3 })
  sand.drop_grain(Cell { column: 7, row: 3 })
  sand.drop_grain(none)
  expect (sand.in_funnel, sand.on_glass, sand.off_edge, sand.total) == (2, 2, 1, 5)
  expect sand.rows[3][7] == 2
}

test "a spot counts the grains on its rim, and not those in the corners round it" {
  var sand = Sand(10)
  for (column, row) in [(2, 2), (2, 2), (7, 2), (5, 6), (0, 0), (6, 6), (8, 2), (2, 8)] {
    if sand.in_funnel > 0 { sand.drop_grain(Cell { column, row }) }
  }

  expect sand.grains_in(Spot { column: 2, row: 2, radius: 5 }) == 5
}
