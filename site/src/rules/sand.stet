// Where every grain is. Only this file can move one, so only it has to keep the count right.
import ./glass { Cell, Spot }

// No funnel holds nearly this many. The limit shows that counting them can't overflow.
pub type Grains = Int where 0 <= it <= 1_000_000_000

pub type Sand {
  pub readonly total: Grains,
  pub readonly in_funnel: Grains,
  pub readonly on_glass: Grains,
  pub readonly off_edge: Grains,

  // The number of grains in each cell of the glass.
  pub readonly rows: List<List<Grains>>,
}
  claim @rows.size == glass.height and every cells in @rows { cells.size == glass.width }
  claim @on_glass == @rows.sum(cells => cells.sum())
  // Every grain is in the funnel, on the glass or off the edge.
  claim @in_funnel + @on_glass + @off_edge == @total

// The grains in one cell, or for none, those that are off the edge.
pub spec fn Sand.grains_at(self, place: Cell?) -> Int {
  opaque

  if place is some(cell) { @rows[cell.row][cell.column] } else { @off_edge }
}

pub proof fn is_known_by_its_places(a: Sand, b: Sand) {
  require a.total == b.total
  require every place: Cell? { a.grains_at(place) == b.grains_at(place) }

  claim a == b

  prove a.grains_at(none) == b.grains_at(none)
  prove every row in 0..glass.height { a.rows[row] == b.rows[row] } by {
    prove every column in 0..glass.width { a.rows[row][column] == b.rows[row][column] } by {
      prove a.grains_at(Cell { column, row }) == b.grains_at(Cell { column, row })
    }
  }
}

// A full funnel over clean glass.
pub fn Sand.new(total: Grains) -> Sand {
  claim result.total == total and result.in_funnel == total
  claim every place: Cell? { result.grains_at(place) == 0 }

  rows = List.filled(glass.height, List.filled(glass.width, Grains(0)))
  Sand { total, in_funnel: total, on_glass: 0, off_edge: 0, rows }
}

// One grain leaves the funnel. It lands in a cell, or else goes off the edge.
pub fn Sand.drop_grain(edit self, landing: Cell?) {
  proved require @in_funnel > 0
  claim @total == old @total and @in_funnel == old @in_funnel - 1
  claim @off_edge == old @off_edge + (if landing is none { 1 } else { 0 })
  claim every row in 0..glass.height {
    every column in 0..glass.width {
      added = if landing == some(Cell { column, row }) { 1 } else { 0 }
      @rows[row][column] == old @rows[row][column] + added
    }
  }

  claim every place: Cell? {
    @grains_at(place) == (old self).grains_at(place) + (if landing == place { 1 } else { 0 })
  }

  @in_funnel -= 1
  if landing is some(cell) {
    @rows[cell.row][cell.column] += 1
    @on_glass += 1
  } else {
    @off_edge += 1
  }
}

// Counts the grains that lie in a spot, looking only at the square round it.
pub fn Sand.grains_in(self, spot: Spot) -> Int {
  claim result == range_list(0, glass.height).sum(row => covered_in_row(@rows[row], row, spot))

  var grains = 0
  for row in 0..glass.height { grains += grains_in_row(@rows[row], row, spot) }

  grains
}

fn grains_in_row(cells: [Grains], row: glass.Row, spot: Spot) -> Int {
  proved require cells.size == glass.width
  claim result == covered_in_row(cells, row, spot)

  if (row - spot.row).abs() > spot.radius { return 0 }
  (left, right) =
    (max(spot.column - spot.radius, 0), min(spot.column + spot.radius + 1, cells.size))
  var grains = 0
  for column in left..right {
    invariant grains == range_list(0, column).sum(done => covered(cells, done, row, spot))

    if spot.covers(column, row) { grains += cells[column] }
  }

  // The cells to the right of the square add nothing.
  prove every column in right..cells.size { covered(cells, column, row, spot) == 0 }
  proof sum_bounds(range_list(right, cells.size), column => covered(cells, column, row, spot), 0, 0)
  prove range_list(0, cells.size) == range_list(0, right) + range_list(right, cells.size)
  grains
}

spec fn covered_in_row(cells: [Grains], row: Int, spot: Spot) -> Int {
  range_list(0, cells.size).sum(column => covered(cells, column, row, spot))
}

// A cell's grains count if it's no further from the spot's middle than the radius.
spec fn covered(cells: [Grains], column: Int, row: Int, spot: Spot) -> Int {
  (across, down) = (column - spot.column, row - spot.row)
  if across * across + down * down <= spot.radius * spot.radius {
    cells.get(column) else 0
  } else {
    0
  }
}
