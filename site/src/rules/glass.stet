// The glass is a grid of small square cells, and a grain that lands on it lies in one of them.
import ./vector { Vector }

pub const width = 720
pub const height = 520

pub type Column = Int where 0 <= it < width
pub type Row = Int where 0 <= it < height

pub data Cell { column: Column, row: Row }

const top_left = Vector { x: -F64(width) / 2.0, y: -F64(height) / 2.0 }

// It's none for a place that's past the edge.
pub fn cell_at(place: Vector) -> Cell? {
  column = try (place.x - top_left.x).floor().to_int(0, width - 1)
  row = try (place.y - top_left.y).floor().to_int(0, height - 1)
  Cell { column, row }
}

pub type Radius = Int where 0 <= it <= width

// A round part of the glass, about the middle of one cell.
pub data Spot { column: Column, row: Row, radius: Radius }

pub fn Spot.center(self) -> Vector {
  top_left + Vector { x: F64(@column) + 0.5, y: F64(@row) + 0.5 }
}

pub fn Spot.covers(self, column: Column, row: Row) -> Bool {
  (across, down) = (column - @column, row - @row)
  across * across + down * down <= @radius * @radius
}
