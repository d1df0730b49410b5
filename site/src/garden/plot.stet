// The ground that the lawn covers, in millimeters. It's divided into cells. Each of the first worms
// has one to itself at the start, but a hatchling's burrow may be anywhere.
import shading { Vec2, vec2 }
import ../rules/body { Spot, units_per_millimeter }

pub const columns = 60
pub const rows = 36
const cell_millimeters = 90
pub const cell_size: F32 = F32(cell_millimeters)
pub const size: Vec2 = vec2(cell_size * columns, cell_size * rows)
pub const middle: Vec2 = size / 2

pub fn has(spot: Spot) -> Bool {
  cell = cell_millimeters * units_per_millimeter
  0 <= spot.x <= columns * cell and 0 <= spot.y <= rows * cell
}

// The nearest place that's at least half a cell inside the lawn's edge.
pub fn keep_inside(at: Vec2) -> Vec2 {
  margin = vec2(cell_size, cell_size) / 2
  at.max(margin).min(size - margin)
}

// Cells are numbered in rows, from the top left.
pub fn center_of(cell: Int) -> Vec2 {
  (column, row) = (cell % columns, cell / columns)
  (vec2(F32(column), F32(row)) + 0.5) * cell_size
}
