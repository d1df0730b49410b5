// Finds the leaves near a place without looking at all of them.
import shading { Vec2 }
import ../rules/ledger { LeafId }
import ./plot { cell_size, columns, rows }

pub type Cells { contents: List<List<LeafId>> }

pub fn Cells.new() -> Cells {
  Cells { contents: List.filled(columns * rows, List<LeafId>()) }
}

fn column_of(at: Vec2) -> Int { (at.x / cell_size).to_int_clamped(0, columns - 1) }

fn row_of(at: Vec2) -> Int { (at.y / cell_size).to_int_clamped(0, rows - 1) }

pub fn cell_of(at: Vec2) -> Int { row_of(at) * columns + column_of(at) }

pub fn Cells.clear(edit self) {
  for edit cell in @contents { cell.clear() }
}

pub fn Cells.add(edit self, id: LeafId, at: Vec2) { @contents[cell_of(at)].push(id) }

// Every leaf whose middle is within one cell's width of a place, and some that are farther.
pub fn Cells.near(self, at: Vec2) -> List<LeafId> {
  var found = List<LeafId>()
  for row in max(row_of(at) - 1, 0)..min(row_of(at) + 2, rows) {
    for column in max(column_of(at) - 1, 0)..min(column_of(at) + 2, columns) {
      found.extend(@contents[row * columns + column])
    }
  }

  found
}
