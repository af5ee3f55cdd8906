// Small swaths in straight rows and columns, whose positions a test can then damage.

import ./pass { Scanner }
import ./positions { Position, positions_of }
import ./swath { Swath }

pub data Lattice { scanner: Scanner, positions: List<Position> }

// Its columns lie at `xs`, and its rows at `ys`.
pub fn lattice(xs: [F32], ys: [F32], rows_per_scan: Size = 1) -> Lattice {
  Lattice {
    scanner: Scanner { columns: xs.size, rows_per_scan, max_spacing: 100.0 },
    positions: ys.flat_map(y => xs.map(x => Position { x, y })),
  }
}

// The width and height of the pixel's footprint, or none if it isn't believed.
pub fn Lattice.size_at(self, row: Size, column: Size) -> (F64, F64)? {
  found = try Swath.new(positions_of(@scanner, @positions)).footprint(row, column)
  (found.across.x, found.along.y)
}
