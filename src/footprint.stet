// Estimates the patch of the map that each pixel saw, from where its neighbors lie.

import ./bounds { is_ordinary, max_mean_step, max_step }
import ./positions { Position, Positions, Step }
import ./projection { Point }
import ./reach { short_step_has_short_parts }

// An ellipse that reaches from a pixel's center to its neighbors' across and along the track.
pub data Footprint { center: Point, across: Step, along: Step }

pub spec fn Footprint.is_at_most(self, meters: F64) -> Bool {
  @across.is_at_most(meters) and @along.is_at_most(meters)
}

// Whether the pixel has a close neighbor along its row, and another along its column. Where a scan
// has several rows, only its own count.
pub spec fn has_close_neighbors(positions: Positions, row: Int, column: Int) -> Bool {
  (height, spacing) = (positions.scanner.rows_per_scan, positions.scanner.max_spacing)
  is_close_in_row = positions.is_beside(row, column - 1, 0, 1, spacing)
    or positions.is_beside(row, column, 0, 1, spacing)
  is_close_above =
    (height == 1 or row % height != 0) and positions.is_beside(row - 1, column, 1, 0, spacing)
  is_close_below =
    (height == 1 or row % height != height - 1) and positions.is_beside(row, column, 1, 0, spacing)
  is_close_in_row and (is_close_above or is_close_below)
}

// Returns none unless the pixel has a position, and a close neighbor in each direction.
pub inline fn footprint_of(positions: Positions, row: Size, column: Size) -> Footprint? {
  proved require positions.has(row, column)

  claim never panics
  claim (result is not none) == has_close_neighbors(positions, row, column)

  // However wrong its neighbors are, a footprint stays on its own pixel and can't grow long.
  claim if result is some(found) and is_ordinary(positions.scanner.max_spacing) {
    identical(some(found.center), positions.point(row * positions.scanner.columns + column))
      and found.is_at_most(max_mean_step * positions.scanner.max_spacing)
  }

  (columns, spacing) = (positions.scanner.columns, positions.scanner.max_spacing)
  scan = scan_of(positions, row)
  here = positions.at(row, column)
  across = try average(
    if column > 0 { step(positions.at(row, column - 1), here, spacing) } else { none },
    if column + 1 < columns { step(here, positions.at(row, column + 1), spacing) } else { none },
  )

  along = try average(
    if row > scan.first { step(positions.at(row - 1, column), here, spacing) } else { none },
    if row + 1 < scan.end { step(here, positions.at(row + 1, column), spacing) } else { none },
  )

  Footprint { center: Point { x: F64(here.x), y: F64(here.y) }, across, along }
}

// The rows from `first` up to `end`, among which a pixel finds its neighbors along the track.
data Scan { first: Int, end: Int }

// Scans overlap toward the edges of the swath, which is called the bow tie. So the step from one
// scan's last row to the next one's first says nothing about a pixel's size, and may point
// backward.
inline fn scan_of(positions: Positions, row: Size) -> Scan {
  height = positions.scanner.rows_per_scan
  if height == 1 { return Scan { first: 0, end: positions.rows } }
  first = row - row % height
  Scan { first, end: min(first + height, positions.rows) }
}

// Returns none if either position is missing, or they can't be real neighbors.
inline fn step(from: Position, to: Position, spacing: F64) -> Step? {
  claim if result is some(found) and is_ordinary(spacing) {
    found.is_at_most(max_step * spacing) and from.is_known() and to.is_known()
  }

  proof short_step_has_short_parts(from.step_to(to).x, from.step_to(to).y, spacing)
  if from.is_beside(spacing, to) { from.step_to(to) } else { none }
}

inline fn average(before: Step?, after: Step?) -> Step? {
  claim every meters: F64 {
    if is_ordinary(meters)
        and before?.is_at_most(max_step * meters) != false
        and after?.is_at_most(max_step * meters) != false {
      result?.is_at_most(max_mean_step * meters) != false
    }
  }

  some(a) = before else return after
  some(b) = after else return before
  Step { x: (a.x + b.x) / 2.0, y: (a.y + b.y) / 2.0 }
}
