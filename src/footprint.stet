// Estimates the patch of the map that each pixel saw, from where its neighbors lie.

import parallel
import ./pass { Pass, Scanner }
import ./projection { Point, Projection, Projector }

// From one pixel to the next, in meters on the map.
pub data Step { x: F64, y: F64 }

// An ellipse that reaches from a pixel's center to its neighbors' across and along the track.
pub data Footprint { center: Point, across: Step, along: Step }

// A Point in half the memory, and as precise as the latitudes it came from. NaN if it's missing.
data Position { x: F32, y: F32 }

// A pass's pixels, placed on the map.
pub type Swath { scanner: Scanner, rows: Size, positions: List<Position> }

pub fn Swath.new(pass: Pass, projection: Projection) -> Swath {
  projector = Projector.new(projection)
  positions = parallel.filled_by(pass.latitudes.size, pixel => {
    match projector.locate(F64(pass.latitudes[pixel]), F64(pass.longitudes[pixel])) {
      some(point) => Position { x: F32(point.x), y: F32(point.y) }
      none => Position { x: F32.nan(), y: F32.nan() }
    }
  })

  Swath { scanner: pass.scanner, rows: pass.rows(), positions }
}

// The rows from `first` up to `end`, among which a pixel finds its neighbors along the track.
pub data Scan { first: Int, end: Int }

// Scans overlap toward the edges of the swath, which is called the bow tie. So the step from one
// scan's last row to the next one's first says nothing about a pixel's size, and may point
// backward.
pub fn Swath.scan_of(self, row: Size) -> Scan {
  if @scanner.rows_per_scan == 1 { return Scan { first: 0, end: @rows } }
  first = row - row % @scanner.rows_per_scan
  Scan { first, end: min(first + @scanner.rows_per_scan, @rows) }
}

// Returns none unless the pixel has a position, and a close neighbor in each direction.
pub inline fn Swath.footprint(self, scan: Scan, row: Size, column: Size) -> Footprint? {
  columns = @scanner.columns
  pixel = row * columns + column
  here = @positions[pixel]
  across = try average(
    if column > 0 { @step(@positions[pixel - 1], here) } else { none },
    if column + 1 < columns { @step(here, @positions[pixel + 1]) } else { none },
  )

  along = try average(
    if row > scan.first { @step(@positions[pixel - columns], here) } else { none },
    if row + 1 < scan.end { @step(here, @positions[pixel + columns]) } else { none },
  )

  Footprint { center: Point { x: F64(here.x), y: F64(here.y) }, across, along }
}

// Returns none if either position is missing, or they're too far apart to be real neighbors.
inline fn Swath.step(self, from: Position, to: Position) -> Step? {
  x = F64(to.x) - F64(from.x)
  y = F64(to.y) - F64(from.y)
  if x * x + y * y < @scanner.max_spacing * @scanner.max_spacing { Step { x, y } } else { none }
}

inline fn average(before: Step?, after: Step?) -> Step? {
  some(a) = before else return after
  some(b) = after else return before
  Step { x: (a.x + b.x) / 2.0, y: (a.y + b.y) / 2.0 }
}
