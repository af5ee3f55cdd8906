// Estimates the patch of the map that each pixel saw, from where its neighbors lie.

import parallel
import ./pass { Pass, Scanner }
import ./projection { Point, Projection, Projector }
import ./reach { is_ordinary, short_step_has_short_parts }

// From one pixel to the next, in meters on the map.
pub data Step { x: F64, y: F64 }

inline fn Step.is_zero(self) -> Bool { @x == 0.0 and @y == 0.0 }

pub spec fn Step.is_at_most(self, meters: F64) -> Bool { @x.abs() <= meters and @y.abs() <= meters }

// An ellipse that reaches from a pixel's center to its neighbors' across and along the track.
pub data Footprint { center: Point, across: Step, along: Step }

pub spec fn Footprint.is_at_most(self, meters: F64) -> Bool {
  @across.is_at_most(meters) and @along.is_at_most(meters)
}

// A Point in half the memory, and as precise as the latitudes it came from. NaN if it's missing.
data Position { x: F32, y: F32 }

// A pass's pixels, placed on the map.
pub type Swath { scanner: Scanner, rows: Size, positions: List<Position> }
  claim @positions.size == @rows * @scanner.columns

pub spec fn Swath.has_shape_of(self, pass: Pass) -> Bool {
  identical(@scanner, pass.scanner) and @rows == pass.rows()
}

pub spec fn Swath.has(self, row: Int, column: Int) -> Bool {
  0 <= row < @rows and 0 <= column < @scanner.columns
}

pub fn Swath.point(self, pixel: Int) -> Point? { (try @positions.get(pixel)).point() }

fn Position.point(self) -> Point? {
  if @is_known() { Point { x: F64(@x), y: F64(@y) } } else { none }
}

// Where the pixel's latitude and longitude lie on the map, to the precision of an F32.
pub spec fn place_of(pass: Pass, projection: Projection, pixel: Int) -> Point? {
  (latitude, longitude) = (try pass.latitudes.get(pixel), try pass.longitudes.get(pixel))
  point = try projection.locate(F64(latitude), F64(longitude))
  Position { x: F32(point.x), y: F32(point.y) }.point()
}

pub spec fn Swath.places(self, pass: Pass, projection: Projection) -> Bool {
  opaque

  every pixel in 0..pass.latitudes.size {
    identical(@point(pixel), place_of(pass, projection, pixel))
  }
}

pub fn Swath.new(pass: Pass, projection: Projection) -> Swath {
  proved require pass.is_whole()

  claim result.has_shape_of(pass) and result.places(pass, projection)

  projector = Projector.new(projection)
  positions = parallel.filled_by(pass.latitudes.size, pixel => {
    match projector.locate(F64(pass.latitudes[pixel]), F64(pass.longitudes[pixel])) {
      some(point) => Position { x: F32(point.x), y: F32(point.y) }
      none => Position { x: F32.nan(), y: F32.nan() }
    }
  })

  Swath { scanner: pass.scanner, rows: pass.rows(), positions }
}

// The rows from `first` up to `end`, among which a pixel finds its neighbors along the track.
data Scan { first: Int, end: Int }

// Scans overlap toward the edges of the swath, which is called the bow tie. So the step from one
// scan's last row to the next one's first says nothing about a pixel's size, and may point
// backward.
inline fn Swath.scan_of(self, row: Size) -> Scan {
  if @scanner.rows_per_scan == 1 { return Scan { first: 0, end: @rows } }
  first = row - row % @scanner.rows_per_scan
  Scan { first, end: min(first + @scanner.rows_per_scan, @rows) }
}

// Whether the pixel exists, and so does the one this far on from it, and they lie this close.
spec fn Swath.is_near(self, row: Int, column: Int, down: Int, right: Int, meters: F64) -> Bool {
  0 <= row <= row + down < @rows
    and 0 <= column <= column + right < @scanner.columns
    and @position(row, column).is_within(meters, @position(row + down, column + right))
}

// Whether the two lie this close, and yet at different places.
spec fn Swath.is_beside(self, row: Int, column: Int, down: Int, right: Int, meters: F64) -> Bool {
  @is_near(row, column, down, right, meters)
    and not @position(row, column).step_to(@position(row + down, column + right)).is_zero()
}

// NOTES.md's rule for which pixels have a footprint.
spec fn Swath.is_believable(self, row: Int, column: Int) -> Bool {
  (height, spacing) = (@scanner.rows_per_scan, @scanner.max_spacing)
  is_close_in_row =
    @is_beside(row, column - 1, 0, 1, spacing) or @is_beside(row, column, 0, 1, spacing)
  is_close_in_scan = ((height == 1 or row % height != 0)
      and @is_beside(row - 1, column, 1, 0, spacing))
    or ((height == 1 or row % height != height - 1) and @is_beside(row, column, 1, 0, spacing))
  is_close_in_row
    and is_close_in_scan
    and not @is_stray_by_rule(row, column)
    and (not @is_suspect_by_rule(row / height) or @is_on_track_by_rule(row, column))
}

spec fn Swath.max_scan_spacing_by_rule(self) -> F64 {
  F64(@scanner.rows_per_scan) * @scanner.max_spacing
}

spec fn Swath.joins_next_scan_by_rule(self, row: Int, column: Int) -> Bool {
  @is_near(row, column, @scanner.rows_per_scan, 0, @max_scan_spacing_by_rule())
}

spec fn Swath.is_stray_by_rule(self, row: Int, column: Int) -> Bool {
  height = @scanner.rows_per_scan
  @is_beside(row - height, column, 2 * height, 0, 2.0 * @max_scan_spacing_by_rule())
    and not @joins_next_scan_by_rule(row - height, column)
    and not @joins_next_scan_by_rule(row, column)
}

spec fn Swath.is_on_track_by_rule(self, row: Int, column: Int) -> Bool {
  height = @scanner.rows_per_scan
  [row - 2 * height, row - height, row].any(first => {
    @joins_next_scan_by_rule(first, column) and @joins_next_scan_by_rule(first + height, column)
  })
}

spec fn Swath.is_suspect_by_rule(self, scan: Int) -> Bool {
  height = @scanner.rows_per_scan
  any row in scan * height..scan * height + height { @is_wrong_row_by_rule(row) }
}

spec fn Swath.is_wrong_row_by_rule(self, row: Int) -> Bool {
  opaque

  claim if result { 0 <= row < @rows }

  columns = range_list(0, @scanner.columns)
  0 <= row < @rows
    and 4 * columns.count(column => @has(row, column) and @is_out_of_line(row, column))
      >= columns.size
}

spec fn Swath.is_out_of_line_by_rule(self, row: Int, column: Int) -> Bool {
  if not @is_stray_by_rule(row, column) { return false }

  before = @position(row - @scanner.rows_per_scan, column)
  after = @position(row + @scanner.rows_per_scan, column)
  before.squared_distance(after) < before.squared_distance(@position(row, column))
    and before.squared_distance(after) < @position(row, column).squared_distance(after)
}

// Returns none unless the pixel has a position, and a close neighbor in each direction, and isn't
// a stray. In a suspect scan, it has to be on the track too.
pub inline fn Swath.footprint(self, row: Size, column: Size, suspect_scans: [Bool]) -> Footprint? {
  proved require @has(row, column), @has_suspect_scans(suspect_scans)

  claim never panics
  claim (result is not none) == @is_believable(row, column)

  // However wrong its neighbors are, a footprint stays on its own pixel and can't grow long.
  claim if result is some(found) and is_ordinary(@scanner.max_spacing) {
    identical(some(found.center), @point(row * @scanner.columns + column))
      and found.is_at_most(1.002 * @scanner.max_spacing)
  }

  if @is_stray(row, column) { return none }
  if suspect_scans[row / @scanner.rows_per_scan] and not @is_on_track(row, column) { return none }

  scan = @scan_of(row)
  here = @position(row, column)
  across = try average(
    if column > 0 { @step(@position(row, column - 1), here) } else { none },
    if column + 1 < @scanner.columns { @step(here, @position(row, column + 1)) } else { none },
  )

  along = try average(
    if row > scan.first { @step(@position(row - 1, column), here) } else { none },
    if row + 1 < scan.end { @step(here, @position(row + 1, column)) } else { none },
  )

  Footprint { center: Point { x: F64(here.x), y: F64(here.y) }, across, along }
}

// A scan whose positions are all wrong together has close neighbors within itself. But the scans
// before and after it give it away, if they follow on from each other and it's near neither. A gap
// in reception never looks like that, since a real scan lies between the two.
inline fn Swath.is_stray(self, row: Size, column: Size) -> Bool {
  height = @scanner.rows_per_scan
  if row < height or row + height >= @rows { return false }

  (here, spacing) = (@position(row, column), @max_scan_spacing())
  (before, after) = (@position(row - height, column), @position(row + height, column))
  not before.is_within(spacing, here)
    and not here.is_within(spacing, after)
    and before.is_beside(2.0 * spacing, after)
}

// For each scan, whether it's suspect. A wrong pixel isn't a stray if either of the two that it's
// compared with is missing or wrong too, so the strays elsewhere in its scan have to give it away.
pub fn Swath.suspect_scans(self) -> List<Bool> {
  claim never panics
  claim @has_suspect_scans(result)

  parallel.filled_by(@rows.ceil_div(@scanner.rows_per_scan), scan => @is_suspect(scan))
}

pub spec fn Swath.has_suspect_scans(self, scans: [Bool]) -> Bool {
  scans.size == @rows.ceil_div(@scanner.rows_per_scan)
    and every scan, is_suspect in scans { is_suspect == @is_suspect_by_rule(scan) }
}

fn Swath.is_suspect(self, scan: Size) -> Bool {
  proved require scan * @scanner.rows_per_scan < @rows

  claim never panics
  claim result == @is_suspect_by_rule(scan)

  first = scan * @scanner.rows_per_scan
  for row in first..min(first + @scanner.rows_per_scan, @rows) {
    if @is_wrong_row(row) { return true }
  }

  false
}

// It takes a quarter of the row, which is more than scattered bad positions make up, or the real
// pixels that can look like strays where rows overlap.
fn Swath.is_wrong_row(self, row: Size) -> Bool {
  proved require row < @rows

  claim never panics
  claim result == @is_wrong_row_by_rule(row)

  var count = 0
  for column in 0..@scanner.columns {
    if @is_out_of_line(row, column) { count += 1 }
  }

  4 * count >= @scanner.columns
}

// Whether it's a stray that's farther from each of its two than they are from each other. The track
// curves, so a real pixel between two gaps can just be a stray, but it still lies between them.
inline fn Swath.is_out_of_line(self, row: Size, column: Size) -> Bool {
  proved require @has(row, column)

  claim result == @is_out_of_line_by_rule(row, column)

  if not @is_stray(row, column) { return false }

  (height, here) = (@scanner.rows_per_scan, @position(row, column))
  (before, after) = (@position(row - height, column), @position(row + height, column))
  span = before.squared_distance(after)
  before.squared_distance(here) > span and here.squared_distance(after) > span
}

// Whether it's one of three, at the same pixel of successive scans, that follow on from each other.
// Two wouldn't do, since one bad position can land beside a wrong scan.
fn Swath.is_on_track(self, row: Size, column: Size) -> Bool {
  height = @scanner.rows_per_scan
  (is_joined_before, is_joined_after) =
    (@joins_next_scan(row - height, column), @joins_next_scan(row, column))
  (is_joined_before and (is_joined_after or @joins_next_scan(row - 2 * height, column)))
    or (is_joined_after and @joins_next_scan(row + height, column))
}

inline fn Swath.joins_next_scan(self, row: Int, column: Size) -> Bool {
  height = @scanner.rows_per_scan
  if row < 0 or row + height >= @rows { return false }

  @position(row, column).is_within(@max_scan_spacing(), @position(row + height, column))
}

// The same pixels of two successive scans are closer than this, unless one is wrong or there's a
// gap between them.
inline fn Swath.max_scan_spacing(self) -> F64 { F64(@scanner.rows_per_scan) * @scanner.max_spacing }

inline fn Swath.position(self, row: Size, column: Size) -> Position {
  @positions[row * @scanner.columns + column]
}

// Returns none if either position is missing, or they can't be real neighbors.
inline fn Swath.step(self, from: Position, to: Position) -> Step? {
  claim if result is some(step) and is_ordinary(@scanner.max_spacing) {
    step.is_at_most(1.001 * @scanner.max_spacing) and from.is_known() and to.is_known()
  }

  proof short_step_has_short_parts(from.step_to(to).x, from.step_to(to).y, @scanner.max_spacing)
  if from.is_beside(@scanner.max_spacing, to) { from.step_to(to) } else { none }
}

fn Position.is_known(self) -> Bool { @x.is_finite() and @y.is_finite() }

// False if either position is missing.
inline fn Position.is_within(self, meters: F64, other: Position) -> Bool {
  @squared_distance(other) < meters * meters
}

inline fn Position.squared_distance(self, other: Position) -> F64 {
  step = @step_to(other)
  step.x * step.x + step.y * step.y
}

// A position that repeats is stuck or a fill value, and says nothing of how pixels are spaced.
inline fn Position.is_beside(self, meters: F64, other: Position) -> Bool {
  @is_within(meters, other) and not @step_to(other).is_zero()
}

inline fn Position.step_to(self, other: Position) -> Step {
  Step { x: F64(other.x) - F64(@x), y: F64(other.y) - F64(@y) }
}

inline fn average(before: Step?, after: Step?) -> Step? {
  claim every meters: F64 {
    if is_ordinary(meters)
        and before?.is_at_most(1.001 * meters) != false
        and after?.is_at_most(1.001 * meters) != false {
      result?.is_at_most(1.002 * meters) != false
    }
  }

  some(a) = before else return after
  some(b) = after else return before
  Step { x: (a.x + b.x) / 2.0, y: (a.y + b.y) / 2.0 }
}
