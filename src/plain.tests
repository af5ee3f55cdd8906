// Checks the tiled resampler against a slow, plain one that tries every pixel in every cell. They
// share only the projection, which is tested against published examples.

import ./grid { Grid }
import ./projection { Pole }
import ./resample { resample }
import ./samples { Sample, bow_tie, polar_grid }
import ./scene { Scene }
import ./screen { CloudScreen, Screen }

data Vector { x: F64, y: F64 }

fn minus(a: Vector, b: Vector) -> Vector { Vector { x: a.x - b.x, y: a.y - b.y } }
fn cross(a: Vector, b: Vector) -> F64 { a.x * b.y - a.y * b.x }
fn length(a: Vector) -> F64 { a.x.hypot(a.y) }

fn place(sample: Sample, grid: Grid, row: Int, column: Int) -> Vector? {
  if row < 0 or not (0 <= column < sample.scanner.columns) { return none }
  at = row * sample.scanner.columns + column
  point = try grid.projection.locate(F64(try sample.latitudes.get(at)), F64(sample.longitudes[at]))
  Vector { x: F64(F32(point.x)), y: F64(F32(point.y)) }
}

// The mean step to the pixel's real neighbors, in one direction and its opposite.
fn spacing(sample: Sample, grid: Grid, row: Int, column: Int, down: Int, right: Int) -> Vector? {
  here = try place(sample, grid, row, column)
  height = sample.scanner.rows_per_scan
  var steps = List<Vector>()
  for sign in [-1, 1] {
    there = place(sample, grid, row + sign * down, column + sign * right) else continue
    is_same_scan = height == 1 or (row + sign * down) / height == row / height
    if is_same_scan and 0.0 < length(minus(there, here)) < sample.scanner.max_spacing {
      steps.push(if sign == 1 { minus(there, here) } else { minus(here, there) })
    }
  }

  if steps.is_empty() { return none }
  Vector { x: steps.sum(s => s.x) / F64(steps.size), y: steps.sum(s => s.y) / F64(steps.size) }
}

fn is_stray(sample: Sample, grid: Grid, row: Int, column: Int) -> Bool {
  height = sample.scanner.rows_per_scan
  [before, here, after] = [-height, 0, height].filter_map(down => {
    place(sample, grid, row + down, column)
  }) else return false

  limit = F64(height) * sample.scanner.max_spacing
  nearest = min(length(minus(here, before)), length(minus(here, after)))
  nearest >= limit > length(minus(after, before)) / 2.0 > 0.0
}

fn meters_to(sample: Sample, grid: Grid, row: Int, column: Int, down: Int) -> F64? {
  length(minus(try place(sample, grid, row, column), try place(sample, grid, row + down, column)))
}

// The scans with a row in which a quarter of the pixels are strays that lie out of line.
fn suspect_scans(sample: Sample, grid: Grid) -> Set<Int> {
  (columns, height) = (sample.scanner.columns, sample.scanner.rows_per_scan)
  var counts = Map<Int, Int>()
  for pixel in 0..sample.latitudes.size {
    (row, column) = (pixel / columns, pixel % columns)
    if not is_stray(sample, grid, row, column) { continue }

    sides = [(row - height, 2 * height), (row - height, height), (row, height)].filter_map(
      ((from, down)) => meters_to(sample, grid, from, column, down)
    )
    if sides[0] < min(sides[1], sides[2]) { counts.increment(row) }
  }

  Set.of(counts.filter_map((row, count) => {
    if F64(count) / F64(columns) >= 0.25 { row / height } else { none }
  }))
}

fn is_on_track(sample: Sample, grid: Grid, row: Int, column: Int) -> Bool {
  height = sample.scanner.rows_per_scan
  limit = F64(height) * sample.scanner.max_spacing
  [-2, -1, 0].any(first => [first, first + 1].all(scan => {
    meters_to(sample, grid, row + scan * height, column, height) is some(apart) and apart < limit
  }))
}

data Spot { pixel: Size, center: Vector, across: Vector, along: Vector }

fn has_reading(sample: Sample, pixel: Size) -> Bool {
  sample.brightness.any(layer => layer[pixel].is_finite())
}

fn spot_of(sample: Sample, grid: Grid, suspects: Set<Int>, pixel: Size) -> Spot? {
  if not has_reading(sample, pixel) { return none }
  if not (0.0 <= sample.angles[pixel] <= 90.0) { return none }
  (row, column) = (pixel / sample.scanner.columns, pixel % sample.scanner.columns)
  if is_stray(sample, grid, row, column) { return none }
  is_suspect = suspects.has(row / sample.scanner.rows_per_scan)
  if is_suspect and not is_on_track(sample, grid, row, column) { return none }
  Spot {
    pixel,
    center: try place(sample, grid, row, column),
    across: try spacing(sample, grid, row, column, 0, 1),
    along: try spacing(sample, grid, row, column, 1, 0),
  }
}

// Works in meters and by cross products, where the real code inverts a matrix in cells.
fn weight(spot: Spot, grid: Grid, cell: Size) -> F64 {
  x = grid.left + (F64(cell % grid.columns) + 0.5) * grid.cell_size
  y = grid.top - (F64(cell / grid.columns) + 0.5) * grid.cell_size
  offset = minus(Vector { x, y }, spot.center)
  blur = 0.75 * grid.cell_size
  (u, v) = (spot.across, spot.along)
  distance = cross(offset, u).powi(2) + cross(offset, v).powi(2) + (blur * length(offset)).powi(2)
  rim = cross(u, v).powi(2) + (blur * length(u)).powi(2) + (blur * length(v)).powi(2) + blur.powi(4)
  max(1.0 - distance / rim, 0.0).powi(4)
}

// `cloud` has the flags that the screen lists, or is none if there's no screen.
fn expect_same(sample: Sample, grid: Grid, cloud: List<u8>?) {
  suspects = suspect_scans(sample, grid)
  spots = List
    .filled_by(sample.latitudes.size, at => spot_of(sample, grid, suspects, at))
    .filter_map(s => s)
  cloudy = sample.flags.map(flag => cloud?.has(flag) == true)
  screen = cloud.map(values => Screen.new(CloudScreen { layer: 0, values }))
  coverage = sample.lend(pass => resample(Scene.new(pass, grid, screen)))
  expect coverage.placed_pixels == spots.size
  expect coverage.placed_pixels + coverage.skipped_pixels
    == List.filled_by(sample.latitudes.size, at => at).count(at => has_reading(sample, at))

  var found = Map<Int, (Int, Int)>()
  for which, patch in coverage.patches {
    for at, hit in patch.hits { found[hit.cell] = (which, at) }
  }

  for cell in 0..grid.cell_count() {
    reaching =
      spots.map(spot => (spot.pixel, weight(spot, grid, cell))).filter(pair => pair.1 > 0.0)
    expect found.has(cell) == not reaching.is_empty()
    (which, at) = found.get(cell) else continue

    hit = coverage.patches[which].hits[at]
    heaviest = reaching.first_where(pair => pair.0 == hit.pixel) else panic("it doesn't reach")
    expect reaching.all(pair => pair.1 <= heaviest.1 + 1e-9)
    expect F64(hit.angle) == (F64(sample.angles[hit.pixel]) * 100.0).round()

    found_cloud = coverage.patches[which].cloud(at)
    expect found_cloud.is_cloudy == cloudy[hit.pixel]
    share =
      reaching.filter(pair => cloudy[pair.0]).sum(pair => pair.1) / reaching.sum(pair => pair.1)
    expect 0.0 <= found_cloud.share <= 1.0 and F64(found_cloud.share).is_near(share, 1e-6)
    if reaching.all(pair => not cloudy[pair.0]) { expect found_cloud.share == 0.0 }
    if reaching.all(pair => cloudy[pair.0]) { expect found_cloud.share == 1.0 }

    averaged = reaching.filter(pair => cloudy[hit.pixel] or not cloudy[pair.0])
    for layer, readings in sample.brightness {
      value = coverage.patches[which].brightness[layer][at]
      known = averaged.filter(pair => readings[pair.0].is_finite())
      expect value.is_nan() == known.is_empty()
      if known.is_empty() { continue }

      mean = known.sum(pair => pair.1 * F64(readings[pair.0])) / known.sum(pair => pair.1)
      expect F64(value).is_near(mean, 1e-4)
      expect known.any(pair => readings[pair.0] <= value)
        and known.any(pair => readings[pair.0] >= value)
    }
  }
}

type Damage =
  | no_position
  | shifted(i8)
  | shifted_scan(u8)
  | stuck(u8)
  | repeated_row
  | no_reading(Bool)
  | no_readings
  | no_angle

// One of bow_tie's flags, divided by 10.
type Flag = u8 where it <= 3

type Extent = Size where 2 <= it <= 20
type ScanHeight = Size where 1 <= it <= 5

test "it agrees with the plain version" (
  columns: Extent,
  rows: Extent,
  rows_per_scan: ScanHeight,
  pole: Pole,
  heading: u8,
  coarseness: u8,
  shift: i8,
  damages: List<(u16, Damage)>,
  cloud: (Flag, Flag),
) {
  var sample = bow_tie(columns, rows, rows_per_scan, F64(heading) * 1.4).around(pole)
  for (number, damage) in damages {
    at = Int(number) % sample.latitudes.size
    match damage {
      :no_position => sample.latitudes[at] = -999.0
      :shifted(amount) => sample.latitudes[at] -= F32(amount) / 1000.0
      :shifted_scan(amount) => {
        scan_size = rows_per_scan * columns
        for other, edit latitude in sample.latitudes {
          if other / scan_size == at / scan_size { latitude *= 1.0 - F32(amount) / 20_000.0 }
        }
      }
      :stuck(count) => {
        for other in at..min(at + Int(count), sample.latitudes.size) {
          sample.repeat_position(at, other)
        }
      }
      :repeated_row => {
        for other in max(at - at % columns, columns)..at - at % columns + columns {
          sample.repeat_position(other - columns, other)
        }
      }
      :no_reading(is_first) => sample.brightness[Int(is_first)][at] = F32.nan()
      :no_readings => {
        for edit layer in sample.brightness { layer[at] = F32.nan() }
      }
      :no_angle => sample.angles[at] = F32.nan()
    }
  }

  centered = polar_grid(18, 301.7 + 20.0 * F64(coarseness), pole)
  grid = Grid { ..centered, rows: 13, left: centered.left + 97.3 * F64(shift) }
  expect_same(sample, grid, none)
  expect_same(sample, grid, [10 * cloud.0, 10 * cloud.1])
}

test "it agrees on a pass of several blocks and a grid of several tiles" {
  cloud: List<u8>? = if each(true, false) { [10, 30] } else { none }
  expect_same(bow_tie(35, 36, 10, 52.0), polar_grid(30, 1900.0), cloud)
}
