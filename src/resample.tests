import ./coverage { Cloud, Hit }
import ./grid { Grid }
import ./projection { Pole }
import ./samples { Sample, bow_tie, polar_grid }
import ./screen { CloudScreen, Screen }

data Cell { hit: Hit, brightness: List<F32>, cloud: Cloud }

fn Coverage.cells(self, grid: Grid) -> List<Cell?> {
  var cells = List<Cell?>.filled(grid.cell_count(), none)
  for patch in @patches {
    for at, hit in patch.hits {
      if cells[hit.cell] is not none { panic("a cell was covered twice") }
      cells[hit.cell] = Cell {
        hit,
        brightness: patch.brightness.map(layer => layer[at]),
        cloud: patch.cloud(at),
      }
    }
  }

  cells
}

fn cells_of(sample: Sample, grid: Grid) -> List<Cell?> {
  sample.lend(pass => resample(Scene.new(pass, grid)).cells(grid))
}

// The center of a cell, in kilometers from the pole.
fn center(grid: Grid, cell: Size) -> (F64, F64) {
  x = grid.left + (F64(cell % grid.columns) + 0.5) * grid.cell_size
  y = grid.top - (F64(cell / grid.columns) + 0.5) * grid.cell_size
  (x / 1000.0, y / 1000.0)
}

test "a swath has no holes and no overspill, and a ramp stays where it was" {
  pole = each(Pole.all)
  heading = each(0.0, 31.0, 135.0)
  rows_per_scan = each(1, 10)
  cell_size = each(400.0, 1000.0, 5000.0)
  grid = polar_grid((80_000.0 / cell_size).to_int() else panic("it's small"), cell_size, pole)
  (sine, cosine) = (heading.to_radians().sin(), heading.to_radians().cos())
  margin = 0.75 * cell_size / 1000.0

  // Its pixels' centers span 60 km across the track, and 39 km along it in the middle.
  for at, found in cells_of(bow_tie(41, 40, rows_per_scan, heading).around(pole), grid) {
    (x, y) = center(grid, at)
    (across, along) = ((x * cosine + y * sine).abs(), (y * cosine - x * sine).abs())
    if across > 32.5 + margin or along > 25.0 + margin { expect found is none }
    if across <= 30.0 and along <= 19.5 { expect found is not none }
    if across <= 30.0 - margin and along <= 19.5 - margin {
      // The bell favors the nearest pixel, which can shift a ramp by up to a third of its width.
      // Where scans overlap, two rows can pull the same way, and it's half.
      pixel_width = 1.0 + 1.5 * min(across / 20.0, 1.0).powi(2)
      shift = if rows_per_scan == 1 { pixel_width / 3.0 } else { pixel_width / 2.0 }
      expect found is some(cell) and F64(cell.brightness[0]).is_near(x, shift)
    }
  }
}

test "a swath whose pixels share their positions in twos has no holes" {
  var paired = bow_tie(20, 20, 1, 0.0)
  for at in 0..400 { paired.repeat_position(at / 40 * 40 + at % 20 / 2 * 2, at) }
  expect cells_of(paired, polar_grid(60, 250.0)).all(found => found is not none)
}

test "an even scene stays exactly even, whatever is missing" {
  level = each(F32(251.37), F32.max_value())
  var sample = bow_tie(21, 20, 10, 20.0)
  for at, edit reading in sample.brightness[0] {
    reading = if at % 7 == 0 { F32.nan() } else { level }
  }

  sample.brightness[1].fill(F32.infinity())

  cells = cells_of(sample, polar_grid(40, 900.0)).filter_map(found => found)
  expect cells.size > 700
  expect cells.all(cell => cell.brightness[0] == level and cell.brightness[1].is_nan())
}

test "a corrupt position is skipped, and paints nothing" {
  var sample = bow_tie(21, 20, 10, 0.0)
  sample.latitudes[94] = 89.5
  grid = polar_grid(130, 1000.0)
  coverage = sample.lend(pass => resample(Scene.new(pass, grid)))
  expect coverage.placed_pixels == 419 and coverage.skipped_pixels == 1
  for at, found in coverage.cells(grid) {
    (x, y) = center(grid, at)
    if x.hypot(y) > 25.0 { expect found is none }
  }
}

test "the size of the tiles makes no difference" {
  sample = bow_tie(41, 40, 10, 31.0)
  grid = Grid { ..polar_grid(50, 1000.0), rows: 37 }
  side = each(1, 7, 64)
  screen = each(none, some(Screen.new(CloudScreen { layer: 0, values: [10, 30] })))
  tiled = sample.lend(pass => resample_in_tiles(Scene.new(pass, grid, screen), side).cells(grid))
  expect tiled == sample.lend(pass => resample(Scene.new(pass, grid, screen)).cells(grid))
}
