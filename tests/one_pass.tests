// What a single pass puts on a map, and what it leaves out.

import ./maps {
  Setup, add_sample, arctic, cell_at, contents_of, eight_of, plain_pass, report_of_eight,
  screened_small, small,
}
import /src/grid { CellSize, Grid }
import /src/pass { Pass }
import /src/projection { Length }
import /src/samples { Sample, bow_tie }
import /swaths { Report }

test "a new map is empty" {
  mosaic = small.map_of([])
  expect mosaic.sources() == List<Int?>.filled(576, none)
  expect mosaic.categories(0) == List<u8?>.filled(576, none)
  expect mosaic.brightness(1).all(x => x.is_nan()) and mosaic.view_angles().all(x => x.is_nan())
}

test "a map may have categories alone" {
  var mosaic = Setup { ..small, brightness_layers: 0 }.map_of([])
  _ = bow_tie(5, 4, 2, 0.0).lend(pass => mosaic.add(Pass { ..pass, brightness: [] }))
  expect mosaic.categories(0)[12 * 24 + 12] is not none
}

test "the report counts what was skipped, covered and won" {
  var sample = bow_tie(21, 20, 10, 0.0)
  sample.longitudes[94] = -999.0
  var mosaic = small.map_of([])
  first = add_sample(edit mosaic, sample)
  filled = mosaic.sources().count(source => source is not none)
  expect first
    == Report { skipped_pixels: 1, covered_cells: filled, won_cells: filled, cleared_cells: 0 }
  expect add_sample(edit mosaic, Sample { ..sample, id: -1 }) == Report { ..first, won_cells: 0 }
}

test "a fill value in brightness is averaged as a reading, and NaN isn't" {
  filled = arctic.map_of([Sample { ..plain_pass, brightness: [[250.0, 250.0, 250.0, -999.0]] }])
  expect F64(filled.brightness(0)[cell_at(258, 189)]).is_near(139.442, 0.001)

  missing = arctic.map_of([Sample { ..plain_pass, brightness: [[250.0, 250.0, 250.0, F32.nan()]] }])
  expect eight_of(missing).all(seen => seen.kelvin == 250.0)
}

test "a longitude may be a turn to the west, but is missing beyond 360°" {
  east = Sample { ..plain_pass, longitudes: [370.0, 371.0, 370.0, 371.0] }
  west = Sample { ..plain_pass, longitudes: [-350.0, -349.0, -350.0, -349.0] }
  var mosaic = arctic.map_of([])
  expect add_sample(edit mosaic, east) fails :nothing_placed
  expect add_sample(edit mosaic, west) == report_of_eight(won: 8, cleared: 0)
  expect eight_of(mosaic).all(seen => seen.id == 1)
}

test "scans whose positions are stuck at one place are skipped like ones that are missing" {
  var stuck = bow_tie(11, 16, 4, 0.0), missing = bow_tie(11, 16, 4, 0.0)
  stuck.latitudes[44..132].fill(each(F32(89.87), F32(0.0)))
  stuck.longitudes[44..132].fill(0.0)
  missing.latitudes[44..132].fill(F32.nan())

  var mosaic = small.map_of([])
  expect add_sample(edit mosaic, stuck).skipped_pixels == 88
  expect contents_of(mosaic) == contents_of(small.map_of([missing]))
}

test "a short gap is bridged, unless its rows are kept with their positions missing" {
  var kept = bow_tie(11, 16, 1, 0.0), dropped = bow_tie(11, 16, 1, 0.0)
  kept.latitudes[66..110].fill(F32.nan())
  dropped.latitudes.remove_range(66, 110)
  dropped.longitudes.remove_range(66, 110)
  dropped.angles.remove_range(66, 110)
  dropped.flags.remove_range(66, 110)
  for edit layer in dropped.brightness { layer.remove_range(66, 110) }

  expect small.map_of([dropped]).sources()[12 * 24 + 12] is not none
  expect small.map_of([kept]).sources()[12 * 24 + 12] is none
}

test "any numbers at all give a consistent map, or a refusal" (
  pixels: [(F32, F32, F32); 12],
  cell_size: CellSize,
  max_spacing: Length,
) {
  var sample = bow_tie(4, 6, 3, 0.0)
  sample.scanner.max_spacing = max_spacing
  for at, (latitude, longitude, reading) in pixels {
    sample.latitudes[at] = latitude
    sample.longitudes[at] = longitude
    sample.brightness[1][at] = reading
  }

  grid = Grid { ..small.grid, cell_size, left: 0.0, top: 0.0 }
  var mosaic = Setup { ..each(small, screened_small), grid }.map_of([])
  _ = add_sample(edit mosaic, sample) catch :nothing_placed {}

  (brightness, categories) = (mosaic.brightness(0), mosaic.categories(0))
  shares = mosaic.cloud_shares()
  for cell, source in mosaic.sources() {
    expect if source is none { shares[cell].is_nan() } else { 0.0 <= shares[cell] <= 1.0 }
    expect brightness[cell].is_finite() == (source is not none)
    expect if categories[cell] is some(flag) { sample.flags.has(flag) } else { source is none }
  }
}
