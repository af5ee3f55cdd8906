// When a pass is refused, and when one that wins nothing is accepted all the same.

import ./maps { Setup, add_sample, arctic, contents_of, four_pixels, plain_pass, small }
import /src/grid { Grid }
import /src/pass { Pass, Scanner }
import /src/projection { Method, Pole, Projection, wgs84 }
import /src/samples { Sample, bow_tie, polar_grid }
import /swaths { Report }

test "a refused pass changes nothing, and can be sent again" {
  var mosaic = small.map_of([bow_tie(5, 4, 2, 0.0)])
  before = contents_of(mosaic)
  good = Sample { ..bow_tie(9, 8, 2, 45.0), id: 1 }
  var in_kilometers = copy good
  in_kilometers.scanner.max_spacing = 6.0
  unknown = List.filled(good.latitudes.size, F32(-999.0))

  expect add_sample(edit mosaic, in_kilometers) fails :nothing_placed
  good.lend(pass => {
    expect mosaic.add(Pass { ..pass, latitudes: unknown }) fails :nothing_placed
    expect mosaic.add(Pass { ..pass, id: 0 }) fails :duplicate_id(0)
    expect mosaic.add(Pass { ..pass, categories: [] }) fails :wrong_layers(2, 1)
    expect mosaic.add(Pass { ..pass, latitudes: pass.latitudes[1..] }) fails :partial_row
    expect mosaic.add(Pass { ..pass, longitudes: [] }) fails :wrong_size(:longitudes)
    expect contents_of(mosaic) == before
    expect mosaic.add(pass).won_cells > 0
  })
}

test "a pass with several mistakes is refused for each in turn, until all are mended" {
  var mosaic = arctic.map_of([plain_pass])
  plain_pass.lend(sound => {
    var pass = Pass {
      ..sound,
      categories: [],
      latitudes: sound.latitudes[..3],
      longitudes: sound.longitudes[..2],
      scanner: Scanner { ..sound.scanner, max_spacing: 50.0 },
    }

    expect mosaic.add(pass) fails :duplicate_id(1)
    pass.id = 2
    expect mosaic.add(pass) fails :wrong_layers(1, 1)
    pass.categories = sound.categories
    expect mosaic.add(pass) fails :partial_row
    pass.latitudes = sound.latitudes
    expect mosaic.add(pass) fails :wrong_size(:longitudes)
    pass.longitudes = sound.longitudes
    expect mosaic.add(pass) fails :nothing_placed
    pass.scanner = sound.scanner
    expect mosaic.add(pass).won_cells == 8
  })
}

test "a pass that's empty or misses the grid is accepted" {
  var mosaic = Setup { ..small, grid: Grid { ..small.grid, left: 100_000.0 } }.map_of([])
  report = add_sample(edit mosaic, bow_tie(5, each(0, 4), 2, 0.0))
  expect report == Report { skipped_pixels: 0, covered_cells: 0, won_cells: 0, cleared_cells: 0 }
  expect contents_of(mosaic) == contents_of(small.map_of([]))
}

// Far-off passes, whose pixels the map stretches apart.

// The README's pass, with these latitudes and a reading in every pixel.
fn readme_pass(latitudes: [F32]) -> Sample {
  Sample {
    ..four_pixels(4711, 0, 0.0, [250.0, 252.0, 260.0, 271.0], [0, 0, 4, 4]),
    latitudes,
    angles: [0.0, 2.0, 0.0, 2.0],
  }
}

// The whole of EASE-Grid 2.0, whose corners reach far into the other hemisphere.
fn ease_grid(pole: Pole) -> Grid {
  projection = Projection { method: :equal_area, pole, central_longitude: 0.0, ellipsoid: wgs84 }
  Grid { ..polar_grid(720, 25_000.0), projection }
}

fn report_of_skipping(pixels: Int) -> Report {
  Report { skipped_pixels: pixels, covered_cells: 0, won_cells: 0, cleared_cells: 0 }
}

test "a pass over the other pole is accepted, and paints nothing" {
  (seen, mapped) = each((Pole.north, Pole.south), (Pole.south, Pole.north))
  var mosaic = Setup { ..small, grid: polar_grid(24, 1500.0, mapped) }.map_of([])
  var sample = bow_tie(20, 20, 10, 0.0).around(seen)

  // The other pole is stretched around the map's rim, so only the larger lets pixels be neighbors.
  sample.scanner.max_spacing = each(6000.0, 2_000_000.0)
  report = add_sample(edit mosaic, sample)
  expect report.covered_cells == 0 and contents_of(mosaic) == contents_of(small.map_of([]))
}

test "a pass over the other pole is accepted with one corrupt latitude" {
  var mosaic = arctic.map_of([])
  expect add_sample(edit mosaic, readme_pass([80.0, -80.0, -80.2, -80.2])) == report_of_skipping(4)
}

type Latitude = Int where -89 <= it <= 89

test "on a grid near its pole, a sound pass is accepted wherever on Earth it lies" (
  latitude: Latitude,
  longitude: i8,
  method: Method,
  pole: Pole,
) {
  // Its pixels are 1.1 km apart on the ground.
  var sample = bow_tie(3, 3, 1, 0.0)
  sample.scanner.max_spacing = 2500.0
  for at in 0..9 {
    eastward = 0.01 * F64(at % 3) / F64(latitude).to_radians().cos()
    sample.latitudes[at] = F32(F64(latitude) + 0.01 * F64(at / 3))
    sample.longitudes[at] = F32(F64(longitude) + eastward)
  }

  wide = polar_grid(24, 250_000.0)
  grid = Grid { ..wide, projection: Projection { ..wide.projection, method, pole } }
  var mosaic = Setup { ..small, grid }.map_of([])
  report = add_sample(edit mosaic, sample)
  expect report.skipped_pixels == 0 or report.covered_cells == 0
}

test "a sound pass in a corner of EASE-Grid is accepted, and takes its id" {
  pole = each(Pole.all)
  sign: F32 = if pole is :north { -1.0 } else { 1.0 }
  var sample = readme_pass([60.0 * sign, 60.0 * sign, 59.8 * sign, 59.8 * sign])
  sample.longitudes = [45.0, 45.4, 45.0, 45.4]

  var mosaic = Setup { grid: ease_grid(pole) }.map_of([])
  expect add_sample(edit mosaic, sample) == report_of_skipping(4)
  expect add_sample(edit mosaic, sample) fails :duplicate_id(4711)

  sample.scanner.max_spacing = 200_000.0
  expect add_sample(edit mosaic, Sample { ..sample, id: 1 })
    == Report { skipped_pixels: 0, covered_cells: 18, won_cells: 18, cleared_cells: 0 }
}

test "a skipped pass is refused if it's half in the map's hemisphere, nowhere, or in kilometers" {
  var mosaic = arctic.map_of([])
  expect add_sample(edit mosaic, readme_pass([80.0, 80.0, -80.2, -80.2])) fails :nothing_placed
  expect add_sample(edit mosaic, readme_pass([80.0, -999.0, -80.2, -80.2])) fails :nothing_placed
  expect add_sample(edit mosaic, readme_pass([-999.0; 4])) fails :nothing_placed

  var in_kilometers = readme_pass([80.0, 80.0, 80.2, 80.2])
  in_kilometers.scanner.max_spacing = 50.0
  expect add_sample(edit mosaic, in_kilometers) fails :nothing_placed
}

test "a position counts toward the three quarters even if its pixel has no reading" {
  nan = F32.nan()
  far_off = Sample {
    ..plain_pass,
    latitudes: [80.0, -80.0, -80.2, -80.2],
    brightness: [[250.0, nan, nan, nan]],
  }

  half_near = Sample {
    ..plain_pass,
    latitudes: [80.0, 80.0, -80.2, -80.2],
    brightness: [[nan, nan, 250.0, 250.0]],
  }

  var mosaic = arctic.map_of([])
  expect add_sample(edit mosaic, half_near) fails :nothing_placed
  expect add_sample(edit mosaic, far_off) == report_of_skipping(1)
}

// Each that's a position lies on the northern EASE-Grid, but for the other pole.
table Whereabouts | latitude: F32 | longitude: F32 {
  near_side       | 0.001         | 45.0
  equator         | 0.0           | 45.0
  far_side        | -0.001        | 45.0
  other_pole      | -90.0         | 360.0
  no_latitude     | -999.0        | 45.0
  no_longitude    | -60.0         | F32.nan()
}

test "a skipped pass is accepted just if three quarters of its positions are past the equator" {
  pole = each(Pole.all)
  places = List.filled_by(4, _ => each(Whereabouts.all))
  var sample = readme_pass(places.map(place => place.latitude))
  sample.longitudes = places.map(place => place.longitude)
  sample.angles.fill(F32.nan())
  positions = places.count(place => place is not :no_latitude | :no_longitude)
  opposite = places.count(place => place is :far_side | :other_pole)

  grid = Grid { ..ease_grid(pole), cell_size: 9_000_000.0, columns: 2, rows: 2 }
  var mosaic = Setup { grid }.map_of([])
  if opposite >= 3 or (opposite == positions and positions > 0) {
    expect add_sample(edit mosaic, sample.around(pole)) == report_of_skipping(4)
  } else {
    expect add_sample(edit mosaic, sample.around(pole)) fails :nothing_placed
  }
}
