import random
import ./src/composite { LegendEntry }
import ./src/grid { CellSize }
import ./src/pass { Scanner }
import ./src/projection { Length, Method, Pole, Projection, wgs84 }
import ./src/samples { Sample, bow_tie, polar_grid }

const small_grid = polar_grid(24, 1500.0)
const cloud_flags: List<u8> = [10, 30]

fn mosaic_of(samples: [Sample]) -> Mosaic {
  var mosaic = Mosaic.new(small_grid, 2, 1)
  for sample in samples { _ = sample.lend(pass => mosaic.add(pass)) }
  mosaic
}

// All that a caller can read. Floats are given as bits, so that NaN equals NaN.
fn Mosaic.cells(self) -> List<(Int?, u32, u32, u32, u8?)> {
  (sources, angles, flags) = (@sources(), @view_angles(), @categories(0))
  (first, second) = (@brightness(0), @brightness(1))
  List.filled_by(sources.size, at => {
    (sources[at], angles[at].bits(), first[at].bits(), second[at].bits(), flags[at])
  })
}

test "a new map is empty" {
  mosaic = mosaic_of([])
  expect mosaic.sources() == List<Int?>.filled(576, none)
  expect mosaic.categories(0) == List<u8?>.filled(576, none)
  expect mosaic.brightness(1).all(x => x.is_nan()) and mosaic.view_angles().all(x => x.is_nan())
}

test "crossing passes each keep the ground under their own track" {
  mosaic = mosaic_of([
    Sample { ..bow_tie(21, 20, 10, 0.0), id: 1 },
    Sample { ..bow_tie(21, 20, 10, 90.0), id: 2 },
  ])

  sources = mosaic.sources()
  expect sources[5 * 24 + 12] == 1 and sources[12 * 24 + 5] == 2 and sources[0] is none
}

// Few headings and times, so that there are many ties.
type Few = Int where 0 <= it <= 3

test "each cell is what the best pass gives alone, in any order" (
  plans: [(Few, Few); 4],
  turn: Few,
) {
  samples = List.filled_by(4, id => Sample {
    ..bow_tie(11, 12 + 2 * id, 4, F64(plans[id].0) * 50.0),
    id,
    time: Moment.from_seconds(plans[id].1),
  })

  alone = samples.map(sample => mosaic_of([sample]))
  angles = alone.map(mosaic => mosaic.view_angles())
  cells = alone.map(mosaic => mosaic.cells())
  together = mosaic_of(samples[turn..] + samples[..turn].reversed()).cells()
  for at, cell in together {
    covering = [0, 1, 2, 3].filter(id => not angles[id][at].is_nan())
    best = covering.min_by(id => (angles[id][at], -plans[id].1, -id))
    expect cell == cells[best else 0][at] and cell.0 == best
    expect if cell.4 is some(flag) { samples[best else 0].flags.has(flag) } else { best is none }
  }
}

test "a slanted pass fills a hole in a straighter one" {
  var straight = Sample { ..bow_tie(21, 20, 10, 0.0), id: 1 }
  for edit layer in straight.brightness { layer[105..315].fill(F32.nan()) }
  var slanted = Sample { ..bow_tie(21, 20, 10, 0.0), id: 2 }
  slanted.angles.fill(70.0)

  sources = mosaic_of([straight, slanted]).sources()
  expect sources[12 * 24 + 12] == 2 and sources[6 * 24 + 12] == 1
}

test "a straighter pass wins even where it lacks one of the layers" {
  var straight = Sample { ..bow_tie(21, 20, 10, 0.0), id: 1 }
  straight.brightness[1].fill(F32.nan())
  var slanted = Sample { ..bow_tie(21, 20, 10, 0.0), id: 2 }
  slanted.angles.fill(70.0)

  mosaic = mosaic_of([straight, slanted])
  expect mosaic.sources()[12 * 24 + 12] == 1 and mosaic.brightness(1)[12 * 24 + 12].is_nan()
}

test "the report counts what was skipped, covered and won" {
  var sample = bow_tie(21, 20, 10, 0.0)
  sample.longitudes[94] = -999.0
  var mosaic = mosaic_of([])
  first = sample.lend(pass => mosaic.add(pass))
  filled = mosaic.sources().count(source => source is not none)
  expect first
    == Report { skipped_pixels: 1, covered_cells: filled, won_cells: filled, cleared_cells: 0 }
  expect sample.lend(pass => mosaic.add(Pass { ..pass, id: -1 }))
    == Report { ..first, won_cells: 0 }
}

test "scans whose positions are stuck at one place are skipped like ones that are missing" {
  var stuck = bow_tie(11, 16, 4, 0.0), missing = bow_tie(11, 16, 4, 0.0)
  stuck.latitudes[44..132].fill(each(F32(89.87), F32(0.0)))
  stuck.longitudes[44..132].fill(0.0)
  missing.latitudes[44..132].fill(F32.nan())

  var mosaic = mosaic_of([])
  expect stuck.lend(pass => mosaic.add(pass)).skipped_pixels == 88
  expect mosaic.cells() == mosaic_of([missing]).cells()
}

test "a short gap is bridged, unless its rows are kept with their positions missing" {
  var kept = bow_tie(11, 16, 1, 0.0), dropped = bow_tie(11, 16, 1, 0.0)
  kept.latitudes[66..110].fill(F32.nan())
  dropped.latitudes.remove_range(66, 110)
  dropped.longitudes.remove_range(66, 110)
  dropped.angles.remove_range(66, 110)
  dropped.flags.remove_range(66, 110)
  for edit layer in dropped.brightness { layer.remove_range(66, 110) }

  expect mosaic_of([dropped]).sources()[12 * 24 + 12] is not none
  expect mosaic_of([kept]).sources()[12 * 24 + 12] is none
}

test "a pass that's empty or misses the grid is accepted" {
  var mosaic = Mosaic.new(Grid { ..small_grid, left: 100_000.0 }, 2, 1)
  report = bow_tie(5, each(0, 4), 2, 0.0).lend(pass => mosaic.add(pass))
  expect report == Report { skipped_pixels: 0, covered_cells: 0, won_cells: 0, cleared_cells: 0 }
  expect mosaic.cells() == mosaic_of([]).cells()
}

test "a pass over the other pole is accepted, and paints nothing" {
  (seen, mapped) = each((Pole.north, Pole.south), (Pole.south, Pole.north))
  var mosaic = Mosaic.new(polar_grid(24, 1500.0, mapped), 2, 1)
  var sample = bow_tie(20, 20, 10, 0.0).around(seen)

  // The other pole is stretched around the map's rim, so only the larger lets pixels be neighbors.
  sample.scanner.max_spacing = each(6000.0, 2_000_000.0)
  report = sample.lend(pass => mosaic.add(pass))
  expect report.covered_cells == 0 and mosaic.cells() == mosaic_of([]).cells()
}

type Latitude = Int where -89 <= it <= 89

test "on a grid near its pole, a sound pass is accepted wherever on Earth it lies" (
  latitude: Latitude,
  longitude: i8,
  method: Method,
  pole: Pole,
) {
  // Its pixels are 1.1 km apart on the ground.
  var sample = bow_tie(3, 3, 1, 0.0)
  sample.scanner.max_spacing = 2500.0
  for at in 0..9 {
    eastward = 0.01 * F64(at % 3) / F64(latitude).to_radians().cos()
    sample.latitudes[at] = F32(F64(latitude) + 0.01 * F64(at / 3))
    sample.longitudes[at] = F32(F64(longitude) + eastward)
  }

  arctic = polar_grid(24, 250_000.0)
  grid = Grid { ..arctic, projection: Projection { ..arctic.projection, method, pole } }
  var mosaic = Mosaic.new(grid, 2, 1)
  report = sample.lend(pass => mosaic.add(pass))
  expect report.skipped_pixels == 0 or report.covered_cells == 0
}

test "a map may have categories alone" {
  var mosaic = Mosaic.new(small_grid, 0, 1)
  _ = bow_tie(5, 4, 2, 0.0).lend(pass => mosaic.add(Pass { ..pass, brightness: [] }))
  expect mosaic.categories(0)[12 * 24 + 12] is not none
}

test "a refused pass changes nothing, and can be sent again" {
  var mosaic = mosaic_of([bow_tie(5, 4, 2, 0.0)])
  before = mosaic.cells()
  good = Sample { ..bow_tie(9, 8, 2, 45.0), id: 1 }
  var in_kilometers = copy good
  in_kilometers.scanner.max_spacing = 6.0
  unknown = List.filled(good.latitudes.size, F32(-999.0))

  expect in_kilometers.lend(pass => mosaic.add(pass)) fails :nothing_placed
  good.lend(pass => {
    expect mosaic.add(Pass { ..pass, latitudes: unknown }) fails :nothing_placed
    expect mosaic.add(Pass { ..pass, id: 0 }) fails :duplicate_id(0)
    expect mosaic.add(Pass { ..pass, categories: [] }) fails :wrong_layers(2, 1)
    expect mosaic.add(Pass { ..pass, latitudes: pass.latitudes[1..] }) fails :partial_row
    expect mosaic.add(Pass { ..pass, longitudes: [] }) fails :wrong_size(:longitudes)
    expect mosaic.cells() == before
    expect mosaic.add(pass).won_cells > 0
  })
}

test "any numbers at all give a consistent map, or a refusal" (
  pixels: [(F32, F32, F32); 12],
  cell_size: CellSize,
  max_spacing: Length,
) {
  var sample = bow_tie(4, 6, 3, 0.0)
  sample.scanner.max_spacing = max_spacing
  for at, (latitude, longitude, reading) in pixels {
    sample.latitudes[at] = latitude
    sample.longitudes[at] = longitude
    sample.brightness[1][at] = reading
  }

  grid = Grid { ..small_grid, cell_size, left: 0.0, top: 0.0 }
  screen = CloudScreen { layer: 0, values: cloud_flags }
  var mosaic = if each(true, false) {
    Mosaic.new(grid, 2, 1)
  } else {
    Mosaic.screened(grid, 2, 1, screen)
  }

  _ = sample.lend(pass => mosaic.add(pass)) catch :nothing_placed {}

  (brightness, categories) = (mosaic.brightness(0), mosaic.categories(0))
  shares = mosaic.cloud_shares()
  for cell, source in mosaic.sources() {
    expect if source is none { shares[cell].is_nan() } else { 0.0 <= shares[cell] <= 1.0 }
    expect brightness[cell].is_finite() == (source is not none)
    expect if categories[cell] is some(flag) { sample.flags.has(flag) } else { source is none }
  }
}

// The README's grid, and three passes that cover the same 8 cells of it.
const arctic_grid = Grid {
  projection: Projection {
    method: :stereographic(70.0),
    pole: :north,
    central_longitude: -45.0,
    ellipsoid: wgs84,
  },
  left: -3_850_000.0,
  top: 5_850_000.0,
  cell_size: 25_000.0,
  columns: 304,
  rows: 448,
}

fn cell_at(row: Size, column: Size) -> Size { row * 304 + column }

const eight_cells: List<Size> = [
  cell_at(257, 188),
  cell_at(257, 189),
  cell_at(257, 190),
  cell_at(258, 188),
  cell_at(258, 189),
  cell_at(258, 190),
  cell_at(259, 189),
  cell_at(259, 190),
]

fn four_pixels(id: Int, seconds: Int, angle: F32, kelvin: [F32], flags: [u8]) -> Sample {
  Sample {
    id,
    time: Moment.from_seconds(seconds),
    scanner: Scanner { columns: 2, rows_per_scan: 1, max_spacing: 50_000.0 },
    latitudes: [80.0, 80.0, 80.2, 80.2],
    longitudes: [10.0, 11.0, 10.0, 11.0],
    angles: List.filled(4, angle),
    brightness: [copy kelvin],
    flags,
  }
}

const cloud = four_pixels(1, 200, 5.0, [228.0; 4], [4; 4])
const clear = four_pixels(2, 100, 60.0, [255.0; 4], [1; 4])
const mixed = four_pixels(3, 300, 10.0, [250.0, 252.0, 228.0, 230.0], [0, 1, 4, 3])

fn arctic_map(samples: [Sample], values: [u8] = [3, 4]) -> Mosaic {
  var mosaic = Mosaic.screened(arctic_grid, 1, 1, CloudScreen { layer: 0, values })
  for sample in samples { _ = mosaic.add_sample(sample) }
  mosaic
}

fn Mosaic.add_sample(edit self, sample: Sample) -> Report { sample.lend(pass => @add(pass)) }

// The README's pass, with these latitudes and a reading in every pixel.
fn readme_pass(latitudes: [F32]) -> Sample {
  Sample {
    ..four_pixels(4711, 0, 0.0, [250.0, 252.0, 260.0, 271.0], [0, 0, 4, 4]),
    latitudes,
    angles: [0.0, 2.0, 0.0, 2.0],
  }
}

// The whole of EASE-Grid 2.0, whose corners reach far into the other hemisphere.
fn ease_grid(pole: Pole) -> Grid {
  projection = Projection { method: :equal_area, pole, central_longitude: 0.0, ellipsoid: wgs84 }
  Grid { ..polar_grid(720, 25_000.0), projection }
}

fn report_of_skipping(pixels: Int) -> Report {
  Report { skipped_pixels: pixels, covered_cells: 0, won_cells: 0, cleared_cells: 0 }
}

test "a sound pass in a corner of EASE-Grid is accepted, and takes its id" {
  pole = each(Pole.all)
  sign: F32 = if pole is :north { -1.0 } else { 1.0 }
  var sample = readme_pass([60.0 * sign, 60.0 * sign, 59.8 * sign, 59.8 * sign])
  sample.longitudes = [45.0, 45.4, 45.0, 45.4]

  var mosaic = Mosaic.new(ease_grid(pole), 1, 1)
  expect mosaic.add_sample(sample) == report_of_skipping(4)
  expect mosaic.add_sample(sample) fails :duplicate_id(4711)

  sample.scanner.max_spacing = 200_000.0
  expect mosaic.add_sample(Sample { ..sample, id: 1 })
    == Report { skipped_pixels: 0, covered_cells: 18, won_cells: 18, cleared_cells: 0 }
}

test "a pass over the other pole is accepted with one corrupt latitude" {
  var mosaic = Mosaic.new(arctic_grid, 1, 1)
  expect mosaic.add_sample(readme_pass([80.0, -80.0, -80.2, -80.2])) == report_of_skipping(4)
}

test "a skipped pass is refused if it's half in the map's hemisphere, nowhere, or in kilometers" {
  var mosaic = Mosaic.new(arctic_grid, 1, 1)
  expect mosaic.add_sample(readme_pass([80.0, 80.0, -80.2, -80.2])) fails :nothing_placed
  expect mosaic.add_sample(readme_pass([80.0, -999.0, -80.2, -80.2])) fails :nothing_placed
  expect mosaic.add_sample(readme_pass([-999.0; 4])) fails :nothing_placed

  var in_kilometers = readme_pass([80.0, 80.0, 80.2, 80.2])
  in_kilometers.scanner.max_spacing = 50.0
  expect mosaic.add_sample(in_kilometers) fails :nothing_placed
}

// Each that's a position lies on the northern EASE-Grid, but for the other pole.
table Whereabouts | latitude: F32 | longitude: F32 {
  near_side       | 0.001         | 45.0
  equator         | 0.0           | 45.0
  far_side        | -0.001        | 45.0
  other_pole      | -90.0         | 360.0
  no_latitude     | -999.0        | 45.0
  no_longitude    | -60.0         | F32.nan()
}

test "a skipped pass is accepted just if three quarters of its positions are past the equator" {
  pole = each(Pole.all)
  places = List.filled_by(4, _ => each(Whereabouts.all))
  var sample = readme_pass(places.map(place => place.latitude))
  sample.longitudes = places.map(place => place.longitude)
  sample.angles.fill(F32.nan())
  positions = places.count(place => place is not :no_latitude | :no_longitude)
  opposite = places.count(place => place is :far_side | :other_pole)

  grid = Grid { ..ease_grid(pole), cell_size: 9_000_000.0, columns: 2, rows: 2 }
  var mosaic = Mosaic.new(grid, 1, 1)
  if opposite >= 3 or (opposite == positions and positions > 0) {
    expect mosaic.add_sample(sample.around(pole)) == report_of_skipping(4)
  } else {
    expect mosaic.add_sample(sample.around(pole)) fails :nothing_placed
  }
}

data Seen { id: Int, angle: F32, kelvin: F32, flag: u8, share: F32 }

// What each of the eight cells holds. All the others have to be empty.
fn Mosaic.eight(self) -> List<Seen> {
  (sources, angles, kelvin, flags) = (@sources(), @view_angles(), @brightness(0), @categories(0))
  shares = @cloud_shares()
  expect sources.count(source => source is not none) == 8
  expect shares.count(share => not share.is_nan()) == 8
  eight_cells.map(cell => Seen {
    id: sources[cell] else panic("the cell is empty"),
    angle: angles[cell],
    kelvin: kelvin[cell],
    flag: flags[cell] else panic("the cell has no flag"),
    share: shares[cell],
  })
}

const all_cloud = List.filled(8, Seen { id: 1, angle: 5.0, kelvin: 228.0, flag: 4, share: 1.0 })
const all_clear = List.filled(8, Seen { id: 2, angle: 60.0, kelvin: 255.0, flag: 1, share: 0.0 })

fn report_of_eight(won: Int, cleared: Int) -> Report {
  Report { skipped_pixels: 0, covered_cells: 8, won_cells: won, cleared_cells: cleared }
}

test "a clear look beats a cloudy one that's straighter and newer, in either order" {
  var cloud_first = arctic_map([cloud]), clear_first = arctic_map([])
  expect cloud_first.add_sample(clear) == report_of_eight(won: 8, cleared: 8)
  expect clear_first.add_sample(clear) == report_of_eight(won: 8, cleared: 0)
  expect clear_first.add_sample(cloud) == report_of_eight(won: 0, cleared: 0)
  expect cloud_first.eight() == all_clear and clear_first.eight() == all_clear
}

test "with no screen, or one that lists nothing, the straighter cloud wins" {
  var mosaic = if each(true, false) { Mosaic.new(arctic_grid, 1, 1) } else { arctic_map([], []) }
  expect mosaic.add_sample(cloud) == report_of_eight(won: 8, cleared: 0)
  expect mosaic.add_sample(clear) == report_of_eight(won: 0, cleared: 0)
  expect mosaic.eight() == all_cloud.map(seen => Seen { ..seen, share: 0.0 })
}

test "between two clear looks or two cloudy ones, the straighter wins, in any order" {
  var mosaic = arctic_map([cloud])
  expect mosaic.add_sample(mixed) == report_of_eight(won: 5, cleared: 5)
  expect mosaic.eight().map(seen => seen.id) == [1, 1, 3, 1, 3, 3, 3, 3]
  expect mosaic.add_sample(clear) == report_of_eight(won: 3, cleared: 3)
  expect mosaic.eight().map(seen => seen.id) == [2, 2, 3, 2, 3, 3, 3, 3]

  var samples = [cloud, clear, mixed]
  samples.swap(0, each(0..3))
  samples.swap(1, each(1..3))
  expect arctic_map(samples).eight() == mosaic.eight()
}

test "a clear cell averages only its clear pixels, and a cloudy cell all of them" {
  mosaic = if each(true, false) { arctic_map([mixed]) } else { arctic_map([mixed], [4, 3, 4]) }
  (flags, kelvin) = (mosaic.categories(0), mosaic.brightness(0))
  expect flags[cell_at(258, 189)] == 0 and F64(kelvin[cell_at(258, 189)]).is_near(250.729, 0.001)
  expect flags[cell_at(257, 189)] == 3 and F64(kelvin[cell_at(257, 189)]).is_near(230.351, 0.001)

  var unscreened = Mosaic.new(arctic_grid, 1, 1)
  expect unscreened.add_sample(mixed) == report_of_eight(won: 8, cleared: 0)
  expect F64(unscreened.brightness(0)[cell_at(258, 189)]).is_near(244.739, 0.001)
}

test "a cell's cloud share is its cloudy pixels' part of the weight" {
  mosaic = if each(true, false) { arctic_map([mixed]) } else { arctic_map([mixed], [4, 3, 4]) }
  shares = mosaic.cloud_shares()
  expect F64(shares[cell_at(258, 189)]).is_near(0.2713, 0.0001)
  expect F64(shares[cell_at(257, 189)]).is_near(0.9840, 0.0001)
  expect shares[cell_at(257, 188)] == 1.0 and shares[cell_at(259, 189)] == 0.0
  expect shares[cell_at(0, 0)].is_nan()
}

test "the cloud share plays no part in who wins" {
  mosaic = arctic_map([clear, mixed])
  expect mosaic.sources()[cell_at(258, 189)] == mixed.id
  expect mosaic.cloud_shares()[cell_at(258, 189)] > 0.0
}

test "a layer that only cloudy pixels have is missing in a clear cell" {
  var sample = copy mixed
  sample.brightness.push([F32.nan(), F32.nan(), 40.0, 40.0])
  var mosaic = Mosaic.screened(arctic_grid, 2, 1, CloudScreen { layer: 0, values: [3, 4] })
  _ = mosaic.add_sample(sample)

  second = mosaic.brightness(1)
  expect second[cell_at(258, 189)].is_nan() and second[cell_at(257, 189)] == 40.0
  expect mosaic.eight() == arctic_map([mixed]).eight()
}

test "a cell that's won by a look of the same kind isn't cleared" {
  sample = each(cloud, clear)
  var mosaic = arctic_map([sample])
  expect mosaic.add_sample(Sample { ..sample, id: 9 }) == report_of_eight(won: 8, cleared: 0)
}

test "a clear pass with no readings leaves the cloud where it is" {
  var mosaic = arctic_map([cloud])
  expect mosaic.add_sample(Sample { ..clear, brightness: [List.filled(4, F32.nan())] })
    == Report { ..report_of_eight(won: 0, cleared: 0), covered_cells: 0 }
  expect mosaic.eight() == all_cloud
}

test "a clear pass that's refused leaves the cloud where it is" {
  var mosaic = arctic_map([cloud])
  expect mosaic.add_sample(Sample { ..clear, id: 1 }) fails :duplicate_id(1)
  expect mosaic.eight() == all_cloud
}

test "the screen reads only its own layer, even on a map of categories alone" {
  layer = each(0, 1)
  var mosaic = Mosaic.screened(arctic_grid, 0, 2, CloudScreen { layer, values: [4] })
  for (sample, other) in [(cloud, clear), (clear, cloud)] {
    categories = [sample.flags[..], other.flags[..]]
    _ = sample.lend(pass => mosaic.add(Pass { ..pass, brightness: [], categories }))
  }

  expect mosaic.sources()[cell_at(258, 189)] == if layer == 0 { clear.id } else { cloud.id }
}

fn screened_mosaic_of(samples: [Sample]) -> Mosaic {
  var mosaic = Mosaic.screened(small_grid, 2, 1, CloudScreen { layer: 0, values: cloud_flags })
  for sample in samples { _ = mosaic.add_sample(sample) }
  mosaic
}

fn Mosaic.cloudy_cells(self) -> List<Bool> { @categories(0).map(flag => flag == 10 or flag == 30) }

fn Mosaic.clear_cells(self) -> List<Bool> { @categories(0).map(flag => flag == 0 or flag == 20) }

// A pass that's half cloudy, and lacks a quarter of its readings in each layer.
fn patchy_pass(id: Size, heading: Few, seconds: Few, seed: u16) -> Sample {
  var sample = bow_tie(11, 12 + 2 * id, 4, F64(heading) * 50.0), rng = random.new(seed)
  for at, edit flag in sample.flags {
    flag = u8(10 * rng.below(4))
    for edit layer in sample.brightness {
      if rng.below(4) == 0 { layer[at] = F32.nan() }
    }
  }

  Sample { ..sample, id, time: Moment.from_seconds(seconds) }
}

test "a cell goes to the best clear look, or else is as it would be with no screen" (
  plans: [(Few, Few, u16); 4],
  turn: Few,
) {
  samples = List.filled_by(4, id => patchy_pass(id, plans[id].0, plans[id].1, plans[id].2))
  alone = samples.map(sample => screened_mosaic_of([sample]))
  (angles, cells) = (alone.map(mosaic => mosaic.view_angles()), alone.map(mosaic => mosaic.cells()))
  shares = alone.map(mosaic => mosaic.cloud_shares())
  seen_clear = samples.map(sample => mosaic_of([sample]).clear_cells())
  unscreened = mosaic_of(samples).cells()

  together = screened_mosaic_of(samples[turn..] + samples[..turn].reversed())
  together_shares = together.cloud_shares()
  for at, cell in together.cells() {
    clear_looks = [0, 1, 2, 3].filter(id => seen_clear[id][at])
    best = clear_looks.min_by(id => (angles[id][at], -plans[id].1, -id))
    expect cell == if best is some(id) { cells[id][at] } else { unscreened[at] }
    expect (cell.0 is none) == (unscreened[at].0 is none)
    expect if cell.0 is some(id) {
      together_shares[at] == shares[id][at]
    } else {
      together_shares[at].is_nan()
    }
  }
}

test "what a cloudy pixel reads makes no difference to a clear cell" (
  heading: Few,
  seed: u16,
  reading: F32,
) {
  sample = patchy_pass(0, heading, 0, seed)
  var changed = copy sample
  for at, flag in sample.flags {
    // A pixel with no reading covers nothing, so each one has to keep a reading, or keep none.
    if not cloud_flags.has(flag) or not sample.brightness[0][at].is_finite() { continue }
    changed.brightness[0][at] = if reading.is_finite() { reading } else { F32.max_value() }
    changed.brightness[1][at] = reading
  }

  mosaic = screened_mosaic_of([sample])
  (before, after) = (mosaic.cells(), screened_mosaic_of([changed]).cells())
  expect before != after and mosaic.clear_cells().has(true)
  for at, is_clear in mosaic.clear_cells() {
    if is_clear { expect before[at] == after[at] }
  }
}

test "the report counts the cells whose flags turned clear, and otherwise ignores cloud" (
  plans: [(Few, Few, u16); 3],
) {
  var mosaic = screened_mosaic_of([]), unscreened = mosaic_of([])
  for id, (heading, seconds, seed) in plans {
    var sample = patchy_pass(id, heading, seconds, seed)
    sample.latitudes[Int(seed) % 100] = F32.nan()
    was_cloudy = mosaic.cloudy_cells()
    report = mosaic.add_sample(sample)

    is_clear = mosaic.clear_cells()
    cleared = List.filled_by(is_clear.size, at => was_cloudy[at] and is_clear[at])
    expect report == Report {
      ..unscreened.add_sample(sample),
      won_cells: mosaic.sources().count(source => source == id),
      cleared_cells: cleared.count(is_cleared => is_cleared),
    }
  }
}

test "a tie in weight between a clear pixel and a cloudy one goes as it does with no screen" {
  // Each pixel of the second scan lies exactly on one of the first.
  var sample = bow_tie(5, 4, 2, 0.0)
  for at in 0..10 { sample.repeat_position(at, at + 10) }
  (first, second) = each((u8(0), u8(10)), (u8(10), u8(0)))
  sample.flags = List.filled(10, first) + List.filled(10, second)

  mosaic = screened_mosaic_of([sample])
  expect mosaic.categories(0) == mosaic_of([sample]).categories(0)
  shares = mosaic.cloud_shares().filter(share => not share.is_nan())
  expect not shares.is_empty() and shares.all(share => share == 0.5)
}

// A byte for each cell of the README's grid: these in the eight cells, and `elsewhere` in the rest.
fn arctic_bytes(eight: [u8; 8], elsewhere: u8) -> List<u8> {
  var bytes = List.filled(136_192, elsewhere)
  for at, cell in eight_cells { bytes[cell] = eight[at] }
  bytes
}

test "as bytes, a layer has its flags in the filled cells, and the fill value in the rest" {
  var mosaic = arctic_map([])
  expect mosaic.category_bytes(0, 255) == List.filled(136_192, u8(255))

  _ = mosaic.add_sample(cloud)
  _ = mosaic.add_sample(mixed)
  expect mosaic.category_bytes(0, 200) == arctic_bytes([4, 4, 1, 4, 0, 1, 0, 0], elsewhere: 200)

  _ = mosaic.add_sample(clear)
  expect mosaic.category_bytes(0, 200) == arctic_bytes([1, 1, 1, 1, 0, 1, 0, 0], elsewhere: 200)
}

test "the fill value may be one that filled cells have" {
  expect arctic_map([cloud, mixed]).category_bytes(0, 0)
    == arctic_bytes([4, 4, 1, 4, 0, 1, 0, 0], elsewhere: 0)
}

test "each category layer is read as its own bytes" {
  var mosaic = Mosaic.new(arctic_grid, 1, 2)
  categories = [cloud.flags[..], clear.flags[..]]
  _ = cloud.lend(pass => mosaic.add(Pass { ..pass, categories }))
  expect mosaic.category_bytes(0, 255) == arctic_bytes([4; 8], elsewhere: 255)
  expect mosaic.category_bytes(1, 255) == arctic_bytes([1; 8], elsewhere: 255)
}

fn entry_of(id: Int, seconds: Int, cells: Int) -> LegendEntry {
  LegendEntry { id, time: Moment.from_seconds(seconds), cells }
}

// The three are the cells where Mixed is cloudy, and the five are those where it's clear.
fn arctic_sources(three: u8, five: u8, legend: [LegendEntry]) -> SourceBytes {
  bytes = arctic_bytes([three, three, five, three, five, five, five, five], elsewhere: 0)
  SourceBytes { bytes, legend }
}

test "a new map has an empty legend, and every cell's byte is 0" {
  expect arctic_map([]).source_bytes()
    == SourceBytes { bytes: List.filled(136_192, u8(0)), legend: [] }
}

test "a pass that won nothing isn't in the legend" {
  var mosaic = Mosaic.new(arctic_grid, 1, 1)
  for sample in [cloud, clear, mixed] { _ = mosaic.add_sample(sample) }
  expect mosaic.source_bytes() == arctic_sources(three: 1, five: 1, legend: [entry_of(1, 200, 8)])
  expect mosaic.category_bytes(0, 255) == arctic_bytes([4; 8], elsewhere: 255)
}

test "the legend lists the oldest pass first, and reading again gives the same" {
  mosaic = arctic_map([cloud, mixed])
  for _ in 0..2 {
    expect mosaic.source_bytes()
      == arctic_sources(three: 1, five: 2, legend: [entry_of(1, 200, 3), entry_of(3, 300, 5)])
    expect mosaic.category_bytes(0, 200) == arctic_bytes([4, 4, 1, 4, 0, 1, 0, 0], elsewhere: 200)
  }
}

test "a pass that has lost all its cells leaves the legend, in any order" {
  var samples = [cloud, mixed, clear]
  samples.swap(0, each(0..3))
  samples.swap(1, each(1..3))
  var mosaic = arctic_map(samples[..2])
  _ = mosaic.source_bytes()
  _ = mosaic.add_sample(samples[2])

  expect mosaic.source_bytes()
    == arctic_sources(three: 1, five: 2, legend: [entry_of(2, 100, 3), entry_of(3, 300, 5)])
  expect mosaic.category_bytes(0, 200) == arctic_bytes([1, 1, 1, 1, 0, 1, 0, 0], elsewhere: 200)
}

test "of two passes with the same time, the lower id is listed first" {
  mosaic = arctic_map([
    Sample { ..cloud, id: 5_000_000_000 },
    Sample { ..mixed, id: -7, time: cloud.time },
  ])

  legend = [entry_of(-7, 200, 5), entry_of(5_000_000_000, 200, 3)]
  expect mosaic.source_bytes() == arctic_sources(three: 2, five: 1, legend: legend)
}

test "a pass that has no readings, or is refused, isn't in the legend" {
  var mosaic = arctic_map([cloud, Sample { ..clear, brightness: [List.filled(4, F32.nan())] }])
  expect mosaic.add_sample(Sample { ..mixed, id: 1 }) fails :duplicate_id(1)
  expect mosaic.source_bytes() == arctic_sources(three: 1, five: 1, legend: [entry_of(1, 200, 8)])
}

test "a map with no category layers has a legend" {
  var mosaic = Mosaic.new(arctic_grid, 1, 0)
  _ = cloud.lend(pass => mosaic.add(Pass { ..pass, categories: [] }))
  expect mosaic.source_bytes() == arctic_sources(three: 1, five: 1, legend: [entry_of(1, 200, 8)])
}

// A small pass that lies far from those with other ids, from 0 to 319.
fn lone_pass(id: Size) -> Sample {
  (latitude, longitude) = (F32(66 + 2 * (id / 40)), F32(9 * (id % 40)))
  Sample {
    ..cloud,
    id,
    latitudes: [latitude, latitude, latitude + 0.2, latitude + 0.2],
    longitudes: [longitude, longitude + 0.5, longitude, longitude + 0.5],
  }
}

test "255 passes can be numbered, and a 256th is refused only while they all hold cells" {
  var mosaic = arctic_map(List.filled_by(255, id => lone_pass(id)))
  full = mosaic.source_bytes()
  expect full.legend.map(entry => entry.id) == List.filled_by(255, id => id)
  expect full.bytes
    == mosaic.sources().map(source => if source is some(id) { u8(id + 1) } else { 0 })

  // A pass that takes all of another's cells takes its place among the 255.
  expect mosaic.add_sample(Sample { ..lone_pass(0), id: 1000 }).won_cells == full.legend[0].cells
  expect mosaic.source_bytes().legend.last()?.id == 1000

  won = mosaic.add_sample(lone_pass(255)).won_cells
  expect mosaic.source_bytes() fails TooManySources { passes: 256 }
  expect won > 0 and mosaic.sources().count(source => source == 255) == won
  expect mosaic.category_bytes(0, 9) == mosaic.categories(0).map(flag => flag else 9)

  // This one has two scans, which displace two passes.
  (first, second) = (lone_pass(1), lone_pass(255))
  _ = mosaic.add_sample(Sample {
    ..four_pixels(1001, 200, 5.0, [228.0; 8], [4; 8]),
    latitudes: first.latitudes + second.latitudes,
    longitudes: first.longitudes + second.longitudes,
    angles: first.angles + second.angles,
  })

  expect mosaic.source_bytes().legend.size == 255
}

// What the bytes and the legend should be, worked out from the list of ids.
fn renumber(sources: [Int?], samples: [Sample]) -> SourceBytes {
  var expected = SourceBytes { bytes: List.filled(sources.size, u8(0)), legend: [] }
  for sample in samples.sorted_by(sample => sample.id).sorted_by(sample => sample.time) {
    cells = sources.count(source => source == sample.id)
    if cells == 0 { continue }

    expected.legend.push(LegendEntry { id: sample.id, time: sample.time, cells })
    for cell, source in sources {
      if source == sample.id { expected.bytes[cell] = u8(expected.legend.size) }
    }
  }

  expected
}

test "after each pass the bytes agree with the lists, and neither order nor reading changes them" (
  plans: [(Few, Few, u16); 5],
  is_screened: Bool,
  fill: u8,
  seed: u16,
) {
  var samples = List.filled_by(5, id => patchy_pass(id, plans[id].0, plans[id].1, plans[id].2))
  unread = if is_screened { screened_mosaic_of(samples) } else { mosaic_of(samples) }

  var rng = random.new(seed)
  rng.shuffle(edit samples)
  var mosaic = if is_screened { screened_mosaic_of([]) } else { mosaic_of([]) }
  for sample in samples {
    _ = mosaic.add_sample(sample)
    image = mosaic.source_bytes()
    expect image == renumber(mosaic.sources(), samples)
    expect image.legend.sum(entry => entry.cells) == image.bytes.count(byte => byte != 0)
    expect mosaic.category_bytes(0, fill) == mosaic.categories(0).map(flag => flag else fill)
  }

  expect mosaic.cells() == unread.cells() and mosaic.source_bytes() == unread.source_bytes()
  expect mosaic.category_bytes(0, fill) == unread.category_bytes(0, fill)
}

// The README's four positions, seen at 10°.
const plain_pass = four_pixels(1, 0, 10.0, [250.0; 4], [0; 4])

// Its cloudy pixels have been blanked, as many products do.
const blanked = four_pixels(1, 0, 10.0, [250.0, 252.0, F32.nan(), F32.nan()], [0, 1, 4, 3])

test "the screen misses cloudy pixels whose brightness is blanked" {
  var mosaic = arctic_map([])
  report = mosaic.add_sample(blanked)
  expect report.skipped_pixels == 0 and report.covered_cells == 6

  cell = cell_at(257, 189)
  expect mosaic.categories(0)[cell] == 1 and mosaic.cloud_shares()[cell] == 0.0
  expect F64(mosaic.brightness(0)[cell]).is_near(252.0, 0.001)
  expect mosaic.sources()[cell_at(257, 188)] is none and mosaic.sources()[cell_at(258, 188)] is none
}

test "a layer that's never missing brings back a blanked pixel's flag and weight" {
  var sample = copy blanked
  sample.brightness.push([0.0, 0.0, 0.0, 0.0])
  var mosaic = Mosaic.screened(arctic_grid, 2, 1, CloudScreen { layer: 0, values: [3, 4] })
  expect mosaic.add_sample(sample).covered_cells == 8

  (flags, kelvin, shares) = (mosaic.categories(0), mosaic.brightness(0), mosaic.cloud_shares())
  (mostly, wholly, partly) = (cell_at(257, 189), cell_at(257, 188), cell_at(258, 189))
  expect flags[mostly] == 3 and F64(kelvin[mostly]).is_near(252.0, 0.001)
  expect F64(shares[mostly]).is_near(0.9840, 0.0001)
  expect flags[wholly] == 3 and kelvin[wholly].is_nan() and shares[wholly] == 1.0
  expect flags[partly] == 0 and F64(kelvin[partly]).is_near(250.729, 0.001)
  expect F64(shares[partly]).is_near(0.2713, 0.0001)
}

test "a pass that overlaps itself is averaged, and its straighter look only wins as its own pass" {
  slanted = four_pixels(1, 0, 60.0, [250.0; 4], [0; 4])
  straight = four_pixels(2, 0, 5.0, [270.0; 4], [0; 4])
  both = Sample {
    ..slanted,
    scanner: Scanner { ..slanted.scanner, rows_per_scan: 2 },
    latitudes: slanted.latitudes + straight.latitudes,
    longitudes: slanted.longitudes + straight.longitudes,
    angles: slanted.angles + straight.angles,
    brightness: [slanted.brightness[0] + straight.brightness[0]],
    flags: slanted.flags + straight.flags,
  }

  var together = Mosaic.new(arctic_grid, 1, 1), apart = Mosaic.new(arctic_grid, 1, 1)
  expect together.add_sample(both).skipped_pixels == 0
  expect together.eight().all(seen => F64(seen.kelvin).is_near(260.0, 0.001))

  for sample in [slanted, straight] { _ = apart.add_sample(sample) }
  expect apart.eight().all(seen => seen.id == 2 and seen.kelvin == 270.0 and seen.angle == 5.0)
}

test "a fill value in brightness is averaged as a reading, and NaN isn't" {
  var filled = Mosaic.new(arctic_grid, 1, 1), missing = Mosaic.new(arctic_grid, 1, 1)
  _ = filled.add_sample(Sample { ..plain_pass, brightness: [[250.0, 250.0, 250.0, -999.0]] })
  expect F64(filled.brightness(0)[cell_at(258, 189)]).is_near(139.442, 0.001)

  _ = missing.add_sample(Sample { ..plain_pass, brightness: [[250.0, 250.0, 250.0, F32.nan()]] })
  expect missing.eight().all(seen => seen.kelvin == 250.0)
}

test "a longitude may be a turn to the west, but is missing beyond 360°" {
  var mosaic = Mosaic.new(arctic_grid, 1, 1)
  expect mosaic.add_sample(Sample {
    ..plain_pass,
    longitudes: [370.0, 371.0, 370.0, 371.0],
  }) fails :nothing_placed

  expect mosaic.add_sample(Sample { ..plain_pass, longitudes: [-350.0, -349.0, -350.0, -349.0] })
    == report_of_eight(won: 8, cleared: 0)
  expect mosaic.eight().all(seen => seen.id == 1)
}

test "a position counts toward the three quarters even if its pixel has no reading" {
  nan = F32.nan()
  far_off = Sample {
    ..plain_pass,
    latitudes: [80.0, -80.0, -80.2, -80.2],
    brightness: [[250.0, nan, nan, nan]],
  }

  half_near = Sample {
    ..plain_pass,
    latitudes: [80.0, 80.0, -80.2, -80.2],
    brightness: [[nan, nan, 250.0, 250.0]],
  }

  var mosaic = Mosaic.new(arctic_grid, 1, 1)
  expect mosaic.add_sample(half_near) fails :nothing_placed
  expect mosaic.add_sample(far_off) == report_of_skipping(1)
}

test "a pass with several mistakes is refused for each in turn, until all are mended" {
  var mosaic = Mosaic.new(arctic_grid, 1, 1)
  _ = mosaic.add_sample(plain_pass)
  plain_pass.lend(sound => {
    var pass = Pass {
      ..sound,
      categories: [],
      latitudes: sound.latitudes[..3],
      longitudes: sound.longitudes[..2],
      scanner: Scanner { ..sound.scanner, max_spacing: 50.0 },
    }

    expect mosaic.add(pass) fails :duplicate_id(1)
    pass.id = 2
    expect mosaic.add(pass) fails :wrong_layers(1, 1)
    pass.categories = sound.categories
    expect mosaic.add(pass) fails :partial_row
    pass.latitudes = sound.latitudes
    expect mosaic.add(pass) fails :wrong_size(:longitudes)
    pass.longitudes = sound.longitudes
    expect mosaic.add(pass) fails :nothing_placed
    pass.scanner = sound.scanner
    expect mosaic.add(pass).won_cells == 8
  })
}
