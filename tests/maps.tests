// The maps and passes that the tests in this folder share, and ways to read a map back.

import random
import /src/composite { SourceBytes }
import /src/grid { Grid }
import /src/pass { Scanner }
import /src/projection { Projection, wgs84 }
import /src/samples { Sample, bow_tie, polar_grid }
import /src/screen { CloudScreen }
import /swaths { Mosaic, Report }

// How a map is made.
pub data Setup {
  grid: Grid,
  brightness_layers: Size = 1,
  category_layers: Size = 1,
  screen: CloudScreen? = none,
}

// A new map to which these passes have been added, in order.
pub fn Setup.map_of(self, samples: [Sample]) -> Mosaic {
  var mosaic = match @screen {
    some(screen) => Mosaic.screened(@grid, @brightness_layers, @category_layers, screen)
    none => Mosaic.new(@grid, @brightness_layers, @category_layers)
  }

  for sample in samples { _ = add_sample(edit mosaic, sample) }
  mosaic
}

// The same map, but screened for these values in its first layer of categories.
pub fn Setup.screening(self, values: [u8]) -> Setup {
  Setup { ..self, screen: CloudScreen { layer: 0, values } }
}

pub fn add_sample(edit mosaic: Mosaic, sample: Sample) -> Report {
  sample.lend(pass => mosaic.add(pass))
}

// What a cell has from the pass that holds it, but for its cloud share. So a cloudy one can be
// compared with a cell of a map that has no screen. Floats are bits, so that NaN equals NaN.
pub data Cell { source: Int?, angle: u32, brightness: (u32, u32), flag: u8? }

// The map has to have the layers of `small`.
pub fn cells_of(mosaic: Mosaic) -> List<Cell> {
  (sources, angles, flags) = (mosaic.sources(), mosaic.view_angles(), mosaic.categories(0))
  (first, second) = (mosaic.brightness(0), mosaic.brightness(1))
  List.filled_by(sources.size, at => Cell {
    source: sources[at],
    angle: angles[at].bits(),
    brightness: (first[at].bits(), second[at].bits()),
    flag: flags[at],
  })
}

// All that a caller can read of a map that has the layers of `small`.
pub data Contents { cells: List<Cell>, shares: List<u32>, sources: SourceBytes, flags: List<u8> }

pub fn contents_of(mosaic: Mosaic) -> Contents {
  Contents {
    cells: cells_of(mosaic),
    shares: mosaic.cloud_shares().map(share => share.bits()),
    sources: mosaic.source_bytes(),
    flags: mosaic.category_bytes(0, 255),
  }
}

// A map of 24 by 24 cells around the pole, for passes that `bow_tie` makes.

pub const small = Setup { grid: polar_grid(24, 1500.0), brightness_layers: 2 }
pub const cloud_flags: List<u8> = [10, 30]
pub const screened_small = small.screening(cloud_flags)

// Few headings and times, so that there are many ties.
pub type Few = Int where 0 <= it <= 3

// A pass that's half cloudy, and lacks a quarter of its readings in each layer.
pub fn patchy_pass(id: Size, heading: Few, seconds: Few, seed: u16) -> Sample {
  var sample = bow_tie(11, 12 + 2 * id, 4, F64(heading) * 50.0), rng = random.new(seed)
  for at, edit flag in sample.flags {
    flag = u8(10 * rng.below(4))
    for edit layer in sample.brightness {
      if rng.below(4) == 0 { layer[at] = F32.nan() }
    }
  }

  Sample { ..sample, id, time: Moment.from_seconds(seconds) }
}

// The README's map, and passes of four pixels that cover the same 8 cells of it.

pub const arctic = Setup {
  grid: Grid {
    projection: Projection {
      method: :stereographic(70.0),
      pole: :north,
      central_longitude: -45.0,
      ellipsoid: wgs84,
    },
    left: -3_850_000.0,
    top: 5_850_000.0,
    cell_size: 25_000.0,
    columns: 304,
    rows: 448,
  },
}

pub const screened_arctic = arctic.screening([3, 4])

pub fn cell_at(row: Size, column: Size) -> Size { row * 304 + column }

pub const eight_cells: List<Size> = [
  cell_at(257, 188),
  cell_at(257, 189),
  cell_at(257, 190),
  cell_at(258, 188),
  cell_at(258, 189),
  cell_at(258, 190),
  cell_at(259, 189),
  cell_at(259, 190),
]

pub fn four_pixels(id: Int, seconds: Int, angle: F32, kelvin: [F32], flags: [u8]) -> Sample {
  Sample {
    id,
    time: Moment.from_seconds(seconds),
    scanner: Scanner { columns: 2, rows_per_scan: 1, max_spacing: 50_000.0 },
    latitudes: [80.0, 80.0, 80.2, 80.2],
    longitudes: [10.0, 11.0, 10.0, 11.0],
    angles: List.filled(4, angle),
    brightness: [copy kelvin],
    flags,
  }
}

pub const plain_pass = four_pixels(1, 0, 10.0, [250.0; 4], [0; 4])
pub const cloud = four_pixels(1, 200, 5.0, [228.0; 4], [4; 4])
pub const clear = four_pixels(2, 100, 60.0, [255.0; 4], [1; 4])
pub const mixed = four_pixels(3, 300, 10.0, [250.0, 252.0, 228.0, 230.0], [0, 1, 4, 3])

pub data Seen { id: Int, angle: F32, kelvin: F32, flag: u8, share: F32 }

// What each of the eight cells holds. All the others have to be empty.
pub fn eight_of(mosaic: Mosaic) -> List<Seen> {
  (sources, angles, shares) = (mosaic.sources(), mosaic.view_angles(), mosaic.cloud_shares())
  (kelvin, flags) = (mosaic.brightness(0), mosaic.categories(0))
  expect sources.count(source => source is not none) == 8
  expect shares.count(share => not share.is_nan()) == 8
  eight_cells.map(cell => Seen {
    id: sources[cell] else panic("the cell is empty"),
    angle: angles[cell],
    kelvin: kelvin[cell],
    flag: flags[cell] else panic("the cell has no flag"),
    share: shares[cell],
  })
}

pub fn report_of_eight(won: Int, cleared: Int) -> Report {
  Report { skipped_pixels: 0, covered_cells: 8, won_cells: won, cleared_cells: cleared }
}
