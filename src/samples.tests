// Made-up passes near a pole, for tests.

import random
import ./grid { Grid }
import ./pass { Pass, Scanner }
import ./projection { Ellipsoid, Point, Pole, Projection }

const radius = 6_371_000.0

// A square grid that's centered on the pole.
pub fn polar_grid(cells: Size, cell_size: F64, pole: Pole = :north) -> Grid {
  ellipsoid = Ellipsoid { equatorial_radius: radius, flattening: 0.0 }
  half = F64(cells) * cell_size / 2.0
  Grid {
    projection: Projection { method: :equal_area, pole, central_longitude: 0.0, ellipsoid },
    left: -half,
    top: half,
    cell_size,
    columns: cells,
    rows: cells,
  }
}

// The arrays that a Pass borrows.
pub data Sample {
  id: Int = 0,
  time: Moment = Moment.epoch(),
  scanner: Scanner,
  latitudes: List<F32> = [],
  longitudes: List<F32> = [],
  angles: List<F32> = [],
  brightness: List<List<F32>> = [[], []],
  flags: List<u8> = [],
}

// Pixels are 1 km apart in the middle of the swath, and at its edges about 2.5 km across the track
// and 1.8 km along it, where scans overlap. The heading is in degrees. The first layer of
// brightness is each pixel's x on the map in kilometers, the second is noise, and the flags are
// multiples of 10.
pub fn bow_tie(columns: Size, rows: Size, rows_per_scan: Size, heading: F64) -> Sample {
  var sample = Sample { scanner: Scanner { columns, rows_per_scan, max_spacing: 6000.0 } }
  var rng = random.new(columns * rows)
  (sine, cosine) = (heading.to_radians().sin(), heading.to_radians().cos())
  half = F64(columns - 1) / 2.0
  for row in 0..rows {
    off_center = F64(row % rows_per_scan) - F64(rows_per_scan - 1) / 2.0
    for column in 0..columns {
      side = (F64(column) - half) / half
      across = half * (side + 0.5 * side.powi(3))
      along = F64(row) - F64(rows - 1) / 2.0 + 0.8 * side * side * off_center
      (x, y) = (across * cosine - along * sine, across * sine + along * cosine)

      sample.latitudes.push(F32(90.0 - 2.0 * (x.hypot(y) * 500.0 / radius).asin().to_degrees()))
      sample.longitudes.push(F32(x.atan2(-y).to_degrees()))
      sample.angles.push(F32(side.abs() * 60.0))
      sample.brightness[0].push(F32(x))
      sample.brightness[1].push(F32(200.0 + 70.0 * rng.float()))
      sample.flags.push(u8(10 * rng.below(4)))
    }
  }

  sample
}

// Moves a northern pass to where it makes the same picture on a map of this pole. Longitude 0 runs
// down from the North Pole, and up from the South Pole.
pub fn Sample.around(self, pole: Pole) -> Sample {
  if pole is :north { return self }
  Sample {
    ..self,
    latitudes: @latitudes.map(latitude => -latitude),
    longitudes: @longitudes.map(longitude => 180.0 - longitude),
  }
}

pub fn Sample.repeat_position(edit self, from: Size, to: Size) {
  @latitudes[to] = @latitudes[from]
  @longitudes[to] = @longitudes[from]
}

pub fn Sample.lend<R: Owned, E>(self, use: fn(Pass) -> R fails E) -> R fails E {
  brightness = @brightness.map(layer => layer[..])
  categories = [@flags[..]]
  use(Pass {
    id: @id,
    time: @time,
    scanner: @scanner,
    view: :zenith_angles(@angles),
    latitudes: @latitudes,
    longitudes: @longitudes,
    brightness,
    categories,
  })
}
