// What the caller supplies for one pass of a satellite, and how steeply each pixel was seen.

import ./projection { Length }
import ./window { Window }

const mean_earth_radius = 6_371_000.0

// How an instrument lays out its pixels.
pub data Scanner {
  // The pixels in each row, from one edge of the swath to the other.
  columns: Size where it >= 2,
  // The rows that one sweep of the mirror takes: 1 for AVHRR, 10 for MODIS and 16 for VIIRS.
  rows_per_scan: Size where it >= 1,
  // Neighboring pixels that are farther apart on the map, in meters, have a gap or a corrupt
  // position between them. About twice the widest pixel is right.
  max_spacing: Length,
}

// A mirror that sweeps in even steps, as far to one side of straight down as to the other.
pub data Sweep {
  // The satellite's height, in meters.
  altitude: Length,
  // The mirror's angle at the outermost pixels, in degrees.
  half_angle: F64,
}
  where 0.0 <= half_angle <= 90.0 and zenith_sine(altitude, half_angle) <= 1.0,
    "the sweep must stay within the horizon"

// How far from straight down the satellite looked.
pub type View =
  | sweep(Sweep)
  // For each pixel, the satellite's angle from the zenith in degrees. One outside 0 to 90 is
  // missing.
  | zenith_angles([F32])

// Each array has one value for each pixel, row after row.
pub data Pass {
  // The name that the map's cells give this pass, such as its orbit number.
  id: Int,
  // Of two passes that see a cell at the same angle, the later wins. Only whole microseconds count.
  time: Moment,
  scanner: Scanner,
  view: View,
  // In degrees. NaN, or a fill value such as -999, marks a missing position.
  latitudes: [F32],
  longitudes: [F32],
  // Layers that are averaged. NaN or an infinity marks a missing reading.
  brightness: [[F32]],
  // Layers that are never averaged, such as cloud flags.
  categories: [[u8]],
}

// One of a pass's arrays.
pub type Array = longitudes | zenith_angles | brightness(Size) | categories(Size)

pub Array is Shown {
  fn text(self) -> Text {
    match self {
      :longitudes => "the longitudes"
      :zenith_angles => "the zenith angles"
      :brightness(layer) => "brightness layer {layer}"
      :categories(layer) => "category layer {layer}"
    }
  }
}

// None if the pass has no such array.
pub spec fn Pass.size_of(self, array: Array) -> Int? {
  match array {
    :longitudes => @longitudes.size
    :zenith_angles => if @view is :zenith_angles(angles) { angles.size } else { none }
    :brightness(layer) => @brightness.get(layer)?.size
    :categories(layer) => @categories.get(layer)?.size
  }
}

// Whether the arrays are whole rows, and all of the same size.
pub spec fn Pass.is_whole(self) -> Bool {
  pixels = @latitudes.size
  pixels % @scanner.columns == 0
    and @longitudes.size == pixels
    and (if @view is :zenith_angles(angles) { angles.size == pixels } else { true })
    and (every layer in @brightness { layer.size == pixels })
    and (every layer in @categories { layer.size == pixels })
}

// Returns an array that doesn't have one value for each latitude, if there is one.
pub fn Pass.mismatched_array(self) -> Array? {
  pixels = @latitudes.size
  if @longitudes.size != pixels { return :longitudes }
  if @view is :zenith_angles(angles) and angles.size != pixels { return :zenith_angles }
  if @brightness.find_where(layer => layer.size != pixels) is some(at) { return :brightness(at) }
  if @categories.find_where(layer => layer.size != pixels) is some(at) { return :categories(at) }
  none
}

pub fn Pass.rows(self) -> Size { @latitudes.size / @scanner.columns }

pub fn Pass.window(self) -> Window {
  claim if @is_whole() { result.area() == @latitudes.size }

  Window { left: 0, top: 0, right: @scanner.columns, bottom: @rows() }
}

// Whether the pixel has a brightness in any layer. In a pass of categories alone, every pixel
// counts.
pub fn Pass.has_reading(self, pixel: Size) -> Bool {
  proved require @is_whole(), pixel < @latitudes.size

  claim never panics

  @brightness.is_empty() or @brightness.any(layer => layer[pixel].is_finite())
}

// The satellite's angle from the zenith, seen from the ground, in hundredths of a degree.
pub type Angle = u16 where it <= 9000

pub fn in_degrees(angle: Angle) -> F32 {
  claim 0.0 <= result <= 90.0 and (F64(result) - F64(angle) / 100.0).abs() <= 1e-4

  F32(angle) / 100.0
}

// Whether the pixel has an angle. It's much quicker than working the angle out.
pub fn Pass.has_angle(self, pixel: Size) -> Bool {
  proved require @is_whole(), pixel < @latitudes.size

  claim never panics

  match @view {
    :sweep(_) => true
    :zenith_angles(angles) => 0.0 <= angles[pixel] <= 90.0
  }
}

pub fn Pass.angle(self, pixel: Size) -> Angle? {
  proved require @is_whole(), pixel < @latitudes.size

  claim never panics
  claim if @view is :sweep(sweep) {
    result == sweep.angle(pixel % @scanner.columns, @scanner.columns)
  }

  // An angle that the caller gave is only rounded.
  claim if @view is :zenith_angles(angles) and 0.0 <= angles[pixel] <= 90.0 {
    result is some(angle) and (F64(angle) - F64(angles[pixel]) * 100.0).abs() <= 0.5001
  }

  match @view {
    :sweep(sweep) => sweep.angle(pixel % @scanner.columns, @scanner.columns)
    :zenith_angles(angles) => rounded(F64(angles[pixel]))
  }
}

fn rounded(degrees: F64) -> Angle? { u16(try (degrees * 100.0).round().to_int(0, 9000)) }

// Under a sweep, the angles of the first row, which every row repeats. Otherwise it's empty.
pub fn Pass.sweep_angles(self) -> List<Angle> {
  proved require @is_whole()

  claim never panics except [beyond_horizon]
  claim @has_sweep_angles(result)

  :sweep(sweep) = @view else return []
  if @latitudes.is_empty() { return [] }
  List.filled_by(
    @scanner.columns,
    column => sweep.angle(column, @scanner.columns) else beyond_horizon(),
  )
}

pub spec fn Pass.has_sweep_angles(self, angles: [Angle]) -> Bool {
  if @is_whole() and @view is :sweep(_) {
    every pixel in 0..@latitudes.size {
      angles.get(pixel % @scanner.columns) is some(angle) and @angle(pixel) == angle
    }
  } else {
    true
  }
}

// A Sweep's `where` rules this out, but the prover can't follow sines.
pub fn beyond_horizon() -> never { panic("the sweep's angle isn't between 0 and 90") }

fn Sweep.angle(self, column: Size, columns: Size) -> Angle? {
  claim never panics

  last = columns - 1
  share_of_sweep = F64((2 * column - last).abs()) / F64(last)
  rounded(zenith_sine(@altitude, @half_angle * share_of_sweep).asin().to_degrees())
}

// The Earth curves away, so the ground is seen at more of a slant than the mirror's own angle.
fn zenith_sine(altitude: F64, mirror_angle: F64) -> F64 {
  (1.0 + altitude / mean_earth_radius) * mirror_angle.to_radians().sin()
}
