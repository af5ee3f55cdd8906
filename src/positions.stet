// Where each pixel of a pass says that it lies on the map, and how far apart two of them are.

import parallel
import ./pass { Pass, Scanner }
import ./projection { Point, Projection, Projector }

// From one pixel to another, in meters on the map.
pub data Step { x: F64, y: F64 }

inline fn Step.is_zero(self) -> Bool { @x == 0.0 and @y == 0.0 }

pub spec fn Step.is_at_most(self, meters: F64) -> Bool { @x.abs() <= meters and @y.abs() <= meters }

// A Point in half the memory, and as precise as the latitudes it came from. NaN if it's missing.
pub data Position { x: F32, y: F32 }

pub fn Position.is_known(self) -> Bool { @x.is_finite() and @y.is_finite() }

fn Position.point(self) -> Point? {
  if @is_known() { Point { x: F64(@x), y: F64(@y) } } else { none }
}

pub inline fn Position.step_to(self, other: Position) -> Step {
  Step { x: F64(other.x) - F64(@x), y: F64(other.y) - F64(@y) }
}

pub inline fn Position.squared_distance(self, other: Position) -> F64 {
  step = @step_to(other)
  step.x * step.x + step.y * step.y
}

// False if either position is missing.
pub inline fn Position.is_within(self, meters: F64, other: Position) -> Bool {
  @squared_distance(other) < meters * meters
}

// A position that repeats is stuck or a fill value, and says nothing of how pixels are spaced.
pub inline fn Position.is_beside(self, meters: F64, other: Position) -> Bool {
  @is_within(meters, other) and not @step_to(other).is_zero()
}

// A position for each pixel of a pass, row after row, whether it's right or wrong.
pub type Positions {
  pub readonly scanner: Scanner,
  pub readonly rows: Size,
  pixels: List<Position>,
}
  claim @pixels.size == @rows * @scanner.columns

pub fn Positions.new(pass: Pass, projection: Projection) -> Positions {
  proved require pass.is_whole()

  claim result.has_shape_of(pass) and result.places(pass, projection)

  projector = Projector.new(projection)
  pixels = parallel.filled_by(pass.latitudes.size, pixel => {
    match projector.locate(F64(pass.latitudes[pixel]), F64(pass.longitudes[pixel])) {
      some(point) => Position { x: F32(point.x), y: F32(point.y) }
      none => Position { x: F32.nan(), y: F32.nan() }
    }
  })

  Positions { scanner: pass.scanner, rows: pass.rows(), pixels }
}

pub inline fn Positions.at(self, row: Size, column: Size) -> Position {
  @pixels[row * @scanner.columns + column]
}

pub fn Positions.point(self, pixel: Int) -> Point? { (try @pixels.get(pixel)).point() }

// Where the pixel's latitude and longitude lie on the map, to the precision of an F32.
pub spec fn place_of(pass: Pass, projection: Projection, pixel: Int) -> Point? {
  (latitude, longitude) = (try pass.latitudes.get(pixel), try pass.longitudes.get(pixel))
  point = try projection.locate(F64(latitude), F64(longitude))
  Position { x: F32(point.x), y: F32(point.y) }.point()
}

pub spec fn Positions.places(self, pass: Pass, projection: Projection) -> Bool {
  opaque

  every pixel in 0..pass.latitudes.size {
    identical(@point(pixel), place_of(pass, projection, pixel))
  }
}

pub spec fn Positions.has_shape_of(self, pass: Pass) -> Bool {
  identical(@scanner, pass.scanner) and @rows == pass.rows()
}

pub spec fn Positions.has(self, row: Int, column: Int) -> Bool {
  0 <= row < @rows and 0 <= column < @scanner.columns
}

// Whether the pixel exists, and so does the one this far on from it, and they lie this close.
pub spec fn Positions.is_near(
  self,
  row: Int,
  column: Int,
  down: Int,
  right: Int,
  meters: F64,
) -> Bool {
  0 <= row <= row + down < @rows
    and 0 <= column <= column + right < @scanner.columns
    and @at(row, column).is_within(meters, @at(row + down, column + right))
}

// Whether the two lie this close, and yet at different places.
pub spec fn Positions.is_beside(
  self,
  row: Int,
  column: Int,
  down: Int,
  right: Int,
  meters: F64,
) -> Bool {
  @is_near(row, column, down, right, meters)
    and not @at(row, column).step_to(@at(row + down, column + right)).is_zero()
}
