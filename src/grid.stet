// The caller's grid, and how a footprint weighs on its cells.

import ./bounds { is_ordinary, max_coordinate, max_mean_step, max_spacing_in_cells }
import ./footprint { Footprint }
import ./own_cell {
  blur_thickens, lies_in, modest_step_spans_few_cells, own_center_is_within_half_a_cell,
  rim_is_beyond_own_cell, span_has_own_cell, weight_is_above_zero,
}
import ./projection { Point, Projection }
import ./reach { first_after, is_near, is_short, short_span_stays_near }
import ./window { Window, max_area }

// In meters. Latitudes that are 32-bit floats can't place a pixel much more finely than 1 m.
pub type CellSize = F64 where 1.0 <= it <= 1e9

// Square cells on a polar map, numbered row after row from the top left. The upper limits are far
// beyond any map of the Earth, and keep rounding from moving a pixel.
pub data Grid {
  projection: Projection,
  // The outer corner of the top left cell, in meters from the pole.
  left: F64 where -1e12 <= it <= 1e12,
  top: F64 where -1e12 <= it <= 1e12,
  cell_size: CellSize,
  columns: Size where 1 <= it <= 1_000_000_000,
  rows: Size where 1 <= it <= 1_000_000_000,
} where columns <= max_area / rows, "the grid has too many cells"

pub fn Grid.cell_count(self) -> Size { @columns * @rows }

pub fn Grid.window(self) -> Window { Window { left: 0, top: 0, right: @columns, bottom: @rows } }

// Whether the point lies on the grid, or on its edge.
pub fn Grid.has(self, point: Point) -> Bool {
  0.0 <= point.x - @left <= F64(@columns) * @cell_size
    and 0.0 <= @top - point.y <= F64(@rows) * @cell_size
}

// A footprint is blurred by a circle of this radius, in cells. It's over half a cell's diagonal, so
// a pixel that's much smaller than a cell still reaches the center of the one that it's in. It's
// under one cell, which is what the README allows for it.
pub const blur = 0.75

// A blurred footprint, measured in cells, with the center of the top left cell at (0, 0).
pub type Ellipse {
  column: F64,
  row: F64,
  half_width: F64,
  half_height: F64,
  // The rim is where a x² + b x y + c y² is 1.
  a: F64,
  b: F64,
  c: F64,
}

pub inline fn Grid.ellipse(self, footprint: Footprint) -> Ellipse {
  per_meter = 1.0 / @cell_size
  (across_x, across_y) = (footprint.across.x * per_meter, -footprint.across.y * per_meter)
  (along_x, along_y) = (footprint.along.x * per_meter, -footprint.along.y * per_meter)

  // The ellipse's matrix. Its inverse has a, b and c.
  xx = across_x * across_x + along_x * along_x + blur * blur
  yy = across_y * across_y + along_y * along_y + blur * blur
  xy = across_x * across_y + along_x * along_y
  inverse = 1.0 / (xx * yy - xy * xy)

  Ellipse {
    column: (footprint.center.x - @left) * per_meter - 0.5,
    row: (@top - footprint.center.y) * per_meter - 0.5,
    half_width: xx.sqrt(),
    half_height: yy.sqrt(),
    a: yy * inverse,
    b: -2.0 * xy * inverse,
    c: xx * inverse,
  }
}

// Whether the cell's center is in the upright box around the ellipse.
pub spec fn Ellipse.spans(self, row: Int, column: Int) -> Bool {
  opaque

  first_after(@column - @half_width) <= column < first_after(@column + @half_width)
    and first_after(@row - @half_height) <= row < first_after(@row + @half_height)
}

// The part of `limits` that holds every cell whose center is inside the ellipse.
pub inline fn Ellipse.window(self, limits: Window) -> Window {
  claim result.is_inside(limits)
  claim every row: Int {
    every column: Int {
      result.has(row, column) == (limits.has(row, column) and @spans(row, column))
    }
  }

  Window {
    left: (@column - @half_width + 1.0).to_int_clamped(limits.left, limits.right),
    right: (@column + @half_width + 1.0).to_int_clamped(limits.left, limits.right),
    top: (@row - @half_height + 1.0).to_int_clamped(limits.top, limits.bottom),
    bottom: (@row + @half_height + 1.0).to_int_clamped(limits.top, limits.bottom),
  }
}

// The pixel's weight in a cell: 1 at the ellipse's center, and 0 from its rim outward. The bell is
// close to the usual Gaussian that falls to 1%, but it has no step at the rim and needs no `exp`.
pub inline fn Ellipse.weight(self, row: Size, column: Size) -> F64 {
  claim result >= 0.0

  x = F64(column) - @column
  y = F64(row) - @row
  depth = 1.0 - (@a * x * x + @b * x * y + @c * y * y)
  if depth > 0.0 { (depth * depth) * (depth * depth) } else { 0.0 }
}

// Whether the point is near this cell's center on both axes, as the README defines it.
pub spec fn Grid.is_near(self, row: Int, column: Int, point: Point, spacing: F64) -> Bool {
  is_near(point.x - @left, column, @cell_size, spacing)
    and is_near(@top - point.y, row, @cell_size, spacing)
}

// A footprint only spans cells that are near it. reach.stet has the steps, for one axis.
pub proof fn small_footprint_stays_near(
  grid: Grid,
  footprint: Footprint,
  spacing: F64,
  row: Int,
  column: Int,
) {
  spec ellipse = grid.ellipse(footprint)

  require is_ordinary(spacing), footprint.is_at_most(max_mean_step * spacing)
  require footprint.center.x.abs() <= max_coordinate, footprint.center.y.abs() <= max_coordinate
  require grid.window().has(row, column), ellipse.spans(row, column)

  claim grid.is_near(row, column, footprint.center, spacing)

  unfold ellipse.spans(row, column)
  prove is_short(ellipse.half_width, grid.cell_size, spacing)
  prove is_short(ellipse.half_height, grid.cell_size, spacing)
  (x, y) = (footprint.center.x - grid.left, grid.top - footprint.center.y)
  short_span_stays_near(x, ellipse.half_width, column, grid.cell_size, spacing)
  short_span_stays_near(y, ellipse.half_height, row, grid.cell_size, spacing)
}

// Whether the point lies in this cell, or on its edge.
pub spec fn Grid.holds(self, row: Int, column: Int, point: Point) -> Bool {
  lies_in(point.x - @left, column, @cell_size) and lies_in(@top - point.y, row, @cell_size)
}

// A footprint has weight in the cell that it lies in. own_cell.stet has the steps.
pub proof fn footprint_reaches_own_cell(
  grid: Grid,
  footprint: Footprint,
  spacing: F64,
  row: Size,
  column: Size,
) {
  spec ellipse = grid.ellipse(footprint)

  require is_ordinary(spacing), spacing <= max_spacing_in_cells * grid.cell_size
  require footprint.is_at_most(max_mean_step * spacing)
  require footprint.center.x.abs() <= max_coordinate, footprint.center.y.abs() <= max_coordinate
  require grid.window().has(row, column), grid.holds(row, column, footprint.center)

  claim ellipse.spans(row, column)
  claim ellipse.weight(row, column) > 0.0

  own_center_is_within_half_a_cell(footprint.center.x - grid.left, F64(column), grid.cell_size)
  own_center_is_within_half_a_cell(grid.top - footprint.center.y, F64(row), grid.cell_size)

  modest_step_spans_few_cells(footprint.across.x, spacing, grid.cell_size)
  modest_step_spans_few_cells(footprint.across.y, spacing, grid.cell_size)
  modest_step_spans_few_cells(footprint.along.x, spacing, grid.cell_size)
  modest_step_spans_few_cells(footprint.along.y, spacing, grid.cell_size)
  per_meter = 1.0 / grid.cell_size
  (a, b) = (footprint.across.x * per_meter, footprint.along.x * per_meter)
  (c, d) = (-footprint.across.y * per_meter, -footprint.along.y * per_meter)
  blur_thickens(a, b, c, d)

  (xx, yy, xy) = (a * a + b * b + blur * blur, c * c + d * d + blur * blur, a * c + b * d)
  (x, y) = (F64(column) - ellipse.column, F64(row) - ellipse.row)
  rim_is_beyond_own_cell(xx, yy, xy, xx * yy - xy * xy, x, y)
  weight_is_above_zero(1.0 - (ellipse.a * x * x + ellipse.b * x * y + ellipse.c * y * y))
  span_has_own_cell(ellipse.column, ellipse.half_width, column)
  span_has_own_cell(ellipse.row, ellipse.half_height, row)
}
