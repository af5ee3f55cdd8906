// A pass laid on a grid. Its `weight` says what each pixel means to each cell, with no tiles or
// order of work, and the claims about resampling are stated in those terms.

import ./footprint { Swath }
import ./grid { Ellipse, Grid }
import ./pass { Pass }

pub type Scene { pub readonly pass: Pass, pub readonly grid: Grid, swath: Swath }
  claim @pass.is_whole() and @swath.has_shape_of(@pass)

pub fn Scene.new(pass: Pass, grid: Grid) -> Scene {
  proved require pass.is_whole()

  claim identical(result.pass, pass) and identical(result.grid, grid)

  Scene { pass, grid, swath: Swath.new(pass, grid.projection) }
}

pub fn Scene.pixel_count(self) -> Size { @pass.latitudes.size }

// A pixel is placed on the grid if it has a reading, a viewing angle and a footprint.
pub spec fn Scene.placed(self, pixel: Int) -> Ellipse? {
  opaque

  if not (0 <= pixel < @pixel_count()) { return none }
  if not (@pass.has_reading(pixel) and @pass.has_angle(pixel)) { return none }
  pixels = @pass.window()
  @grid.ellipse(try @swath.footprint(pixels.row_of(pixel), pixels.column_of(pixel)))
}

// How much the pixel weighs in the cell at this row and column. It reaches the cell if that's
// not 0.
pub spec fn Scene.weight(self, pixel: Int, row: Int, column: Int) -> F64 {
  opaque

  claim result >= 0.0
  claim if result > 0.0 { 0 <= pixel < @pixel_count() and @pass.has_angle(pixel) }

  if @placed(pixel) is some(ellipse) and ellipse.window(@grid.window()).has(row, column) {
    ellipse.weight(row, column)
  } else {
    0.0
  }
}

// The ellipse of the pixel at this row and column of the pass, if it's placed.
pub inline fn Scene.ellipse(self, row: Size, column: Size) -> Ellipse? {
  proved require @pass.window().has(row, column)

  claim identical(result, @placed(@pass.window().index(row, column)))

  pixel = @pass.window().index(row, column)
  if not @pass.has_reading(pixel) or not @pass.has_angle(pixel) { return none }
  @grid.ellipse(try @swath.footprint(row, column))
}
