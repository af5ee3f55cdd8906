// A pass laid on a grid. Its `weight` says what each pixel means to each cell, with no tiles or
// order of work, and the claims about resampling are stated in those terms.

import ./footprint { Swath, place_of }
import ./grid { Ellipse, Grid, small_footprint_stays_near }
import ./pass { Angle, Pass, beyond_horizon }
import ./reach { is_ordinary }
import ./window { Window }

pub type Scene {
  pub readonly pass: Pass,
  pub readonly grid: Grid,
  swath: Swath,
  sweep_angles: List<Angle>,
}
  claim @pass.is_whole() and @swath.has_shape_of(@pass)
  claim @swath.places(@pass, @grid.projection) and @pass.has_sweep_angles(@sweep_angles)

pub fn Scene.new(pass: Pass, grid: Grid) -> Scene {
  proved require pass.is_whole()

  claim never panics except [beyond_horizon]
  claim identical(result.pass, pass) and identical(result.grid, grid)

  Scene { pass, grid, swath: Swath.new(pass, grid.projection), sweep_angles: pass.sweep_angles() }
}

pub fn Scene.pixel_count(self) -> Size { @pass.latitudes.size }

// A pixel is placed on the grid if it has a reading, a viewing angle and a footprint.
pub spec fn Scene.placed(self, pixel: Int) -> Ellipse? {
  opaque

  claim if result is not none { 0 <= pixel < @pixel_count() and @pass.has_angle(pixel) }

  if not (0 <= pixel < @pixel_count()) { return none }
  if not (@pass.has_reading(pixel) and @pass.has_angle(pixel)) { return none }
  pixels = @pass.window()
  @grid.ellipse(try @swath.footprint(pixels.row_of(pixel), pixels.column_of(pixel)))
}

// For each pixel, whether it's placed.
pub spec fn Scene.placed_pixels(self) -> [Bool] {
  range_list(0, @pixel_count()).map(pixel => @placed(pixel) is not none)
}

// For each pixel, whether it has a reading and yet isn't placed.
pub spec fn Scene.skipped_pixels(self) -> [Bool] {
  range_list(0, @pixel_count()).map(pixel => @pass.has_reading(pixel) and @placed(pixel) is none)
}

// How much the pixel weighs in the cell.
pub spec fn Scene.weight(self, pixel: Int, cell: Int) -> F64 {
  opaque

  claim result >= 0.0
  claim if @placed(pixel) is none { result == 0.0 }
  claim if result > 0.0 { 0 <= pixel < @pixel_count() }

  cells = @grid.window()
  (row, column) = (cells.row_of(cell), cells.column_of(cell))
  if 0 <= cell < cells.area() and @placed(pixel) is some(ellipse) and ellipse.spans(row, column) {
    ellipse.weight(row, column)
  } else {
    0.0
  }
}

pub spec fn Scene.reaches(self, pixel: Int, cell: Int) -> Bool { @weight(pixel, cell) > 0.0 }

pub spec fn Scene.is_reached(self, cell: Int) -> Bool {
  any pixel in 0..@pixel_count() { @reaches(pixel, cell) }
}

// Whether the pixel reaches the cell, and none weighs more there.
pub spec fn Scene.is_heaviest(self, pixel: Int, cell: Int) -> Bool {
  @reaches(pixel, cell)
    and every other in 0..@pixel_count() { @weight(other, cell) <= @weight(pixel, cell) }
}

// For each cell, whether a pixel reaches it.
pub spec fn Scene.reached_cells(self) -> [Bool] {
  range_list(0, @grid.cell_count()).map(cell => @is_reached(cell))
}

// What the pixel brings to the cell in a layer of brightness. It's none unless the pixel reaches
// the cell, and its reading is a finite number.
pub spec fn Scene.reading(self, layer: Int, pixel: Int, cell: Int) -> F32? {
  value = try @pass.brightness.get(layer)?.get(pixel)
  if @reaches(pixel, cell) and value.is_finite() { value } else { none }
}

// Whether the pixel reaches no cell outside the window.
pub spec fn Scene.stays_in(self, pixel: Int, cells: Window) -> Bool {
  every cell in 0..@grid.cell_count() {
    if @reaches(pixel, cell) { @grid.window().is_in(cell, cells) }
  }
}

// Whether the pixel reaches no cell inside the window.
pub spec fn Scene.stays_out(self, pixel: Int, cells: Window) -> Bool {
  every cell in 0..@grid.cell_count() {
    if @reaches(pixel, cell) { not @grid.window().is_in(cell, cells) }
  }
}

pub spec fn Scene.cell_of(self, tile: Window, slot: Int) -> Int {
  @grid.window().index_of(tile, slot)
}

// The ellipse of the pixel at this row and column of the pass, if it's placed.
pub inline fn Scene.ellipse(self, row: Size, column: Size) -> Ellipse? {
  proved require @pass.window().has(row, column)

  claim never panics
  claim identical(result, @placed(@pass.window().index(row, column)))

  pixel = @pass.window().index(row, column)
  if not @pass.has_reading(pixel) or not @pass.has_angle(pixel) { return none }
  @grid.ellipse(try @swath.footprint(row, column))
}

pub fn Scene.angle(self, pixel: Size) -> Angle {
  proved require @placed(pixel) is not none

  claim never panics
  claim @pass.angle(pixel) == result

  if @pass.view is :sweep(_) { return @sweep_angles[pixel % @pass.scanner.columns] }
  @pass.angle(pixel) else panic("a placed pixel has an angle")
}

pub spec fn Scene.is_ordinary(self) -> Bool {
  @grid.is_ordinary() and is_ordinary(@pass.scanner.max_spacing)
}

// Whether the pixel's own latitude and longitude put it near the cell. This asks nothing of
// footprints or weights.
pub spec fn Scene.is_near(self, pixel: Int, cell: Int) -> Bool {
  opaque

  cells = @grid.window()
  place_of(@pass, @grid.projection, pixel) is some(point)
    and @grid.is_near(cells.row_of(cell), cells.column_of(cell), point, @pass.scanner.max_spacing)
}

pub proof fn pixels_reach_only_near_cells(scene: Scene) {
  claim every pixel in 0..scene.pixel_count() {
    every cell in 0..scene.grid.cell_count() {
      if scene.is_ordinary() and scene.reaches(pixel, cell) { scene.is_near(pixel, cell) }
    }
  }

  prove every pixel in 0..scene.pixel_count() {
    every cell in 0..scene.grid.cell_count() {
      if scene.is_ordinary() and scene.reaches(pixel, cell) { scene.is_near(pixel, cell) }
    }
  } by {
    reached_cell_is_near(scene, pixel, cell)
  }
}

proof fn reached_cell_is_near(scene: Scene, pixel: Int, cell: Int) {
  require scene.is_ordinary(), scene.reaches(pixel, cell)

  claim scene.is_near(pixel, cell)

  (pixels, cells) = (scene.pass.window(), scene.grid.window())
  if scene.swath.footprint(pixels.row_of(pixel), pixels.column_of(pixel)) is some(footprint) {
    spacing = scene.pass.scanner.max_spacing
    small_footprint_stays_near(
      scene.grid,
      footprint,
      spacing,
      cells.row_of(cell),
      cells.column_of(cell),
    )
  }
}
