// A pass laid on a grid. Its `weight` says what each pixel means to each cell, with no tiles or
// order of work, and the claims about resampling are stated in those terms.

import ./bounds { is_ordinary, max_spacing_in_cells }
import ./grid { Ellipse, Grid, footprint_reaches_own_cell, small_footprint_stays_near }
import ./pass { Angle, Pass, beyond_horizon }
import ./positions { Positions, place_of }
import ./projection { Point }
import ./screen { Screen, screen_fits }
import ./swath { Swath }
import ./window { Window }

pub type Scene {
  pub readonly pass: Pass,
  pub readonly grid: Grid,
  pub readonly screen: Screen?,
  swath: Swath,
  sweep_angles: List<Angle>,
}
  claim @pass.is_whole() and @swath.positions.has_shape_of(@pass)
  claim @swath.positions.places(@pass, @grid.projection) and @pass.has_sweep_angles(@sweep_angles)
  claim screen_fits(@screen, @pass.categories.size)

pub fn Scene.new(pass: Pass, grid: Grid, screen: Screen? = none) -> Scene {
  proved require pass.is_whole(), screen_fits(screen, pass.categories.size)

  claim never panics except [beyond_horizon]
  claim identical(result.pass, pass) and identical(result.grid, grid)
  claim identical(result.screen, screen)
  claim identical(result.swath, Swath.new(Positions.new(pass, grid.projection)))

  swath = Swath.new(Positions.new(pass, grid.projection))
  Scene { pass, grid, screen, swath, sweep_angles: pass.sweep_angles() }
}

pub fn Scene.pixel_count(self) -> Size { @pass.latitudes.size }

// Where the pixel says that it lies on the map, even if it's skipped.
pub fn Scene.place(self, pixel: Size) -> Point? {
  proved require pixel < @pixel_count()

  claim identical(result, place_of(@pass, @grid.projection, pixel))

  @swath.positions.point(pixel)
}

// A pixel is placed on the grid if it has a reading, a viewing angle and a footprint.
pub spec fn Scene.placed(self, pixel: Int) -> Ellipse? {
  opaque

  claim if result is not none { 0 <= pixel < @pixel_count() and @pass.has_angle(pixel) }

  if not (0 <= pixel < @pixel_count()) { return none }
  if not (@pass.has_reading(pixel) and @pass.has_angle(pixel)) { return none }
  pixels = @pass.window()
  @grid.ellipse(try @swath.footprint(pixels.row_of(pixel), pixels.column_of(pixel)))
}

// For each pixel, whether it's placed.
pub spec fn Scene.placed_pixels(self) -> [Bool] {
  range_list(0, @pixel_count()).map(pixel => @placed(pixel) is not none)
}

// For each pixel, whether it has a reading and yet isn't placed.
pub spec fn Scene.skipped_pixels(self) -> [Bool] {
  range_list(0, @pixel_count()).map(pixel => @pass.has_reading(pixel) and @placed(pixel) is none)
}

// How much the pixel weighs in the cell.
pub spec fn Scene.weight(self, pixel: Int, cell: Int) -> F64 {
  opaque

  claim result >= 0.0
  claim if @placed(pixel) is none { result == 0.0 }
  claim if result > 0.0 { 0 <= pixel < @pixel_count() }

  cells = @grid.window()
  (row, column) = (cells.row_of(cell), cells.column_of(cell))
  if 0 <= cell < cells.area() and @placed(pixel) is some(ellipse) and ellipse.spans(row, column) {
    ellipse.weight(row, column)
  } else {
    0.0
  }
}

pub spec fn Scene.reaches(self, pixel: Int, cell: Int) -> Bool { @weight(pixel, cell) > 0.0 }

pub spec fn Scene.is_reached(self, cell: Int) -> Bool {
  any pixel in 0..@pixel_count() { @reaches(pixel, cell) }
}

pub spec fn Scene.has_cloudy_pixel(self, cell: Int) -> Bool {
  any pixel in 0..@pixel_count() { @reaches(pixel, cell) and @is_cloudy(pixel) }
}

pub spec fn Scene.has_clear_pixel(self, cell: Int) -> Bool {
  any pixel in 0..@pixel_count() { @reaches(pixel, cell) and not @is_cloudy(pixel) }
}

// Whether the pixel reaches the cell, and none weighs more there.
pub spec fn Scene.is_heaviest(self, pixel: Int, cell: Int) -> Bool {
  @reaches(pixel, cell)
    and every other in 0..@pixel_count() { @weight(other, cell) <= @weight(pixel, cell) }
}

// Whether the pass reaches the cell, and no cloudy pixel weighs most there.
pub spec fn Scene.sees_clear(self, cell: Int) -> Bool {
  @is_reached(cell) and every pixel in 0..@pixel_count() {
    if @is_heaviest(pixel, cell) { not @is_cloudy(pixel) }
  }
}

// For each cell, whether a pixel reaches it.
pub spec fn Scene.reached_cells(self) -> [Bool] {
  range_list(0, @grid.cell_count()).map(cell => @is_reached(cell))
}

// What the pixel brings to the cell in a layer of brightness. It's none unless the pixel reaches
// the cell, and its reading is a finite number. A cloudy pixel only counts `with_cloud`.
pub spec fn Scene.reading(self, layer: Int, pixel: Int, cell: Int, with_cloud: Bool) -> F32? {
  value = try @pass.brightness.get(layer)?.get(pixel)
  is_counted = @reaches(pixel, cell) and (with_cloud or not @is_cloudy(pixel))
  if is_counted and value.is_finite() { value } else { none }
}

// Whether the pixel reaches no cell outside the window.
pub spec fn Scene.stays_in(self, pixel: Int, cells: Window) -> Bool {
  every cell in 0..@grid.cell_count() {
    if @reaches(pixel, cell) { @grid.window().is_in(cell, cells) }
  }
}

// Whether the pixel reaches no cell inside the window.
pub spec fn Scene.stays_out(self, pixel: Int, cells: Window) -> Bool {
  every cell in 0..@grid.cell_count() {
    if @reaches(pixel, cell) { not @grid.window().is_in(cell, cells) }
  }
}

pub spec fn Scene.cell_of(self, tile: Window, slot: Int) -> Int {
  @grid.window().index_of(tile, slot)
}

// The ellipse of the pixel at this row and column of the pass, if it's placed.
pub inline fn Scene.ellipse(self, row: Size, column: Size) -> Ellipse? {
  proved require @pass.window().has(row, column)

  claim never panics
  claim identical(result, @placed(@pass.window().index(row, column)))

  pixel = @pass.window().index(row, column)
  if not @pass.has_reading(pixel) or not @pass.has_angle(pixel) { return none }
  @grid.ellipse(try @swath.footprint(row, column))
}

pub fn Scene.angle(self, pixel: Size) -> Angle {
  proved require @placed(pixel) is not none

  claim never panics
  claim @pass.angle(pixel) == result

  if @pass.view is :sweep(_) { return @sweep_angles[pixel % @pass.scanner.columns] }
  @pass.angle(pixel) else panic("a placed pixel has an angle")
}

// Without a screen, no pixel is cloudy.
pub inline fn Scene.is_cloudy(self, pixel: Size) -> Bool {
  proved require pixel < @pixel_count()

  claim never panics

  @screen is some(screen) and screen.lists(@pass.categories[screen.layer][pixel])
}

// A screen changes neither which pixels are skipped nor what any weighs, and so it leaves the same
// cells empty and refuses the same passes.
pub proof fn placing_ignores_cloud(pass: Pass, grid: Grid, screen: Screen?, pixel: Int, cell: Int) {
  require pass.is_whole(), screen_fits(screen, pass.categories.size)

  claim if Scene.new(pass, grid, screen) returns screened
      and Scene.new(pass, grid) returns unscreened {
    identical(screened.placed(pixel), unscreened.placed(pixel))
      and screened.weight(pixel, cell) == unscreened.weight(pixel, cell)
  }
}

// Whether `max_spacing` is in the range that the proofs about distance cover.
pub spec fn Scene.has_ordinary_spacing(self) -> Bool { is_ordinary(@pass.scanner.max_spacing) }

// Whether the pixel's own latitude and longitude put it near the cell. This asks nothing of
// footprints or weights.
pub spec fn Scene.is_near(self, pixel: Int, cell: Int) -> Bool {
  opaque

  cells = @grid.window()
  place_of(@pass, @grid.projection, pixel) is some(point)
    and @grid.is_near(cells.row_of(cell), cells.column_of(cell), point, @pass.scanner.max_spacing)
}

// Whether `max_spacing` is few enough cells for the proof that a pixel reaches its own.
pub spec fn Scene.has_modest_pixels(self) -> Bool {
  @pass.scanner.max_spacing <= max_spacing_in_cells * @grid.cell_size
}

// Whether the pixel isn't skipped, and its latitude and longitude lie in the cell.
pub spec fn Scene.lands_in(self, pixel: Int, cell: Int) -> Bool {
  opaque

  cells = @grid.window()
  0 <= cell < cells.area()
    and @placed(pixel) is not none
    and place_of(@pass, @grid.projection, pixel) is some(point)
    and @grid.holds(cells.row_of(cell), cells.column_of(cell), point)
}

// Whether the pixel reaches the cell if it lands there, and only if it's near.
spec fn Scene.reaches_rightly(self, pixel: Int, cell: Int) -> Bool {
  (if @reaches(pixel, cell) { @is_near(pixel, cell) } else { true })
    and (if @has_modest_pixels() and @lands_in(pixel, cell) { @reaches(pixel, cell) } else { true })
}

pub proof fn pixels_reach_where_they_lie(scene: Scene) {
  claim every pixel in 0..scene.pixel_count() {
    every cell in 0..scene.grid.cell_count() {
      if scene.has_ordinary_spacing() { scene.reaches_rightly(pixel, cell) }
    }
  }

  prove every pixel in 0..scene.pixel_count() {
    every cell in 0..scene.grid.cell_count() {
      if scene.has_ordinary_spacing() { scene.reaches_rightly(pixel, cell) }
    }
  } by {
    pixel_reaches_where_it_lies(scene, pixel, cell)
  }
}

proof fn pixel_reaches_where_it_lies(scene: Scene, pixel: Size, cell: Size) {
  require scene.has_ordinary_spacing(), pixel < scene.pixel_count(), cell < scene.grid.cell_count()

  claim scene.reaches_rightly(pixel, cell)

  (pixels, cells) = (scene.pass.window(), scene.grid.window())
  (row, column) = (cells.row_of(cell), cells.column_of(cell))
  spacing = scene.pass.scanner.max_spacing
  found = scene.swath.footprint(pixels.row_of(pixel), pixels.column_of(pixel))
  if found is some(footprint) {
    if scene.reaches(pixel, cell) {
      small_footprint_stays_near(scene.grid, footprint, spacing, row, column)
    }

    if scene.has_modest_pixels() and scene.lands_in(pixel, cell) {
      footprint_reaches_own_cell(scene.grid, footprint, spacing, row, column)
    }
  }
}
