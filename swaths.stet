// Resamples a scanning satellite's passes onto a polar grid.

part src/refusal

import ./src/composite {
  Composite, SourceBytes, TooManySources, clear_looks_are_kept, reached_cells_are_filled,
  same_looks_give_the_same_image, too_many_passes, won_cells_show_the_scene,
}
import ./src/counting { add_up }
import ./src/coverage { Coverage }
import ./src/grid { Grid }
import ./src/pass { Array, Pass, beyond_horizon, in_degrees }
import ./src/positions { place_of }
import ./src/projection { Pole, is_position }
import ./src/resample { resample }
import ./src/scene { Scene, pixels_reach_where_they_lie }
import ./src/screen { CloudScreen, Screen, screen_fits }

// What adding a pass did.
pub data Report {
  // Pixels that had a reading, but no position, no viewing angle or no close neighbors, or that
  // lay far from the scans around them.
  skipped_pixels: Int,
  covered_cells: Int,
  // The covered cells where this pass is the best so far.
  won_cells: Int,
  // The won cells that were cloudy, and are now clear. Those that were empty don't count.
  cleared_cells: Int,
}

// A map that's built from passes. Each of its layers has a value for each cell of the grid, row
// after row from the top left.
pub type Mosaic { grid: Grid, screen: Screen?, composite: Composite }
  claim @composite.cell_count() == @grid.columns * @grid.rows
  claim screen_fits(@screen, @composite.category_layers())
  claim @composite.is_screened() == (@screen is not none)

  // A cell's flag always says whether it's cloudy. Without a screen, none is.
  claim every cell in 0..@composite.cell_count() {
    @composite.is_cloudy(cell)
      == (@screen is some(screen)
        and @composite.category_at(screen.layer, cell) is some(flag)
        and screen.lists(flag))
  }

// Makes an empty map. Each pass that's added must have this many layers of each kind.
export fn Mosaic.new(grid: Grid, brightness_layers: Size, category_layers: Size) -> Mosaic {
  claim result.sources().size == grid.columns * grid.rows
  claim every source in result.sources() { source is none }
  claim every id: Int { not result.composite.has_pass(id) }
  claim identical(result.grid, grid) and result.screen is none
  claim result.composite.brightness_layers() == brightness_layers
    and result.composite.category_layers() == category_layers

  composite = Composite.new(grid.cell_count(), brightness_layers, category_layers)
  Mosaic { grid, screen: none, composite }
}

// Makes an empty map on which a clear look at a cell beats a cloudy one.
export fn Mosaic.screened(
  grid: Grid,
  brightness_layers: Size,
  category_layers: Size,
  screen: CloudScreen,
) -> Mosaic {
  require screen.layer < category_layers, "there's no such layer of categories to screen"

  claim result.sources().size == grid.columns * grid.rows
  claim every source in result.sources() { source is none }
  claim every id: Int { not result.composite.has_pass(id) }
  claim identical(result.grid, grid) and identical(result.screen, some(Screen.new(screen)))
  claim result.composite.brightness_layers() == brightness_layers
    and result.composite.category_layers() == category_layers

  composite =
    Composite.new(grid.cell_count(), brightness_layers, category_layers, is_screened: true)
  Mosaic { grid, screen: Screen.new(screen), composite }
}

// Spreads the pass over the grid, and gives it each cell that it sees more nearly straight down
// than the pass that's there. A tie goes to the newer pass, and then to the higher id. But on a
// screened map, a clear look beats a cloudy one first. If the pass is refused, the map is left as
// it was.
export fn Mosaic.add(edit self, pass: Pass) -> Report fails Problem {
  spec scene = Scene.new(pass, old @grid, old @screen)
  spec spread = resample(scene)

  // Refusals, and what stays as it was.
  //
  // A pass is refused just when it has to be, for a true reason, and then changes nothing.
  claim fails == (not (old self).fits(pass) or has_nothing_placed(scene))
  claim if fails Problem(problem) { (old self).bears_out(problem, pass) }
  claim if fails { identical(self, old self) }
  claim never panics except [beyond_horizon, too_many_passes]
  claim identical(@grid, old @grid) and identical(@screen, old @screen)

  // The ids that are taken are just those of the passes that were accepted.
  claim every id: Int {
    @composite.has_pass(id) == ((old @composite).has_pass(id) or (succeeds and id == pass.id))
  }

  // Which pass supplies a cell.
  //
  // The best look wins each cell, and brings all of its layers with it.
  claim if succeeds { @composite.draws_on(old @composite, pass, spread.patches) }
  claim if succeeds { @composite.misses_nothing(pass, spread.patches) }

  // A cell never goes blank, and only ever comes to name this pass.
  claim if succeeds {
    every cell in 0..@composite.cell_count() {
      @sources()[cell] == (old self).sources()[cell] or @sources()[cell] == pass.id
    }
  }

  // The pass leaves no hole where a pixel reaches, and paints nothing where none does.
  claim if succeeds {
    every cell in 0..@composite.cell_count() {
      if scene.is_reached(cell) {
        @sources()[cell] is not none
      } else {
        @composite.keeps(old @composite, cell)
      }
    }
  }

  // Cloud never hides ice that this pass or an earlier one saw.
  claim if succeeds {
    every cell in 0..@composite.cell_count() {
      if (old @composite).is_clear(cell) or scene.sees_clear(cell) { @composite.is_clear(cell) }
    }
  }

  // What a cell holds.
  //
  // A cell that names the pass has all of its values from pixels that reach it. If it's clear, its
  // brightness is from clear ones.
  claim if succeeds {
    every cell in 0..@composite.cell_count() {
      if @sources()[cell] == pass.id { @composite.shows(cell, scene) }
    }
  }

  // No category is made up. A cell keeps its pass and its value, or gets a value from this pass.
  claim if succeeds {
    every layer in 0..@composite.category_layers() {
      every cell in 0..@composite.cell_count() {
        (@composite.look(cell) == (old @composite).look(cell)
            and @composite.category_at(layer, cell) == (old @composite).category_at(layer, cell))
          or (@composite.look(cell)?.id == pass.id
            and @composite.category_at(layer, cell) is some(value)
            and pass.categories[layer].has(value))
      }
    }
  }

  // Where ice is drawn.
  //
  // No smears: however corrupt the other positions are, a pixel has no say in any cell that's far
  // from it. A cell that names the pass shows a pixel that reaches it, and so lies near that one.
  claim if succeeds and scene.has_ordinary_spacing() {
    every cell in 0..@composite.cell_count() {
      every pixel in 0..scene.pixel_count() {
        if scene.reaches(pixel, cell) { scene.is_near(pixel, cell) }
      }
    }
  }

  // No pixel that's placed is lost: the cell that it lies in isn't left empty.
  claim if succeeds and scene.has_ordinary_spacing() and scene.has_modest_pixels() {
    every cell in 0..@composite.cell_count() {
      every pixel in 0..scene.pixel_count() {
        if scene.lands_in(pixel, cell) { @sources()[cell] is not none }
      }
    }
  }

  // The report.
  //
  // Its four counts are exact.
  claim if succeeds {
    result.skipped_pixels == scene.skipped_pixels().count(is_skipped => is_skipped)
      and result.covered_cells == scene.reached_cells().count(is_reached => is_reached)
      and result.won_cells == @composite.cells_of(pass.id)
      and result.cleared_cells == @composite.cells_cleared(old @composite)
  }

  coverage = @admit(pass)
  gains = @composite.overlay(pass, coverage.patches)
  proof {
    prove identical(coverage.patches, spread.patches)
    won_cells_show_the_scene(@composite, old @composite, scene, coverage.patches)
    pixels_reach_where_they_lie(scene)
    clear_looks_are_kept(@composite, old @composite, scene, coverage.patches)
    reached_cells_are_filled(@composite, scene, coverage.patches)
  }

  Report {
    skipped_pixels: coverage.skipped_pixels,
    covered_cells: add_up(coverage.patches.map(patch => patch.hits.size)),
    won_cells: gains.won,
    cleared_cells: gains.cleared,
  }
}

// The id of the pass that supplied each cell, or none where the cell is empty.
export fn Mosaic.sources(self) -> List<Int?> {
  claim result.size == @composite.cell_count()
  claim never panics
  claim every cell, source in result { source == @composite.look(cell)?.id }

  List.filled_by(@composite.cell_count(), cell => @composite.look(cell)?.id)
}

// The pass that supplied each cell as one byte, with a legend that says which pass each byte names.
// A pass's number may change when another is added. It's refused if over 255 passes hold cells.
export fn Mosaic.source_bytes(self) -> SourceBytes fails TooManySources {
  claim never panics
  claim fails == (@composite.source_count() > 255)
  claim if fails TooManySources(refusal) { refusal.passes == @composite.source_count() }
  claim if succeeds {
    @composite.is_pictured_by(result) and result.counts_its_bytes()
  }

  // No cell is credited to the wrong pass, and none that's filled is published as empty.
  claim if succeeds {
    every cell, byte in result.bytes { result.legend.get(Int(byte) - 1)?.id == @sources()[cell] }
  }

  @composite.source_bytes()
}

// How far from the zenith each cell's pass was, in degrees, or NaN where the cell is empty.
export fn Mosaic.view_angles(self) -> List<F32> {
  claim never panics
  claim result.size == @composite.cell_count()
  claim every cell, degrees in result {
    if @composite.look(cell) is some(look) {
      0.0 <= degrees <= 90.0 and (F64(degrees) - F64(look.angle) / 100.0).abs() <= 1e-4
    } else {
      degrees.is_nan()
    }
  }

  List.filled_by(@composite.cell_count(), cell => {
    if @composite.look(cell) is some(look) { in_degrees(look.angle) } else { F32.nan() }
  })
}

// A layer's weighted means, which in a clear cell are of the clear pixels alone. NaN where the cell
// is empty, or none of those pixels had a reading in this layer.
export fn Mosaic.brightness(self, layer: Size) -> List<F32> {
  require layer < @composite.brightness_layers(), "there's no such layer of brightness"

  claim never panics
  claim result.size == @composite.cell_count()
  claim every cell, value in result { identical(value, @composite.brightness_at(layer, cell)) }
  claim every cell, value in result {
    if @composite.look(cell) is none { value.is_nan() }
  }

  List.filled_by(@composite.cell_count(), cell => @composite.brightness_at(layer, cell))
}

// A layer's value at the pixel that weighs most in each cell, or none where the cell is empty.
export fn Mosaic.categories(self, layer: Size) -> List<u8?> {
  require layer < @composite.category_layers(), "there's no such layer of categories"

  claim never panics
  claim result.size == @composite.cell_count()
  claim every cell, value in result { value == @composite.category_at(layer, cell) }
  claim every cell, value in result { (value is none) == (@composite.look(cell) is none) }

  List.filled_by(@composite.cell_count(), cell => @composite.category_at(layer, cell))
}

// The same values as `categories`, but with `fill` where the cell is empty.
export fn Mosaic.category_bytes(self, layer: Size, fill: u8) -> List<u8> {
  require layer < @composite.category_layers(), "there's no such layer of categories"

  claim never panics
  claim result.size == @composite.cell_count()
  claim every cell, byte in result { byte == (@categories(layer)[cell] else fill) }

  List.filled_by(@composite.cell_count(), cell => @composite.category_at(layer, cell) else fill)
}

// How much of each cell's weight is that of cloudy pixels, among those of its pass that reach it.
// It runs from 0 to 1, and is NaN where the cell is empty. Without a screen, no pixel is cloudy.
export fn Mosaic.cloud_shares(self) -> List<F32> {
  claim never panics
  claim result.size == @composite.cell_count()
  claim every cell, share in result { identical(share, @composite.cloud_share_at(cell)) }
  claim every cell, share in result {
    if @composite.look(cell) is none { share.is_nan() } else { @screen is not none or share == 0.0 }
  }

  List.filled_by(@composite.cell_count(), cell => @composite.cloud_share_at(cell))
}

// Makes the real calls, to prove that two passes give the same bytes and legend in either order.
pub fn order_makes_no_difference(start: Mosaic, first: Pass, second: Pass) -> Bool {
  claim if succeeds { result }

  var forward = copy start, backward = copy start
  _ = forward.add(first)
  _ = forward.add(second)
  _ = backward.add(second)
  _ = backward.add(first)
  prove every cell in 0..start.composite.cell_count() {
    forward.composite.look(cell) == backward.composite.look(cell)
  }

  (one, other) = (forward.source_bytes(), backward.source_bytes())
  proof same_looks_give_the_same_image(forward.composite, backward.composite)
  one == other
}
