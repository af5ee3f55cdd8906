// Why a pass is refused. `Mosaic.admit` tries every reason, in order. A spec function whose name
// ends in `_by_rule` checks the code below it.

part of swaths

// Why a pass was refused.
pub type Problem =
  // A pass with this id was already added.
  | duplicate_id(Int)
  // The pass doesn't have the same layers as the mosaic, which has this many of each kind.
  | wrong_layers(brightness: Size, categories: Size)
  // The number of latitudes isn't a multiple of the scanner's columns.
  | partial_row
  // This array doesn't have one value for each latitude.
  | wrong_size(Array)
  // The pass has readings, but not one of them could be placed. A pass that has positions is
  // accepted instead if they're all off the grid, or at least three quarters of them are in the
  // other hemisphere.
  | nothing_placed

Problem is Shown {
  fn text(self) -> Text {
    match self {
      :duplicate_id(id) => "pass {id} was already added"
      :wrong_layers(brightness, categories) =>
        "the pass must have {brightness} brightness and {categories} category layers"
      :partial_row => "the number of latitudes isn't a multiple of the scanner's columns"
      :wrong_size(array) => "{array} must have one value for each latitude"
      :nothing_placed => "no pixel has a position, a viewing angle and neighbors within max_spacing"
    }
  }
}

// Whether the pass's id is free, and its layers and arrays fit.
spec fn Mosaic.fits(self, pass: Pass) -> Bool {
  not @composite.has_pass(pass.id)
    and pass.brightness.size == @composite.brightness_layers()
    and pass.categories.size == @composite.category_layers()
    and pass.is_whole()
}

// Whether the reason applies to a pass that was refused. The last does only if no other does.
spec fn Mosaic.bears_out(self, problem: Problem, pass: Pass) -> Bool {
  pixels = pass.latitudes.size
  match problem {
    :duplicate_id(id) => id == pass.id and @composite.has_pass(id)
    :wrong_layers(bright, flags) => bright == @composite.brightness_layers()
      and flags == @composite.category_layers()
      and (pass.brightness.size != bright or pass.categories.size != flags)
    :partial_row => pixels % pass.scanner.columns != 0
    :wrong_size(array) => pass.size_of(array) is some(size) and size != pixels
    :nothing_placed => @fits(pass)
  }
}

// Whether every pixel that has a reading is skipped, and the map's stretching can't be to blame.
spec fn has_nothing_placed(scene: Scene) -> Bool {
  not scene.placed_pixels().has(true)
    and scene.skipped_pixels().has(true)
    and not is_off_grid_by_rule(scene)
    and not is_in_other_hemisphere_by_rule(scene.pass, scene.grid.projection.pole)
}

// Resamples the pass, unless it's refused. The last reason can only be known once that's done.
fn Mosaic.admit(self, pass: Pass) -> Coverage fails Problem {
  claim never panics except [beyond_horizon]
  claim fails == (not @fits(pass) or has_nothing_placed(Scene.new(pass, @grid, @screen)))
  claim if fails Problem(problem) { @bears_out(problem, pass) }
  claim if succeeds { identical(result, resample(Scene.new(pass, @grid, @screen))) }

  if @composite.has_pass(pass.id) { fail :duplicate_id(pass.id) }

  (brightness, categories) = (@composite.brightness_layers(), @composite.category_layers())
  if pass.brightness.size != brightness or pass.categories.size != categories {
    fail :wrong_layers(brightness, categories)
  }

  if pass.latitudes.size % pass.scanner.columns != 0 { fail :partial_row }
  if pass.mismatched_array() is some(array) { fail :wrong_size(array) }

  // Skipping every pixel is most likely a mistake in units, which would otherwise just leave the
  // map blank. But far from its pole, the map itself stretches sound pixels beyond max_spacing.
  scene = Scene.new(pass, @grid, @screen)
  coverage = resample(scene)
  is_all_skipped = coverage.placed_pixels == 0 and coverage.skipped_pixels > 0
  prove is_all_skipped == (not scene.placed_pixels().has(true) and scene.skipped_pixels().has(true))
  if is_all_skipped
      and not is_off_grid(scene)
      and not is_in_other_hemisphere(pass, @grid.projection.pole) {
    fail :nothing_placed
  }

  coverage
}

spec fn is_off_grid_by_rule(scene: Scene) -> Bool {
  (pass, grid) = (scene.pass, scene.grid)
  (any pixel in 0..scene.pixel_count() { place_of(pass, grid.projection, pixel) is not none })
    and every pixel in 0..scene.pixel_count() {
      if place_of(pass, grid.projection, pixel) is some(point) { not grid.has(point) }
    }
}

// Whether the pass has places on the map, and they all lie off the grid.
fn is_off_grid(scene: Scene) -> Bool {
  claim never panics
  claim result == is_off_grid_by_rule(scene)

  var has_place = false
  for pixel in 0..scene.pixel_count() {
    invariant has_place == any earlier in 0..pixel { scene.place(earlier) is not none }
    invariant every earlier in 0..pixel {
      if scene.place(earlier) is some(point) { not scene.grid.has(point) }
    }

    point = scene.place(pixel) else continue
    if scene.grid.has(point) { return false }
    has_place = true
  }

  has_place
}

spec fn has_position(pass: Pass, pixel: Int) -> Bool {
  pass.latitudes.get(pixel) is some(latitude)
    and pass.longitudes.get(pixel) is some(longitude)
    and -90.0 <= latitude <= 90.0
    and -360.0 <= longitude <= 360.0
}

// Whether the pixel has a position in the hemisphere that the pole isn't in. The equator is in
// neither.
spec fn is_past_equator(pass: Pass, pole: Pole, pixel: Int) -> Bool {
  has_position(pass, pixel) and match pole {
    :north => pass.latitudes[pixel] < 0.0
    :south => pass.latitudes[pixel] > 0.0
  }
}

spec fn is_in_other_hemisphere_by_rule(pass: Pass, pole: Pole) -> Bool {
  opaque

  pixels = range_list(0, pass.latitudes.size)
  positions = pixels.count(pixel => has_position(pass, pixel))
  positions > 0 and 4 * pixels.count(pixel => is_past_equator(pass, pole, pixel)) >= 3 * positions
}

// Whether the pass has positions, and at least three quarters of them are past the equator. Unlike
// `is_off_grid`, this counts the opposite pole, which is a position but has no place on the map.
fn is_in_other_hemisphere(pass: Pass, pole: Pole) -> Bool {
  proved require pass.is_whole()

  claim never panics
  claim result == is_in_other_hemisphere_by_rule(pass, pole)

  var positions = 0, past_equator = 0
  for pixel, latitude in pass.latitudes {
    if is_position(F64(latitude), F64(pass.longitudes[pixel])) {
      positions += 1
      poleward = if pole is :north { latitude } else { -latitude }
      if poleward < 0.0 { past_equator += 1 }
    }
  }

  positions > 0 and 4 * past_equator >= 3 * positions
}
