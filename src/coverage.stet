// What resampling a pass gives, and what makes that answer right.

import ./counting { count_in }
import ./pass { Angle }
import ./scene { Scene }
import ./window { Window }

// A cell that the pass covers, the pixel that weighs most there, and that pixel's angle.
pub data Hit { cell: Size, pixel: Size, angle: Angle }

// Whether the pixel that weighs most in a cell is cloudy, and the cloudy pixels' share of the
// weight there. It's kept in lists of its own, so that a map with no screen doesn't pay for it.
pub data Cloud { is_cloudy: Bool, share: F32 }

pub const no_cloud = Cloud { is_cloudy: false, share: 0.0 }

// The covered cells of one tile. Each layer of brightness has a value for each hit, and so does
// `clouds`.
pub data Patch {
  hits: List<Hit>,
  brightness: List<List<F32>>,
  // None without a screen.
  clouds: List<Cloud>? = none,
}

pub fn Patch.empty(scene: Scene) -> Patch {
  Patch {
    hits: [],
    brightness: List.filled(scene.pass.brightness.size, List<F32>()),
    clouds: if scene.screen is none { none } else { List<Cloud>() },
  }
}

pub fn Patch.cloud(self, at: Int) -> Cloud { @clouds?.get(at) else no_cloud }

// Of the pixels that have a reading, those without a footprint or an angle are skipped.
pub data Coverage { patches: List<Patch>, placed_pixels: Int, skipped_pixels: Int }

// The rest of this file is for proofs.

pub spec fn Hit.is_right(self, scene: Scene, cloud: Cloud) -> Bool {
  @cell < scene.grid.cell_count()
    and scene.is_heaviest(@pixel, @cell)
    and scene.pass.angle(@pixel) == @angle
    and scene.is_cloudy(@pixel) == cloud.is_cloudy
    and is_right_share(cloud.share, scene, @cell)
}

// Whether the share is 0 if no cloudy pixel reaches the cell, 1 if no clear one does, and never
// beyond those.
pub spec fn is_right_share(share: F32, scene: Scene, cell: Int) -> Bool {
  if not scene.has_cloudy_pixel(cell) { return identical(share, F32(0.0)) }
  if not scene.has_clear_pixel(cell) { return share == 1.0 }
  not (share < 0.0 or share > 1.0)
}

// Whether the value lies between two readings that reach the cell, or is NaN because none does.
// The readings of cloudy pixels only count `with_cloud`.
pub spec fn is_right_brightness(
  value: F32,
  scene: Scene,
  layer: Int,
  cell: Int,
  with_cloud: Bool,
) -> Bool {
  opaque

  pixels = scene.pixel_count()
  if value.is_nan() {
    every pixel in 0..pixels { scene.reading(layer, pixel, cell, with_cloud) is none }
  } else {
    (any pixel in 0..pixels {
      scene.reading(layer, pixel, cell, with_cloud) is some(dark) and dark <= value
    })
      and (any pixel in 0..pixels {
        scene.reading(layer, pixel, cell, with_cloud) is some(bright) and value <= bright
      })
  }
}

pub spec fn Patch.is_right(self, scene: Scene) -> Bool {
  (every at, hit in @hits { hit.is_right(scene, @cloud(at)) })
    and (@clouds is none) == (scene.screen is none)
    and (if @clouds is some(clouds) { clouds.size == @hits.size } else { true })
    and @brightness.size == scene.pass.brightness.size
    and every layer, values in @brightness {
      values.size == @hits.size and every at, value in values {
        is_right_brightness(value, scene, layer, @hits[at].cell, @cloud(at).is_cloudy)
      }
    }
}

pub spec fn Patch.covers(self, cell: Int) -> Bool {
  any hit in @hits { hit.cell == cell }
}

pub spec fn Patch.has_no_repeats(self) -> Bool {
  every at, hit in @hits {
    every earlier in 0..at { @hits[earlier].cell != hit.cell }
  }
}

// Whether the patch has one hit for each cell of the tile that a pixel reaches, and no others.
pub spec fn Patch.fills(self, tile: Window, scene: Scene) -> Bool {
  grid = scene.grid.window()
  @has_no_repeats()
    and @hits.size == count_in(grid, scene.reached_cells(), tile)
    and (every hit in @hits { grid.is_in(hit.cell, tile) })
    and every cell in 0..grid.area() {
      if grid.is_in(cell, tile) and scene.is_reached(cell) { @covers(cell) }
    }
}

// Whether no cell has two hits.
pub spec fn have_no_repeats(patches: [Patch]) -> Bool {
  every which, patch in patches {
    patch.has_no_repeats() and every earlier in 0..which {
      every hit in patch.hits { not patches[earlier].covers(hit.cell) }
    }
  }
}

// Whether each cell that a pixel reaches has one hit, which is right, and no other cell has any.
pub spec fn are_right(patches: [Patch], scene: Scene) -> Bool {
  (every patch in patches { patch.is_right(scene) })
    and have_no_repeats(patches)
    and patches.sum(patch => patch.hits.size)
      == scene.reached_cells().count(is_reached => is_reached)
    and every cell in 0..scene.grid.cell_count() {
      if scene.is_reached(cell) {
        any patch in patches { patch.covers(cell) }
      }
    }
}

pub spec fn Coverage.counts_pixels_of(self, scene: Scene) -> Bool {
  @placed_pixels == scene.placed_pixels().count(is_placed => is_placed)
    and @skipped_pixels == scene.skipped_pixels().count(is_skipped => is_skipped)
}
