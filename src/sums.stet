// Adds up the pixels that reach the cells of one tile, and turns the totals into a Patch. Each slot
// keeps its heaviest pixel, and the Means of all its pixels. Under a screen it has CloudSums too:
// the Means of just the clear pixels, and the cloudy ones' Share of the weight. `add_hit` chooses
// between the two Means.
//
// Each kind of sums is proved in the same two terms. `is_from` says that it holds nothing it
// shouldn't, and `counts` that it hasn't left a pixel out. Together they make the Patch right.

import ./cloud_sums { CloudSums }
import ./counting { count_before, count_ends, count_steps }
import ./coverage { Cloud, Hit, Patch, is_right_brightness }
import ./grid { Ellipse }
import ./means { Means }
import ./scene { Scene }
import ./tile { is_tile, slot_count }
import ./window { Window }

data Heaviest { weight: F64 = 0.0, pixel: Size = 0 }

// What a tile's cells have received so far.
pub type Sums {
  pub readonly tile: Window,
  heaviest: List<Heaviest>,
  means: Means,
  // None without a screen.
  cloud_sums: CloudSums?,
}
  claim not @tile.is_empty()
  claim @heaviest.size == @tile.area() and @means.tile == @tile and @means.with_cloud
  claim if @cloud_sums is some(sums) { sums.tile() == @tile }

// Whether all that the slots hold came from pixels that reach them.
pub spec fn Sums.is_from(self, scene: Scene) -> Bool {
  @tile.is_inside(scene.grid.window())
    and @means.is_from(scene)
    and @cloud_sums?.is_from(scene) != false
    and (@cloud_sums is none) == (scene.screen is none)
    and every slot, heaviest in @heaviest {
      cell = scene.cell_of(@tile, slot)
      heaviest.weight == 0.0 or heaviest.weight == scene.weight(heaviest.pixel, cell)
    }
}

// Whether the slot has taken account of the pixel.
spec fn Sums.counts(self, scene: Scene, pixel: Int, slot: Int) -> Bool {
  cell = scene.cell_of(@tile, slot)
  0 <= slot < @heaviest.size
    and @heaviest[slot].weight >= scene.weight(pixel, cell)
    and @means.counts(scene, pixel, slot)
    and @cloud_sums?.counts(scene, pixel, slot) != false
}

pub spec fn Sums.has_added(self, scene: Scene, pixel: Int) -> Bool {
  every slot in 0..@heaviest.size { @counts(scene, pixel, slot) }
}

pub fn Sums.new(scene: Scene, tile: Window) -> Sums {
  proved require is_tile(tile), tile.is_inside(scene.grid.window())

  claim never panics
  claim result.tile == tile and result.is_from(scene)
  claim every pixel in 0..scene.pixel_count() {
    if scene.stays_out(pixel, tile) { result.has_added(scene, pixel) }
  }

  Sums {
    tile,
    heaviest: List.filled(slot_count(tile), Heaviest {}),
    means: Means.new(scene, tile, with_cloud: true),
    cloud_sums: if scene.screen is none { none } else { CloudSums.new(scene, tile) },
  }
}

// Adds each placed pixel in this window of the pass to the slots that it reaches.
pub fn Sums.add_block(edit self, scene: Scene, pixels: Window) {
  proved require @is_from(scene), pixels.is_inside(scene.pass.window())

  claim never panics
  claim @tile == old @tile and @is_from(scene)
  claim every pixel in 0..scene.pixel_count() {
    if (old self).has_added(scene, pixel) or scene.pass.window().is_in(pixel, pixels) {
      @has_added(scene, pixel)
    }
  }

  spec swath = scene.pass.window()
  for row in pixels.top..pixels.bottom {
    for column in pixels.left..pixels.right {
      invariant every pixel in 0..scene.pixel_count() {
        if (old self).has_added(scene, pixel)
            or (swath.is_in(pixel, pixels) and swath.is_before(pixel, row, column)) {
          @has_added(scene, pixel)
        }
      }

      ellipse = scene.ellipse(row, column) else continue
      pixel = scene.pass.window().index(row, column)

      // Each call is inlined, so a map with no screen gets an inner loop that never asks about one.
      if scene.screen is none {
        @add_pixel(scene, pixel, ellipse, is_screened: false)
      } else {
        @add_pixel(scene, pixel, ellipse, is_screened: true)
      }
    }
  }
}

inline fn Sums.add_pixel(
  edit self,
  scene: Scene,
  pixel: Size,
  ellipse: Ellipse,
  is_screened: Bool,
) {
  proved require is_screened == (scene.screen is not none)
  proved require @is_from(scene), identical(scene.placed(pixel), some(ellipse))

  claim never panics
  claim @tile == old @tile and @is_from(scene)
  claim @has_added(scene, pixel)
  claim every other in 0..scene.pixel_count() {
    if (old self).has_added(scene, other) { @has_added(scene, other) }
  }

  window = ellipse.window(@tile)
  for row in window.top..window.bottom {
    invariant @tile == old @tile and @is_from(scene)

    for column in window.left..window.right {
      invariant every slot in 0..@heaviest.size {
        if @tile.is_before(slot, row, column) or not @tile.is_in(slot, window) {
          @counts(scene, pixel, slot)
        }
      }

      @add_weight(scene, pixel, @tile.index(row, column), ellipse.weight(row, column), is_screened)
    }
  }
}

inline fn Sums.add_weight(
  edit self,
  scene: Scene,
  pixel: Size,
  slot: Size,
  weight: F64,
  is_screened: Bool,
) {
  proved require is_screened == (scene.screen is not none)
  proved require @is_from(scene), slot < @heaviest.size
  proved require weight == scene.weight(pixel, scene.cell_of(@tile, slot))

  claim never panics
  claim @tile == old @tile and @is_from(scene)
  claim @counts(scene, pixel, slot)
  claim every other in 0..scene.pixel_count() {
    every at in 0..@heaviest.size {
      if (old self).counts(scene, other, at) { @counts(scene, other, at) }
    }
  }

  if weight == 0.0 { return }

  if weight > @heaviest[slot].weight { @heaviest[slot] = Heaviest { weight, pixel } }
  @means.add(scene, pixel, slot, weight)
  if is_screened and edit @cloud_sums is some(sums) { sums.add(scene, pixel, slot, weight) }
}

// The patch has a hit for each slot that any pixel reached.
pub fn Sums.into_patch(self, scene: Scene) -> Patch {
  proved require @is_from(scene)
  proved require every pixel in 0..scene.pixel_count() { @has_added(scene, pixel) }

  claim never panics
  claim result.is_right(scene) and result.fills(@tile, scene)

  grid = scene.grid.window()
  spec reached = scene.reached_cells()
  proof count_ends(grid, reached, @tile)
  var patch = Patch.empty(scene)
  for row in @tile.top..@tile.bottom {
    invariant patch.is_right(scene) and patch.has_no_repeats()
    invariant patch.hits.size == count_before(grid, reached, @tile, row, @tile.left)

    for column in @tile.left..@tile.right {
      invariant patch.hits.size == count_before(grid, reached, @tile, row, column)
      invariant every hit in patch.hits {
        grid.is_in(hit.cell, @tile) and grid.is_before(hit.cell, row, column)
      }

      invariant every cell in 0..grid.area() {
        if grid.is_in(cell, @tile)
            and grid.is_before(cell, row, column)
            and scene.is_reached(cell) {
          patch.covers(cell)
        }
      }

      (slot, cell) = (@tile.index(row, column), grid.index(row, column))
      prove cell == scene.cell_of(@tile, slot)
      prove reached[cell] == (@heaviest[slot].weight != 0.0)
      proof count_steps(grid, reached, @tile, row, column)
      if @heaviest[slot].weight == 0.0 { continue }

      @add_hit(edit patch, scene, slot, cell)
    }
  }

  patch
}

inline fn Sums.add_hit(self, edit patch: Patch, scene: Scene, slot: Size, cell: Size) {
  proved require @is_from(scene), patch.is_right(scene)
  proved require slot < @heaviest.size,
    cell == scene.cell_of(@tile, slot),
    @heaviest[slot].weight != 0.0
  proved require every pixel in 0..scene.pixel_count() { @counts(scene, pixel, slot) }

  claim never panics
  claim patch.is_right(scene)
  claim patch.hits.last() is some(hit) and hit.cell == cell and patch.hits == old patch.hits + [hit]

  pixel = @heaviest[slot].pixel
  patch.hits.push(Hit { cell, pixel, angle: scene.angle(pixel) })

  is_cloudy = scene.is_cloudy(pixel)
  if @cloud_sums is some(sums) and edit patch.clouds is some(clouds) {
    clouds.push(Cloud { is_cloudy, share: sums.share(scene, slot) })
  }

  means = if @cloud_sums is some(sums) and not is_cloudy { sums.clear_means } else { @means }
  for layer, edit values in patch.brightness {
    value = means.value(scene, slot, layer)
    prove is_right_brightness(value, scene, layer, cell, is_cloudy)

    values.push(value)
  }
}
