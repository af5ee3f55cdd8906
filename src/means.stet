// A mean for each layer of brightness in each cell of a tile.

import ./coverage { is_right_brightness }
import ./mean { Mean }
import ./scene { Scene }
import ./tile { is_tile, slot_count }
import ./window { Window }

// `means` has all of a slot's layers side by side.
pub type Means {
  pub readonly tile: Window,
  // Whether cloudy pixels are averaged too.
  pub readonly with_cloud: Bool,
  layers: Size,
  means: List<Mean>,
}
  claim @means.size == @tile.area() * @layers

spec fn Means.mean(self, slot: Int, layer: Int) -> Mean {
  @means.get(slot * @layers + layer) else Mean.new()
}

// Whether all that the slots hold came from pixels that reach them.
pub spec fn Means.is_from(self, scene: Scene) -> Bool {
  @layers == scene.pass.brightness.size and every slot in 0..@tile.area() {
    cell = scene.cell_of(@tile, slot)
    every layer in 0..@layers { @mean(slot, layer).is_from(scene, layer, cell, @with_cloud) }
  }
}

// Whether the slot has taken account of the pixel.
pub spec fn Means.counts(self, scene: Scene, pixel: Int, slot: Int) -> Bool {
  cell = scene.cell_of(@tile, slot)
  every layer in 0..@layers {
    if scene.reading(layer, pixel, cell, @with_cloud) is not none {
      not @mean(slot, layer).is_empty()
    }
  }
}

pub fn Means.new(scene: Scene, tile: Window, with_cloud: Bool) -> Means {
  proved require is_tile(tile)

  claim never panics
  claim result.tile == tile and result.with_cloud == with_cloud and result.is_from(scene)

  layers = scene.pass.brightness.size
  Means { tile, with_cloud, layers, means: List.filled(slot_count(tile) * layers, Mean.new()) }
}

pub inline fn Means.add(edit self, scene: Scene, pixel: Size, slot: Size, weight: F64) {
  spec cell = scene.cell_of(old @tile, slot)
  proved require @is_from(scene), slot < @tile.area(), scene.reaches(pixel, cell)
  proved require @with_cloud or not scene.is_cloudy(pixel)

  claim never panics
  claim @tile == old @tile and @with_cloud == old @with_cloud and @is_from(scene)
  claim @counts(scene, pixel, slot)
  claim every other in 0..scene.pixel_count() {
    every at in 0..@tile.area() {
      if (old self).counts(scene, other, at) { @counts(scene, other, at) }
    }
  }

  for layer, readings in scene.pass.brightness {
    if not readings[pixel].is_finite() { continue }
    prove scene.reading(layer, pixel, cell, @with_cloud) == readings[pixel]
    @means[slot * @layers + layer].add(readings[pixel], weight)
  }
}

pub inline fn Means.value(self, scene: Scene, slot: Size, layer: Size) -> F32 {
  proved require @is_from(scene), slot < @tile.area(), layer < scene.pass.brightness.size
  proved require every pixel in 0..scene.pixel_count() { @counts(scene, pixel, slot) }

  claim never panics
  claim is_right_brightness(result, scene, layer, scene.cell_of(@tile, slot), @with_cloud)

  @means[slot * @layers + layer].value()
}
