// What a tile adds up only under a screen. A cell isn't known to be clear until its last pixel has
// been added, so these are kept for every cell.

import ./coverage { is_right_share }
import ./means { Means }
import ./scene { Scene }
import ./share { Share }
import ./tile { is_tile, slot_count }
import ./window { Window }

pub type CloudSums { pub readonly clear_means: Means, shares: List<Share> }
  claim not @clear_means.with_cloud and @shares.size == @clear_means.tile.area()

pub spec fn CloudSums.tile(self) -> Window { @clear_means.tile }

// Whether all that the slots hold came from pixels that reach them.
pub spec fn CloudSums.is_from(self, scene: Scene) -> Bool {
  @clear_means.is_from(scene)
    and every slot, share in @shares { share.is_from(scene, scene.cell_of(@tile(), slot)) }
}

// Whether the slot has taken account of the pixel.
pub spec fn CloudSums.counts(self, scene: Scene, pixel: Int, slot: Int) -> Bool {
  0 <= slot < @shares.size
    and @clear_means.counts(scene, pixel, slot)
    and (not scene.reaches(pixel, scene.cell_of(@tile(), slot))
      or @shares[slot].has_weight(scene.is_cloudy(pixel)))
}

pub fn CloudSums.new(scene: Scene, tile: Window) -> CloudSums {
  proved require is_tile(tile)

  claim never panics
  claim result.tile() == tile and result.is_from(scene)

  CloudSums {
    clear_means: Means.new(scene, tile, with_cloud: false),
    shares: List.filled(slot_count(tile), Share.new()),
  }
}

pub inline fn CloudSums.add(edit self, scene: Scene, pixel: Size, slot: Size, weight: F64) {
  proved require @is_from(scene), slot < @tile().area()
  proved require weight > 0.0, scene.reaches(pixel, scene.cell_of(@tile(), slot))

  claim never panics
  claim @tile() == (old self).tile() and @is_from(scene)
  claim @counts(scene, pixel, slot)
  claim every other in 0..scene.pixel_count() {
    every at in 0..@tile().area() {
      if (old self).counts(scene, other, at) { @counts(scene, other, at) }
    }
  }

  is_cloudy = scene.is_cloudy(pixel)
  @shares[slot].add(is_cloudy, weight)
  if not is_cloudy { @clear_means.add(scene, pixel, slot, weight) }
}

pub inline fn CloudSums.share(self, scene: Scene, slot: Size) -> F32 {
  spec cell = scene.cell_of(@tile(), slot)
  proved require @is_from(scene), slot < @tile().area(), scene.is_reached(cell)
  proved require every pixel in 0..scene.pixel_count() { @counts(scene, pixel, slot) }

  claim never panics
  claim is_right_share(result, scene, cell)

  @shares[slot].value()
}
