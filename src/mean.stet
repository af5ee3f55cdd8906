// A weighted mean of readings, which never leaves their range.

import ./scene { Scene }

pub type Mean { total: F64, weight: F64, darkest: F32, brightest: F32 }

pub fn Mean.new() -> Mean {
  Mean { total: 0.0, weight: 0.0, darkest: F32.infinity(), brightest: -F32.infinity() }
}

pub inline fn Mean.is_empty(self) -> Bool { not (@darkest <= @brightest) }

// Whether it's as new, or both ends of its range are readings that reach the cell.
pub spec fn Mean.is_from(self, scene: Scene, layer: Int, cell: Int, with_cloud: Bool) -> Bool {
  if @is_empty() {
    return @darkest == F32.infinity() and @brightest == -F32.infinity()
  }

  (any pixel in 0..scene.pixel_count() {
    scene.reading(layer, pixel, cell, with_cloud) == @darkest
  })
    and (any pixel in 0..scene.pixel_count() {
      scene.reading(layer, pixel, cell, with_cloud) == @brightest
    })
}

pub inline fn Mean.add(edit self, reading: F32, weight: F64) {
  @total += weight * F64(reading)
  @weight += weight
  @darkest = if @darkest < reading { @darkest } else { reading }
  @brightest = if @brightest > reading { @brightest } else { reading }
}

// NaN if there were no readings. Sums round, and so the answer is held to the readings' range.
pub inline fn Mean.value(self) -> F32 {
  claim if @is_empty() { result.is_nan() } else { @darkest <= result <= @brightest }

  if @is_empty() { return F32.nan() }
  F32(@total / @weight).max_ignoring_nan(@darkest).min_ignoring_nan(@brightest)
}
