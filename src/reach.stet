// Lemmas that follow a pixel's reach through the rounding of floats, along one axis of the map.

// The lengths, in meters, that the proofs about distance cover.
pub spec fn is_ordinary(length: F64) -> Bool { 1.0 <= length <= 1e9 }

pub proof fn short_step_has_short_parts(x: F64, y: F64, spacing: F64) {
  claim if is_ordinary(spacing) and x * x + y * y < spacing * spacing {
    x.abs() <= 1.001 * spacing and y.abs() <= 1.001 * spacing
  }

  // The prover follows rounding only where the squares can't be huge.
  if is_ordinary(spacing) and x * x + y * y < spacing * spacing {
    prove x.abs() <= 1e25 and y.abs() <= 1e25
  }
}

// `half` is half the width or height of an ellipse, in cells of this size.
pub spec fn is_short(half: F64, size: F64, spacing: F64) -> Bool {
  0.0 <= half <= 2e9 and half * size <= 1.45 * spacing + 0.76 * size
}

// The first cell whose center lies beyond this place.
pub spec fn first_after(place: F64) -> Int { (place + 1.0).to_int_clamped(0, 1 << 56) }

// Whether a place that's `offset` meters into the grid is near the center of the cell at `index`.
pub spec fn is_near(offset: F64, index: Int, size: F64, spacing: F64) -> Bool {
  (offset - (F64(index) + 0.5) * size).abs() <= 1.5 * spacing + size
}

pub proof fn short_span_stays_near(offset: F64, half: F64, index: Int, size: F64, spacing: F64) {
  spec center = offset * (1.0 / size) - 0.5

  require is_ordinary(size), is_ordinary(spacing), is_short(half, size, spacing)
  require 0 <= index <= 1_000_000_000, offset.abs() <= 1e39
  require first_after(center - half) <= index < first_after(center + half)

  claim is_near(offset, index, size, spacing)

  truncates(center - half + 1.0, index)
  truncates(center + half + 1.0, index)
  lies_in_span(center, half, F64(index))
  scales_to_meters(offset, half, F64(index), size, spacing)
}

proof fn truncates(place: F64, index: Int) {
  require 0 <= index <= 1_000_000_000, place.abs() <= 1e41

  claim if place.to_int_clamped(0, 1 << 56) <= index {
    place <= F64(index) + 1.001
  } else {
    place >= F64(index) + 0.999
  }
}

proof fn lies_in_span(center: F64, half: F64, index: F64) {
  require 0.0 <= index <= 1e9, center.abs() <= 1e40, 0.0 <= half <= 2e9
  require center - half + 1.0 <= index + 1.001, center + half + 1.0 >= index + 0.999

  claim (center - index).abs() <= half + 0.01
}

proof fn scales_to_meters(offset: F64, half: F64, index: F64, size: F64, spacing: F64) {
  require is_ordinary(size), is_ordinary(spacing), is_short(half, size, spacing)
  require 0.0 <= index <= 1e9, offset.abs() <= 1e39
  require (offset * (1.0 / size) - 0.5 - index).abs() <= half + 0.01

  claim (offset - (index + 0.5) * size).abs() <= 1.5 * spacing + size
}
