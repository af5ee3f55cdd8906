// Lemmas that follow a pixel's reach through the rounding of floats, along one axis of the map.
// bounds.stet explains their numbers.

import ./bounds {
  is_ordinary, max_blur, max_cells, max_center, max_coordinate, max_half_spacings, max_index,
  max_offset, max_rim, max_step, near_spacings, room, wide_room,
}

pub proof fn short_step_has_short_parts(x: F64, y: F64, spacing: F64) {
  claim if is_ordinary(spacing) and x * x + y * y < spacing * spacing {
    x.abs() <= max_step * spacing and y.abs() <= max_step * spacing
  }

  // The prover follows rounding only where the squares can't be huge.
  if is_ordinary(spacing) and x * x + y * y < spacing * spacing {
    prove x.abs() <= max_coordinate and y.abs() <= max_coordinate
  }
}

// `half` is half the width or height of an ellipse, in cells of this size.
pub spec fn is_short(half: F64, size: F64, spacing: F64) -> Bool {
  0.0 <= half <= max_cells and half * size <= max_half_spacings * spacing + max_blur * size
}

// The first cell whose center lies beyond this place. The clamp is to the range of a Size.
pub spec fn first_after(place: F64) -> Int { (place + 1.0).to_int_clamped(0, 1 << 56) }

// Whether a place that's `offset` meters into the grid is near the center of the cell at `index`.
pub spec fn is_near(offset: F64, index: Int, size: F64, spacing: F64) -> Bool {
  (offset - (F64(index) + 0.5) * size).abs() <= near_spacings * spacing + size
}

// A cell in the span of a short ellipse is near its center. `offset` is in meters, and `center` is
// the same place in cells. The three lemmas below are the steps.
pub proof fn short_span_stays_near(offset: F64, half: F64, index: Int, size: F64, spacing: F64) {
  spec center = offset * (1.0 / size) - 0.5

  require is_ordinary(size), is_ordinary(spacing), is_short(half, size, spacing)
  require 0 <= index <= max_index, offset.abs() <= max_offset
  require first_after(center - half) <= index < first_after(center + half)

  claim is_near(offset, index, size, spacing)

  truncates(center - half + 1.0, index)
  truncates(center + half + 1.0, index)
  lies_in_span(center, half, F64(index))
  scales_to_meters(offset, half, F64(index), size, spacing)
}

proof fn truncates(place: F64, index: Int) {
  require 0 <= index <= max_index, place.abs() <= max_rim

  claim if place.to_int_clamped(0, 1 << 56) <= index {
    place <= F64(index) + (1.0 + room)
  } else {
    place >= F64(index) + (1.0 - room)
  }
}

proof fn lies_in_span(center: F64, half: F64, index: F64) {
  require 0.0 <= index <= F64(max_index), center.abs() <= max_center, 0.0 <= half <= max_cells
  require center - half + 1.0 <= index + (1.0 + room), center + half + 1.0 >= index + (1.0 - room)

  claim (center - index).abs() <= half + wide_room
}

proof fn scales_to_meters(offset: F64, half: F64, index: F64, size: F64, spacing: F64) {
  require is_ordinary(size), is_ordinary(spacing), is_short(half, size, spacing)
  require 0.0 <= index <= F64(max_index), offset.abs() <= max_offset
  require (offset * (1.0 / size) - 0.5 - index).abs() <= half + wide_room

  claim (offset - (index + 0.5) * size).abs() <= near_spacings * spacing + size
}
