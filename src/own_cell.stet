// Lemmas by which a pixel reaches the cell that it lies in, in spite of the rounding of floats.
// bounds.stet explains their numbers.

import ./bounds {
  blur_squared, half_a_cell, is_ordinary, max_blur_fourth, max_cells, max_depth, max_determinant,
  max_entry, max_index, max_mean_step, max_offset, max_spacing_in_cells, max_step_in_cells,
  min_blur, min_blur_squared, min_depth, min_determinant,
}
import ./reach { first_after }

// Whether a place that's `offset` meters into the grid lies in the cell at `index`, or on its edge.
pub spec fn lies_in(offset: F64, index: Int, size: F64) -> Bool {
  (offset - (F64(index) + 0.5) * size).abs() <= 0.5 * size
}

pub proof fn own_center_is_within_half_a_cell(offset: F64, index: F64, size: F64) {
  spec center = offset * (1.0 / size) - 0.5

  require is_ordinary(size), 0.0 <= index <= F64(max_index), offset.abs() <= max_offset
  require (offset - (index + 0.5) * size).abs() <= 0.5 * size

  claim center.abs() <= max_cells and (index - center).abs() <= half_a_cell
}

pub proof fn span_has_own_cell(center: F64, half: F64, index: Int) {
  require 0 <= index <= max_index, min_blur <= half <= max_cells
  require center.abs() <= max_cells, (F64(index) - center).abs() <= half_a_cell

  claim first_after(center - half) <= index < first_after(center + half)
}

// Whether an ellipse's matrix is that of one that has been blurred, so that it's nowhere thin.
pub spec fn is_blurred(xx: F64, yy: F64, xy: F64, determinant: F64) -> Bool {
  blur_squared <= xx <= max_entry
    and blur_squared <= yy <= max_entry
    and xy.abs() <= max_entry
    and 2.0 * xy.abs() <= xx + yy - 2.0 * min_blur_squared
    and min_determinant <= determinant <= max_determinant
    and determinant >= min_blur_squared * (xx + yy) - max_blur_fourth
}

pub proof fn modest_step_spans_few_cells(step: F64, spacing: F64, size: F64) {
  require is_ordinary(size), is_ordinary(spacing)
  require spacing <= max_spacing_in_cells * size, step.abs() <= max_mean_step * spacing

  claim (step * (1.0 / size)).abs() <= max_step_in_cells
    and (-step * (1.0 / size)).abs() <= max_step_in_cells
}

// The two steps of a footprint are (a, c) and (b, d), in cells.
pub proof fn blur_thickens(a: F64, b: F64, c: F64, d: F64) {
  spec xx = a * a + b * b + blur_squared
  spec yy = c * c + d * d + blur_squared
  spec xy = a * c + b * d

  require a.abs() <= max_step_in_cells,
    b.abs() <= max_step_in_cells,
    c.abs() <= max_step_in_cells,
    d.abs() <= max_step_in_cells

  claim is_blurred(xx, yy, xy, xx * yy - xy * xy)
}

// The claim is about the depth that `Ellipse.weight` works out, at (x, y) from the center.
pub proof fn rim_is_beyond_own_cell(xx: F64, yy: F64, xy: F64, determinant: F64, x: F64, y: F64) {
  spec inverse = 1.0 / determinant

  require is_blurred(xx, yy, xy, determinant), x.abs() <= half_a_cell, y.abs() <= half_a_cell

  claim min_depth
    <= 1.0 - (yy * inverse * x * x + -2.0 * xy * inverse * x * y + xx * inverse * y * y)
    <= max_depth
}

pub proof fn weight_is_above_zero(depth: F64) {
  require min_depth <= depth <= max_depth

  claim (depth * depth) * (depth * depth) > 0.0
}
