// Lemmas by which a pixel reaches the cell that it lies in, in spite of the rounding of floats.

import ./reach { first_after, is_ordinary }

// Whether a place that's `offset` meters into the grid lies in the cell at `index`, or on its edge.
pub spec fn lies_in(offset: F64, index: Int, size: F64) -> Bool {
  (offset - (F64(index) + 0.5) * size).abs() <= 0.5 * size
}

pub proof fn is_half_a_cell_away(offset: F64, index: F64, size: F64) {
  spec center = offset * (1.0 / size) - 0.5

  require is_ordinary(size), 0.0 <= index <= 1e9, offset.abs() <= 1e39
  require (offset - (index + 0.5) * size).abs() <= 0.5 * size

  claim center.abs() <= 2e9 and (index - center).abs() <= 0.501
}

pub proof fn span_has_own_cell(center: F64, half: F64, index: Int) {
  require 0 <= index <= 1_000_000_000, 0.74 <= half <= 2e9
  require center.abs() <= 2e9, (F64(index) - center).abs() <= 0.501

  claim first_after(center - half) <= index < first_after(center + half)
}

// Whether an ellipse's matrix is that of one that has been blurred, so that it's nowhere thin.
pub spec fn is_blurred(xx: F64, yy: F64, xy: F64, determinant: F64) -> Bool {
  0.5625 <= xx <= 3e6
    and 0.5625 <= yy <= 3e6
    and xy.abs() <= 3e6
    and 2.0 * xy.abs() <= xx + yy - 1.12
    and 0.29 <= determinant <= 1e13
    and determinant >= 0.56 * (xx + yy) - 0.33
}

pub proof fn is_few_cells(step: F64, spacing: F64, size: F64) {
  require is_ordinary(size), is_ordinary(spacing)
  require spacing <= 800.0 * size, step.abs() <= 1.002 * spacing

  claim (step * (1.0 / size)).abs() <= 1e3 and (-step * (1.0 / size)).abs() <= 1e3
}

// The two steps of a footprint are (a, c) and (b, d), in cells.
pub proof fn blur_thickens(a: F64, b: F64, c: F64, d: F64) {
  spec xx = a * a + b * b + 0.75 * 0.75
  spec yy = c * c + d * d + 0.75 * 0.75
  spec xy = a * c + b * d

  require a.abs() <= 1e3, b.abs() <= 1e3, c.abs() <= 1e3, d.abs() <= 1e3

  claim is_blurred(xx, yy, xy, xx * yy - xy * xy)
}

pub proof fn rim_is_beyond_own_cell(xx: F64, yy: F64, xy: F64, determinant: F64, x: F64, y: F64) {
  spec inverse = 1.0 / determinant

  require is_blurred(xx, yy, xy, determinant), x.abs() <= 0.501, y.abs() <= 0.501

  claim 0.01
    <= 1.0 - (yy * inverse * x * x + -2.0 * xy * inverse * x * y + xx * inverse * y * y)
    <= 10.0
}

pub proof fn weight_is_above_zero(depth: F64) {
  require 0.01 <= depth <= 10.0

  claim (depth * depth) * (depth * depth) > 0.0
}
