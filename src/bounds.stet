// The numbers in the proofs about distance, in reach.stet, own_cell.stet and grid.stet. No running
// code uses them. Those that follow from others are worked out here, so a change carries through,
// and `stet prove` says whether the README's promises still hold.

import ./grid { blur }

// What the README promises. Change these only together with it.

// The sizes of cells and the values of `max_spacing`, in meters, that the proofs cover.
pub spec fn is_ordinary(length: F64) -> Bool { 1.0 <= length <= max_length }

const max_length = 1e9

// A pixel only reaches cells within this many times `max_spacing`, plus one cell. So this has to be
// above `max_half_spacings`, and `max_blur` has to stay below one cell.
pub const near_spacings = 1.5

// A pixel reaches its own cell if `max_spacing` is at most this many cells. A footprint that's
// longer still could be too thin, for its length, to survive rounding.
pub const max_spacing_in_cells = 800.0

// Room for rounding. The exact values don't matter: more than an F64 loses here, and too little to
// use up the gap between what's true and what's promised.

// For one or two operations.
pub const room = 0.001

// For a longer formula, or one that adds up results that each have `room`.
pub const wide_room = 0.01

// How far a pixel reaches, on one axis.

// In multiples of `max_spacing`: a step to a close neighbor, and the mean of two such steps.
pub const max_step = 1.0 + room
pub const max_mean_step = max_step + room

// Half of an ellipse's width is √(across² + along² + blur²). That's at most √2 mean steps, plus the
// blur.
pub const max_half_spacings = F64(2.0).sqrt() * max_mean_step + wide_room
pub const max_blur = blur + wide_room

// Why a pixel reaches its own cell. These are in cells.

// The cell's center is this close, on each axis. The blur has to be over √2 times as much.
pub const half_a_cell = 0.5 + room

// The blur is all that keeps the smallest ellipse wider than that.
pub const min_blur = blur - wide_room

// It adds blur² to xx and yy in the ellipse's matrix. So in exact arithmetic,
//   2 |xy| <= xx + yy - 2 blur²
//   determinant >= blur² (xx + yy) - blur⁴ >= blur⁴
// Each bound below gives up some room. The determinant's needs the most, since it's the difference
// of two products that may be near `max_determinant`.
pub const blur_squared = blur * blur
pub const min_blur_squared = blur_squared - 2.0 * room
pub const max_blur_fourth = blur_squared * blur_squared + wide_room
pub const min_determinant = blur_squared * blur_squared - 2.0 * wide_room

// The weight is depth⁴. At the cell's center, the depth is at least 1 - 2 half_a_cell² / blur²,
// which is about 0.1, and at most 1. Any bounds will do that keep depth⁴ finite and above zero.
pub const min_depth = 0.01
pub const max_depth = 10.0

// Ceilings. The prover only follows the rounding of a number whose size it knows, so each of these
// is just a round number above the largest that can occur.

// A position is an F32, so it's below 3.5e38 meters.
pub const max_coordinate = 4e38

// The same, measured from the grid's corner, then in cells, and then at the ellipse's rim. Each
// only has to be a little more than the one before.
pub const max_offset = 2.0 * max_coordinate
pub const max_center = 2.0 * max_offset
pub const max_rim = 2.0 * max_center

// The most columns or rows that a Grid may have.
pub const max_index = 1_000_000_000

// In cells, which are at least 1 m: half of an ellipse, and the center of one that's on the grid.
pub const max_cells = 2.0 * max(max_length, F64(max_index))

// Within `max_spacing_in_cells`: a mean step in cells, an entry of the matrix, which adds two
// products of steps and the blur, and the determinant.
pub const max_step_in_cells = 1.25 * max_spacing_in_cells
pub const max_entry = 3.0 * max_step_in_cells * max_step_in_cells
pub const max_determinant = 1.1 * max_entry * max_entry
