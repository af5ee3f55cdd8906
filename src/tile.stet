// A tile is a small window of the grid, whose cells are added up together. A slot is a cell's index
// in its tile.

import ./window { Window }

// A tile's sums should fit in a core's cache.
pub const max_tile_side = 128

pub spec fn is_tile(cells: Window) -> Bool {
  not cells.is_empty() and cells.fits_in_square(max_tile_side)
}

pub fn slot_count(tile: Window) -> Size {
  proved require is_tile(tile)

  claim never panics
  claim result == tile.area() and result <= max_tile_side * max_tile_side

  (tile.right - tile.left) * (tile.bottom - tile.top)
}
