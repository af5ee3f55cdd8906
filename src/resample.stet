// Spreads one pass over the grid. The pass is cut into blocks and the grid into tiles, and each
// tile adds up the blocks that reach it, always in the same order. So tiles can be worked on in
// parallel, and the result doesn't depend on their size or on the number of cores.

import parallel
import ./footprint { Swath }
import ./grid { Ellipse, Grid, Window }
import ./pass { Angle, Pass }
import ./tiling { Tiling }

// A cell that the pass covers, the pixel that weighs most there, and that pixel's angle.
pub data Hit { cell: Size, pixel: Size, angle: Angle }

// Some of the covered cells. Each layer of brightness has a value for each hit.
pub data Patch { hits: List<Hit>, brightness: List<List<F32>> }

// Of the pixels that have a reading, those without a footprint or an angle are skipped.
pub data Coverage { patches: List<Patch>, placed_pixels: Int, skipped_pixels: Int }

// The pass's arrays must be whole rows, all of the same size.
pub fn resample(pass: Pass, grid: Grid) -> Coverage {
  // A tile's sums should fit in a core's cache, and a small grid still needs a tile for each core.
  resample_in_tiles(pass, grid, (max(grid.columns, grid.rows) / 16).clamp(8, 128))
}

fn resample_in_tiles(pass: Pass, grid: Grid, tile_side: Size) -> Coverage {
  swath = Swath.new(pass, grid.projection)
  swath_tiling = Tiling { columns: pass.scanner.columns, rows: pass.rows(), side: block_side }
  blocks = parallel.filled_by(swath_tiling.count(), number => {
    survey(pass, swath, grid, swath_tiling.square(number))
  })

  tiling = Tiling { columns: grid.columns, rows: grid.rows, side: tile_side }
  reaching = tiling.overlaps(blocks.map(block => block.cells))
  patches = parallel.filled_by(tiling.count(), number => {
    if reaching[number].is_empty() { return Patch { hits: [], brightness: [] } }
    var sums = Sums.new(tiling.square(number), pass.brightness.size)
    for at in reaching[number] { sums.add_block(pass, swath, grid, blocks[at].pixels) }
    sums.into_patch(pass, grid)
  })

  Coverage {
    patches,
    placed_pixels: blocks.sum(block => block.placed),
    skipped_pixels: blocks.sum(block => block.skipped),
  }
}

const block_side = 16

// A square of pixels, and the cells that they can reach.
data Block { pixels: Window, cells: Window, placed: Int = 0, skipped: Int = 0 }

fn survey(pass: Pass, swath: Swath, grid: Grid, pixels: Window) -> Block {
  claim result.cells.right <= grid.columns and result.cells.bottom <= grid.rows

  var block = Block { pixels, cells: Window { left: 0, top: 0, right: 0, bottom: 0 } }
  each_reading(pass, swath, grid, pixels, (_, found) => {
    if found is some(ellipse) {
      block.cells = block.cells.union(ellipse.window(grid.window()))
      block.placed += 1
    } else {
      block.skipped += 1
    }
  })

  block
}

// Visits each pixel that has a reading, with its ellipse, or with none if it has to be skipped.
inline fn each_reading(
  pass: Pass,
  swath: Swath,
  grid: Grid,
  pixels: Window,
  visit: fn(Size, Ellipse?),
) {
  for row in pixels.top..pixels.bottom {
    scan = swath.scan_of(row)
    for column in pixels.left..pixels.right {
      pixel = row * pass.scanner.columns + column
      if not pass.has_reading(pixel) { continue }
      if pass.has_angle(pixel) and swath.footprint(scan, row, column) is some(footprint) {
        visit(pixel, grid.ellipse(footprint))
      } else {
        visit(pixel, none)
      }
    }
  }
}

data Heaviest { weight: F64 = 0.0, pixel: Size = 0 }
data Mean { total: F64 = 0.0, weight: F64 = 0.0 }

// What a tile's cells have received so far. `means` has all of a cell's layers side by side.
type Sums { cells: Window, layers: Size, heaviest: List<Heaviest>, means: List<Mean> }

fn Sums.new(cells: Window, layers: Size) -> Sums {
  count = (cells.right - cells.left) * (cells.bottom - cells.top)
  Sums {
    cells,
    layers,
    heaviest: List.filled(count, Heaviest {}),
    means: List.filled(count * layers, Mean {}),
  }
}

fn Sums.slot(self, row: Size, column: Size) -> Int {
  (row - @cells.top) * (@cells.right - @cells.left) + (column - @cells.left)
}

fn Sums.add_block(edit self, pass: Pass, swath: Swath, grid: Grid, pixels: Window) {
  each_reading(pass, swath, grid, pixels, (pixel, found) => {
    if found is some(ellipse) { @add_pixel(pass, pixel, ellipse) }
  })
}

inline fn Sums.add_pixel(edit self, pass: Pass, pixel: Size, ellipse: Ellipse) {
  window = ellipse.window(@cells)
  for row in window.top..window.bottom {
    for column in window.left..window.right {
      weight = ellipse.weight(row, column)
      if weight == 0.0 { continue }

      slot = @slot(row, column)
      if weight > @heaviest[slot].weight { @heaviest[slot] = Heaviest { weight, pixel } }
      for layer, readings in pass.brightness {
        if not readings[pixel].is_finite() { continue }
        edit mean = @means[slot * @layers + layer]
        mean.total += weight * F64(readings[pixel])
        mean.weight += weight
      }
    }
  }
}

fn Sums.into_patch(self, pass: Pass, grid: Grid) -> Patch {
  var patch = Patch { hits: [], brightness: List.filled(@layers, List<F32>()) }
  for row in @cells.top..@cells.bottom {
    for column in @cells.left..@cells.right {
      slot = @slot(row, column)
      if @heaviest[slot].weight == 0.0 { continue }

      pixel = @heaviest[slot].pixel
      patch.hits.push(Hit { cell: row * grid.columns + column, pixel, angle: pass.angle(pixel) })
      for layer in 0..@layers {
        mean = @means[slot * @layers + layer]
        patch.brightness[layer].push(
          if mean.weight > 0.0 { F32(mean.total / mean.weight) } else { F32.nan() }
        )
      }
    }
  }

  patch
}
