// Spreads one pass over the grid. The pass is cut into blocks and the grid into tiles, and each
// tile adds up the blocks that reach it, always in the same order. So tiles can be worked on in
// parallel, and the result doesn't depend on their size or on the number of cores.

import parallel
import ./grid { Ellipse, Grid }
import ./pass { Angle, Pass }
import ./scene { Scene }
import ./tiling { Tiling }
import ./window { Window }

// A cell that the pass covers, the pixel that weighs most there, and that pixel's angle.
pub data Hit { cell: Size, pixel: Size, angle: Angle }

// Some of the covered cells. Each layer of brightness has a value for each hit.
pub data Patch { hits: List<Hit>, brightness: List<List<F32>> }

// Of the pixels that have a reading, those without a footprint or an angle are skipped.
pub data Coverage { patches: List<Patch>, placed_pixels: Int, skipped_pixels: Int }

pub fn resample(pass: Pass, grid: Grid) -> Coverage {
  proved require pass.is_whole()

  // A tile's sums should fit in a core's cache, and a small grid still needs a tile for each core.
  resample_in_tiles(Scene.new(pass, grid), (max(grid.columns, grid.rows) / 16).clamp(8, 128))
}

fn resample_in_tiles(scene: Scene, tile_side: Size) -> Coverage {
  (pass, grid) = (scene.pass, scene.grid)
  swath_tiling = Tiling { columns: pass.scanner.columns, rows: pass.rows(), side: block_side }
  blocks = parallel.filled_by(swath_tiling.count(), number => {
    survey(scene, swath_tiling.square(number))
  })

  tiling = Tiling { columns: grid.columns, rows: grid.rows, side: tile_side }
  reaching = tiling.overlaps(blocks.map(block => block.cells))
  patches = parallel.filled_by(tiling.count(), number => {
    if reaching[number].is_empty() { return Patch { hits: [], brightness: [] } }
    var sums = Sums.new(tiling.square(number), pass.brightness.size)
    for at in reaching[number] { sums.add_block(scene, blocks[at].pixels) }
    sums.into_patch(pass, grid)
  })

  Coverage {
    patches,
    placed_pixels: blocks.sum(block => block.placed),
    skipped_pixels: blocks.sum(block => block.skipped),
  }
}

const block_side = 16

// A square of pixels, and the cells that they can reach.
data Block { pixels: Window, cells: Window, placed: Int = 0, skipped: Int = 0 }

fn survey(scene: Scene, pixels: Window) -> Block {
  proved require pixels.is_inside(scene.pass.window())

  claim result.pixels == pixels
  claim result.cells.right <= scene.grid.columns and result.cells.bottom <= scene.grid.rows

  var block = Block { pixels, cells: Window { left: 0, top: 0, right: 0, bottom: 0 } }
  for row in pixels.top..pixels.bottom {
    for column in pixels.left..pixels.right {
      if scene.ellipse(row, column) is some(ellipse) {
        block.cells = block.cells.union(ellipse.window(scene.grid.window()))
        block.placed += 1
      } else if scene.pass.has_reading(scene.pass.window().index(row, column)) {
        block.skipped += 1
      }
    }
  }

  block
}

data Heaviest { weight: F64 = 0.0, pixel: Size = 0 }
data Mean { total: F64 = 0.0, weight: F64 = 0.0 }

// What a tile's cells have received so far. `means` has all of a cell's layers side by side.
type Sums { cells: Window, layers: Size, heaviest: List<Heaviest>, means: List<Mean> }

fn Sums.new(cells: Window, layers: Size) -> Sums {
  count = (cells.right - cells.left) * (cells.bottom - cells.top)
  Sums {
    cells,
    layers,
    heaviest: List.filled(count, Heaviest {}),
    means: List.filled(count * layers, Mean {}),
  }
}

fn Sums.add_block(edit self, scene: Scene, pixels: Window) {
  proved require pixels.is_inside(scene.pass.window())

  for row in pixels.top..pixels.bottom {
    for column in pixels.left..pixels.right {
      ellipse = scene.ellipse(row, column) else continue
      @add_pixel(scene.pass, scene.pass.window().index(row, column), ellipse)
    }
  }
}

inline fn Sums.add_pixel(edit self, pass: Pass, pixel: Size, ellipse: Ellipse) {
  window = ellipse.window(@cells)
  for row in window.top..window.bottom {
    for column in window.left..window.right {
      weight = ellipse.weight(row, column)
      if weight == 0.0 { continue }

      slot = @cells.index(row, column)
      if weight > @heaviest[slot].weight { @heaviest[slot] = Heaviest { weight, pixel } }
      for layer, readings in pass.brightness {
        if not readings[pixel].is_finite() { continue }
        edit mean = @means[slot * @layers + layer]
        mean.total += weight * F64(readings[pixel])
        mean.weight += weight
      }
    }
  }
}

fn Sums.into_patch(self, pass: Pass, grid: Grid) -> Patch {
  proved require @cells.is_inside(grid.window())

  var patch = Patch { hits: [], brightness: List.filled(@layers, List<F32>()) }
  for row in @cells.top..@cells.bottom {
    for column in @cells.left..@cells.right {
      slot = @cells.index(row, column)
      if @heaviest[slot].weight == 0.0 { continue }

      pixel = @heaviest[slot].pixel
      patch.hits.push(Hit {
        cell: grid.window().index(row, column),
        pixel,
        angle: pass.angle(pixel),
      })

      for layer in 0..@layers {
        mean = @means[slot * @layers + layer]
        patch.brightness[layer].push(
          if mean.weight > 0.0 { F32(mean.total / mean.weight) } else { F32.nan() }
        )
      }
    }
  }

  patch
}
