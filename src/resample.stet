// Spreads one pass over the grid. The pass is cut into blocks and the grid into tiles, and each
// tile adds up the blocks that reach it, always in the same order. So tiles can be worked on in
// parallel, and the result doesn't depend on their size or on the number of cores.

import parallel
import ./counting { add_up, count_before, count_ends, count_in, count_steps, squares_add_up }
import ./coverage { Coverage, Patch, are_right }
import ./pass { Pass }
import ./scene { Scene }
import ./sums { Sums }
import ./tile { is_tile, max_tile_side }
import ./tiling { Tiling }
import ./window { Window }

pub fn resample(scene: Scene) -> Coverage {
  claim never panics
  claim are_right(result.patches, scene)
  claim result.counts_pixels_of(scene)

  // A small grid still needs a tile for each core.
  tile_side = (max(scene.grid.columns, scene.grid.rows) / 16).clamp(8, max_tile_side)
  resample_in_tiles(scene, tile_side)
}

fn resample_in_tiles(scene: Scene, tile_side: Size) -> Coverage {
  require 1 <= tile_side <= max_tile_side

  claim never panics
  claim are_right(result.patches, scene)
  claim result.counts_pixels_of(scene)

  blocks = survey_all(scene)
  Coverage {
    patches: resample_tiles(scene, tile_side, blocks),
    placed_pixels: add_up(blocks.map(block => block.placed)),
    skipped_pixels: add_up(blocks.map(block => block.skipped)),
  }
}

fn resample_tiles(scene: Scene, side: Size, blocks: [Block]) -> List<Patch> {
  proved require 1 <= side <= max_tile_side, is_survey(blocks, scene)

  claim never panics
  claim are_right(result, scene)

  tiling = Tiling { columns: scene.grid.columns, rows: scene.grid.rows, side }
  windows = blocks.map(block => block.cells)
  reaching = tiling.overlaps(windows)
  prove every at, block in blocks { block.cells == windows[at] }
  prove tiling.window() == scene.grid.window()
  prove every number, found in reaching {
    has_all_reaching(found, blocks, scene, tiling.square(number))
  } by {
    unfold has_all_reaching(found, blocks, scene, tiling.square(number))
  }

  patches = parallel.filled_by(tiling.count(), number => {
    resample_tile(scene, tiling.square(number), blocks, reaching[number])
  })

  prove every cell in 0..scene.grid.cell_count() {
    if scene.is_reached(cell) { patches[tiling.number_of(cell)].covers(cell) }
  }

  prove every number, patch in patches {
    every hit in patch.hits { tiling.number_of(hit.cell) == number }
  }

  proof squares_add_up(tiling, scene.reached_cells(), patches.map(patch => patch.hits.size))
  patches
}

// Whether `found` has positions of blocks, among them all that can reach the tile.
spec fn has_all_reaching(found: [Size], blocks: [Block], scene: Scene, tile: Window) -> Bool {
  opaque

  grid = scene.grid.window()
  (every at in found { at < blocks.size }) and every at, block in blocks {
    every cell in 0..grid.area() {
      if grid.is_in(cell, tile) and grid.is_in(cell, block.cells) { found.has(at) }
    }
  }
}

fn resample_tile(scene: Scene, tile: Window, blocks: [Block], reaching: [Size]) -> Patch {
  spec grid = scene.grid.window()
  proved require is_tile(tile), tile.is_inside(grid), is_survey(blocks, scene)
  proved require has_all_reaching(reaching, blocks, scene, tile)

  claim never panics
  claim result.is_right(scene) and result.fills(tile, scene)

  // A pixel whose block isn't listed can't reach the tile, so it's safe to leave out.
  prove every pixel in 0..scene.pixel_count() {
    scene.stays_out(pixel, tile) or reaching.has(block_of(scene, pixel))
  }

  if reaching.is_empty() {
    // So this tile adds nothing to the count of covered cells.
    prove count_in(grid, scene.reached_cells(), tile) == 0

    return Patch.empty(scene)
  }

  var sums = Sums.new(scene, tile)
  for done, at in reaching {
    invariant every pixel in 0..scene.pixel_count() {
      if scene.stays_out(pixel, tile) or reaching[..done].has(block_of(scene, pixel)) {
        sums.has_added(scene, pixel)
      }
    }

    sums.add_block(scene, blocks[at].pixels)
  }

  sums.into_patch(scene)
}

const block_side = 16

// A square of pixels, and the cells that they can reach.
data Block { pixels: Window, cells: Window, placed: Size = 0, skipped: Size = 0 }

fn block_tiling(pass: Pass) -> Tiling {
  Tiling { columns: pass.scanner.columns, rows: pass.rows(), side: block_side }
}

spec fn block_of(scene: Scene, pixel: Int) -> Int { block_tiling(scene.pass).number_of(pixel) }

// Whether each pixel is in a block, and reaches only that block's cells.
spec fn is_survey(blocks: [Block], scene: Scene) -> Bool {
  (every block in blocks {
    block.pixels.is_inside(scene.pass.window()) and block.cells.is_inside(scene.grid.window())
  })
    and every pixel in 0..scene.pixel_count() {
      blocks.get(block_of(scene, pixel)) is some(block)
        and scene.pass.window().is_in(pixel, block.pixels)
        and scene.stays_in(pixel, block.cells)
    }
}

fn survey_all(scene: Scene) -> List<Block> {
  claim never panics
  claim is_survey(result, scene)
  claim result.sum(block => block.placed) == scene.placed_pixels().count(is_placed => is_placed)
  claim result.sum(block => block.skipped) == scene.skipped_pixels().count(is_skipped => is_skipped)

  tiling = block_tiling(scene.pass)
  blocks = parallel.filled_by(tiling.count(), number => survey(scene, tiling.square(number)))
  proof {
    squares_add_up(tiling, scene.placed_pixels(), blocks.map(block => block.placed))
    squares_add_up(tiling, scene.skipped_pixels(), blocks.map(block => block.skipped))
  }

  blocks
}

fn survey(scene: Scene, pixels: Window) -> Block {
  spec swath = scene.pass.window()
  spec placed = scene.placed_pixels()
  spec skipped = scene.skipped_pixels()
  proved require not pixels.is_empty(), pixels.is_inside(swath)

  claim never panics
  claim result.pixels == pixels and result.cells.is_inside(scene.grid.window())
  claim every pixel in 0..scene.pixel_count() {
    if swath.is_in(pixel, pixels) { scene.stays_in(pixel, result.cells) }
  }

  claim result.placed == count_in(swath, placed, pixels)
  claim result.skipped == count_in(swath, skipped, pixels)

  proof {
    count_ends(swath, placed, pixels)
    count_ends(swath, skipped, pixels)
  }

  var block = Block { pixels, cells: Window { left: 0, top: 0, right: 0, bottom: 0 } }
  for row in pixels.top..pixels.bottom {
    invariant block.placed == count_before(swath, placed, pixels, row, pixels.left)
    invariant block.skipped == count_before(swath, skipped, pixels, row, pixels.left)

    for column in pixels.left..pixels.right {
      invariant block.placed == count_before(swath, placed, pixels, row, column)
      invariant block.skipped == count_before(swath, skipped, pixels, row, column)
      invariant every pixel in 0..scene.pixel_count() {
        if swath.is_in(pixel, pixels) and swath.is_before(pixel, row, column) {
          scene.stays_in(pixel, block.cells)
        }
      }

      proof {
        count_steps(swath, placed, pixels, row, column)
        count_steps(swath, skipped, pixels, row, column)
      }

      if scene.ellipse(row, column) is some(ellipse) {
        block.cells = block.cells.union(ellipse.window(scene.grid.window()))
        block.placed += 1
      } else if scene.pass.has_reading(scene.pass.window().index(row, column)) {
        block.skipped += 1
      }
    }
  }

  block
}
