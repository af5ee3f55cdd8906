// Keeps, for each cell, the best look that any pass has had at it, and what that pass saw.

part legend

import ./coverage {
  Cloud, Hit, Patch, are_right, have_no_repeats, is_right_brightness, is_right_share, no_cloud,
}
import ./pass { Angle, Pass }
import ./scene { Scene }

// One pass's look at one cell.
pub data Look { id: Int, time: Moment, angle: Angle, is_cloudy: Bool }

// The rule for overlaps: clear first, then straighter, and then newer. The id settles a full tie,
// so that the order in which passes arrive never matters.
pub spec fn Look.is_as_good_as(self, other: Look) -> Bool {
  if @is_cloudy != other.is_cloudy { return other.is_cloudy }
  @angle < other.angle
    or (@angle == other.angle and @time > other.time)
    or (@angle == other.angle and @time == other.time and @id >= other.id)
}

fn Look.beats(self, other: Look) -> Bool {
  claim result == not other.is_as_good_as(self)

  if @is_cloudy != other.is_cloudy { return not @is_cloudy }
  if @angle != other.angle { return @angle < other.angle }
  if @time != other.time { return @time > other.time }
  @id > other.id
}

data Stamp { id: Int, time: Moment }

// A Look in a third of the memory, but for its cloud. `pass` is a position in the list of stamps.
data Holder { pass: u32, angle: Angle }

// Each layer has a value for each cell, which means nothing until the cell has a holder.
pub type Composite {
  stamps: List<Stamp>,
  holders: List<Holder?>,
  brightness: List<List<F32>>,
  categories: List<List<u8>>,
  // None without a screen.
  clouds: List<Cloud>?,
}
  claim every layer in @brightness { layer.size == @holders.size }
  claim every layer in @categories { layer.size == @holders.size }
  claim if @clouds is some(layer) { layer.size == @holders.size }
  claim every found in @holders {
    if found is some(holder) { holder.pass < @stamps.size }
  }

  // An empty cell has no brightness.
  claim every layer in @brightness {
    every cell in 0..@holders.size {
      if @holders[cell] is none { layer[cell].is_nan() }
    }
  }

  // An id names exactly one pass.
  claim every i in 0..@stamps.size {
    every j in 0..i { @stamps[i].id != @stamps[j].id }
  }

pub fn Composite.new(
  cells: Size,
  brightness_layers: Size,
  category_layers: Size,
  is_screened: Bool = false,
) -> Composite {
  claim result.cell_count() == cells and result.is_screened() == is_screened
  claim result.brightness_layers() == brightness_layers
    and result.category_layers() == category_layers
  claim every cell in 0..cells { result.look(cell) is none }
  claim every id: Int { not result.has_pass(id) }

  Composite {
    stamps: [],
    holders: List<Holder?>.filled(cells, none),
    brightness: List.filled_by(brightness_layers, _ => List.filled(cells, F32.nan())),
    categories: List.filled_by(category_layers, _ => List.filled(cells, u8(0))),
    clouds: if is_screened { List.filled(cells, no_cloud) } else { none },
  }
}

pub fn Composite.cell_count(self) -> Size { @holders.size }
pub fn Composite.brightness_layers(self) -> Size { @brightness.size }
pub fn Composite.category_layers(self) -> Size { @categories.size }
pub spec fn Composite.is_screened(self) -> Bool { @clouds is not none }
pub fn Composite.has_pass(self, id: Int) -> Bool { @stamps.any(stamp => stamp.id == id) }

// The look that won the cell, or none if it's empty.
pub fn Composite.look(self, cell: Size) -> Look? {
  require cell < @cell_count()

  claim never panics

  holder = try @holders[cell]
  stamp = @stamps[Int(holder.pass)]
  Look { id: stamp.id, time: stamp.time, angle: holder.angle, is_cloudy: @cloud_at(cell).is_cloudy }
}

fn Composite.cloud_at(self, cell: Size) -> Cloud {
  proved require cell < @cell_count()

  if @clouds is some(clouds) { clouds[cell] } else { no_cloud }
}

// NaN if the cell is empty, or its pass had no reading in this layer.
pub fn Composite.brightness_at(self, layer: Size, cell: Size) -> F32 {
  require layer < @brightness_layers(), cell < @cell_count()

  claim never panics

  @brightness[layer][cell]
}

pub fn Composite.category_at(self, layer: Size, cell: Size) -> u8? {
  require layer < @category_layers(), cell < @cell_count()

  claim never panics

  if @holders[cell] is none { none } else { @categories[layer][cell] }
}

// NaN if the cell is empty.
pub fn Composite.cloud_share_at(self, cell: Size) -> F32 {
  require cell < @cell_count()

  claim never panics

  if @holders[cell] is none { F32.nan() } else { @cloud_at(cell).share }
}

pub spec fn Composite.names(self, cell: Int, id: Int) -> Bool {
  0 <= cell < @cell_count() and @look(cell)?.id == id
}

// How many cells name this pass.
pub spec fn Composite.cells_of(self, id: Int) -> Int {
  range_list(0, @cell_count()).count(cell => @names(cell, id))
}

pub spec fn Composite.is_cloudy(self, cell: Int) -> Bool {
  0 <= cell < @cell_count() and @look(cell) is some(look) and look.is_cloudy
}

pub spec fn Composite.is_clear(self, cell: Int) -> Bool {
  0 <= cell < @cell_count() and @look(cell) is some(look) and not look.is_cloudy
}

// How many cells were cloudy before, and are now clear.
pub spec fn Composite.cells_cleared(self, before: Composite) -> Int {
  range_list(0, @cell_count()).count(cell => before.is_cloudy(cell) and @is_clear(cell))
}

// Whether the cell is held by a look that's at least as good as this one.
pub spec fn Composite.matches_or_beats(self, cell: Int, look: Look) -> Bool {
  0 <= cell < @cell_count() and @look(cell) is some(held) and held.is_as_good_as(look)
}

pub spec fn Composite.has_shape_of(self, other: Composite) -> Bool {
  @cell_count() == other.cell_count()
    and @brightness_layers() == other.brightness_layers()
    and @category_layers() == other.category_layers()
    and @is_screened() == other.is_screened()
}

// Whether the cell is the same in both, in its look and in every layer.
pub spec fn Composite.keeps(self, before: Composite, cell: Int) -> Bool {
  0 <= cell < @cell_count()
    and @has_shape_of(before)
    and @look(cell) == before.look(cell)
    and identical(@cloud_share_at(cell), before.cloud_share_at(cell))
    and (every layer in 0..@brightness_layers() {
      identical(@brightness_at(layer, cell), before.brightness_at(layer, cell))
    })
    and (every layer in 0..@category_layers() {
      @category_at(layer, cell) == before.category_at(layer, cell)
    })
}

// Whether the cell names the pass, and has everything from the patch's hit at this position. Its
// categories are then those of one of the pass's pixels.
pub spec fn Composite.shows_hit(self, cell: Int, pass: Pass, patch: Patch, at: Int) -> Bool {
  0 <= cell < @cell_count()
    and patch.hits.get(at) is some(hit)
    and hit.cell == cell
    and @look(cell) == look_of(pass, hit, patch.cloud(at))
    and identical(@cloud_share_at(cell), patch.cloud(at).share)
    and (every layer in 0..@brightness_layers() {
      patch.brightness.get(layer)?.get(at) is some(value)
        and identical(@brightness_at(layer, cell), value)
    })
    and (every layer in 0..@category_layers() {
      pass.categories.get(layer)?.get(hit.pixel) is some(value)
        and @category_at(layer, cell) == value
    })
}

// Whether the cell has the angle, cloud and categories of a pixel that weighs most there.
pub spec fn Composite.shows_pixel(self, cell: Int, scene: Scene, pixel: Int) -> Bool {
  0 <= cell < @cell_count()
    and scene.is_heaviest(pixel, cell)
    and @look(cell) is some(look)
    and look.time == scene.pass.time
    and scene.pass.angle(pixel) == look.angle
    and scene.is_cloudy(pixel) == look.is_cloudy
    and every layer in 0..@category_layers() {
      scene.pass.categories.get(layer)?.get(pixel) is some(value)
        and @category_at(layer, cell) == value
    }
}

// Whether all that the cell holds came from pixels that reach it, and a clear cell's brightness
// from clear ones.
pub spec fn Composite.shows(self, cell: Int, scene: Scene) -> Bool {
  (any pixel in 0..scene.pixel_count() { @shows_pixel(cell, scene, pixel) })
    and is_right_share(@cloud_share_at(cell), scene, cell)
    and every layer in 0..@brightness_layers() {
      is_right_brightness(@brightness_at(layer, cell), scene, layer, cell, @is_cloudy(cell))
    }
}

// Whether the patch has this map's layers, and its hits name cells and pixels that exist.
pub spec fn Composite.fits(self, pass: Pass, patch: Patch) -> Bool {
  pass.categories.size == @category_layers()
    and patch.brightness.size == @brightness_layers()
    and (@is_screened() or patch.clouds is none)
    and (every values in patch.brightness { values.size == patch.hits.size })
    and every hit in patch.hits {
      hit.cell < @cell_count() and every flags in pass.categories { hit.pixel < flags.size }
    }
}

pub spec fn look_of(pass: Pass, hit: Hit, cloud: Cloud) -> Look {
  Look { id: pass.id, time: pass.time, angle: hit.angle, is_cloudy: cloud.is_cloudy }
}

// Whether each cell was either left alone or replaced whole by a hit, and its look is no worse.
pub spec fn Composite.draws_on(self, before: Composite, pass: Pass, patches: [Patch]) -> Bool {
  @has_shape_of(before)
    and (every cell in 0..@cell_count() {
      if before.look(cell) is some(held) { @matches_or_beats(cell, held) }
    })
    and (every cell in 0..@cell_count() {
      @keeps(before, cell) or any patch in patches {
        any at in 0..patch.hits.size { @shows_hit(cell, pass, patch, at) }
      }
    })
}

// Whether no cell ended up with a worse look than the pass offered it.
pub spec fn Composite.misses_nothing(self, pass: Pass, patches: [Patch]) -> Bool {
  every patch in patches {
    every at, hit in patch.hits {
      @matches_or_beats(hit.cell, look_of(pass, hit, patch.cloud(at)))
    }
  }
}

// How many cells a pass won, and how many of those it turned from cloudy to clear.
pub data Gains { won: Int, cleared: Int }

// Gives the pass each cell of its patches where it has the best look so far.
pub fn Composite.overlay(edit self, pass: Pass, patches: [Patch]) -> Gains {
  require not @has_pass(pass.id)
  proved require have_no_repeats(patches), every patch in patches { @fits(pass, patch) }

  claim never panics except [too_many_passes]
  claim @draws_on(old self, pass, patches)
  claim @misses_nothing(pass, patches)
  claim every id: Int { @has_pass(id) == (id == pass.id or (old self).has_pass(id)) }
  claim result.won == @cells_of(pass.id) and result.cleared == @cells_cleared(old self)

  @stamps.push(Stamp { id: pass.id, time: pass.time })

  var won = 0, cleared = 0
  for which, patch in patches {
    invariant won == @cells_of(pass.id) and cleared == @cells_cleared(old self)
    invariant every cell in 0..@cell_count() {
      if @names(cell, pass.id) {
        any earlier in 0..which { patches[earlier].covers(cell) }
      }
    }

    for at in 0..patch.hits.size {
      invariant @draws_on(old self, pass, patches)
      invariant @misses_nothing(pass, patches[..which])
      invariant won == @cells_of(pass.id) and cleared == @cells_cleared(old self)
      invariant every cell in 0..@cell_count() {
        if @names(cell, pass.id) {
          (any earlier in 0..which { patches[earlier].covers(cell) })
            or any earlier in 0..at { patch.hits[earlier].cell == cell }
        }
      }

      spec (before, target) = (self, patch.hits[at].cell)
      outcome = @offer_hit(pass, patch, at)
      proof one_cell_is_cleared(self, before, old self, target)
      if outcome is not :lost { won += 1 }
      if outcome is :cleared { cleared += 1 }
    }
  }

  Gains { won, cleared }
}

// `cleared` is a win that turns a cloudy cell clear.
type Outcome = lost | won | cleared

// The pass is the one that was stamped last.
fn Composite.offer_hit(edit self, pass: Pass, patch: Patch, at: Size) -> Outcome {
  proved require at < patch.hits.size, @fits(pass, patch)
  proved require @stamps.last() == Stamp { id: pass.id, time: pass.time }

  spec target = patch.hits[at].cell
  claim never panics except [too_many_passes]
  claim @stamps == old @stamps and @has_shape_of(old self)
  claim (result is :lost)
    == (old self).matches_or_beats(target, look_of(pass, patch.hits[at], patch.cloud(at)))
  claim if result is :lost {
    identical(self, old self)
  } else {
    @shows_hit(target, pass, patch, at)
  }

  claim (result is :cleared) == ((old self).is_cloudy(target) and @is_clear(target))
  claim every cell in 0..@cell_count() { cell == target or @keeps(old self, cell) }
  claim if result is not :lost and not (old self).names(target, pass.id) {
    @cells_of(pass.id) == (old self).cells_of(pass.id) + 1
  }

  (hit, cloud) = (patch.hits[at], patch.cloud(at))
  offered = Look { id: pass.id, time: pass.time, angle: hit.angle, is_cloudy: cloud.is_cloudy }
  before = @look(hit.cell)
  if before is some(held) and not offered.beats(held) { return :lost }

  newest = u32.of(@stamps.size - 1) else too_many_passes()
  @holders[hit.cell] = Holder { pass: newest, angle: hit.angle }
  for layer, edit values in @brightness { values[hit.cell] = patch.brightness[layer][at] }
  for layer, edit values in @categories { values[hit.cell] = pass.categories[layer][hit.pixel] }
  if edit @clouds is some(clouds) { clouds[hit.cell] = cloud }
  proof count_differs_at(
    range_list(0, @cell_count()),
    target,
    cell => @names(cell, pass.id),
    cell => (old self).names(cell, pass.id),
  )
  if before?.is_cloudy == true and not cloud.is_cloudy { :cleared } else { :won }
}

// If one cell changes for the first time since `start`, only it can add to the count.
proof fn one_cell_is_cleared(after: Composite, before: Composite, start: Composite, target: Size) {
  require after.has_shape_of(before), before.keeps(start, target)
  require every cell in 0..after.cell_count() { cell == target or after.keeps(before, cell) }

  claim after.cells_cleared(start)
    == before.cells_cleared(start) + Int(before.is_cloudy(target) and after.is_clear(target))

  count_differs_at(
    range_list(0, after.cell_count()),
    target,
    cell => start.is_cloudy(cell) and after.is_clear(cell),
    cell => start.is_cloudy(cell) and before.is_clear(cell),
  )
}

pub fn too_many_passes() -> never { panic("a map can't hold more than 2^32 passes") }

pub proof fn won_cells_show_the_scene(
  after: Composite,
  before: Composite,
  scene: Scene,
  patches: [Patch],
) {
  require after.draws_on(before, scene.pass, patches), not before.has_pass(scene.pass.id)
  require every patch in patches { patch.is_right(scene) }

  claim every cell in 0..after.cell_count() {
    if after.names(cell, scene.pass.id) { after.shows(cell, scene) }
  }

  prove every cell in 0..after.cell_count() {
    every patch in patches {
      every at, hit in patch.hits {
        if after.shows_hit(cell, scene.pass, patch, at) {
          after.shows_pixel(cell, scene, hit.pixel) and after.shows(cell, scene)
        }
      }
    }
  }
}

pub proof fn reached_cells_are_filled(after: Composite, scene: Scene, patches: [Patch]) {
  require after.misses_nothing(scene.pass, patches)
  require are_right(patches, scene), after.cell_count() == scene.grid.cell_count()

  claim every cell in 0..after.cell_count() {
    if scene.is_reached(cell) { after.look(cell) is not none }
  }
}

pub proof fn clear_looks_are_kept(
  after: Composite,
  before: Composite,
  scene: Scene,
  patches: [Patch],
) {
  require after.draws_on(before, scene.pass, patches), after.misses_nothing(scene.pass, patches)
  require are_right(patches, scene), after.cell_count() == scene.grid.cell_count()

  claim every cell in 0..after.cell_count() {
    if before.is_clear(cell) or scene.sees_clear(cell) { after.is_clear(cell) }
  }

  prove every patch in patches {
    every at, hit in patch.hits {
      if scene.sees_clear(hit.cell) { not patch.cloud(at).is_cloudy and after.is_clear(hit.cell) }
    }
  }
}
