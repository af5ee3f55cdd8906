// Keeps, for each cell, the best look that any pass has had at it, and what that pass saw.

import ./pass { Angle, Pass }
import ./resample { Patch }

// One pass's look at one cell.
pub data Look { id: Int, time: Moment, angle: Angle }

// The id settles a full tie, so that the order in which passes arrive never matters.
fn Look.beats(self, other: Look) -> Bool {
  if @angle != other.angle { return @angle < other.angle }
  if @time != other.time { return @time > other.time }
  @id > other.id
}

data Stamp { id: Int, time: Moment }

// A Look in a third of the memory. `pass` is a position in the list of stamps.
data Holder { pass: u32, angle: Angle }

// Each layer has a value for each cell, which means nothing until the cell has a holder.
pub type Composite {
  stamps: List<Stamp>,
  holders: List<Holder?>,
  brightness: List<List<F32>>,
  categories: List<List<u8>>,
}

pub fn Composite.new(cells: Size, brightness_layers: Size, category_layers: Size) -> Composite {
  Composite {
    stamps: [],
    holders: List<Holder?>.filled(cells, none),
    brightness: List.filled_by(brightness_layers, _ => List.filled(cells, F32.nan())),
    categories: List.filled_by(category_layers, _ => List.filled(cells, u8(0))),
  }
}

pub fn Composite.cell_count(self) -> Size { @holders.size }
pub fn Composite.brightness_layers(self) -> Size { @brightness.size }
pub fn Composite.category_layers(self) -> Size { @categories.size }
pub fn Composite.has_pass(self, id: Int) -> Bool { @stamps.any(stamp => stamp.id == id) }

// The look that won the cell, or none if it's empty.
pub fn Composite.look(self, cell: Size) -> Look? {
  holder = try @holders[cell]
  stamp = @stamps[Int(holder.pass)]
  Look { id: stamp.id, time: stamp.time, angle: holder.angle }
}

// NaN if the cell is empty, or its pass had no reading in this layer.
pub fn Composite.brightness_at(self, layer: Size, cell: Size) -> F32 { @brightness[layer][cell] }

pub fn Composite.category_at(self, layer: Size, cell: Size) -> u8? {
  if @holders[cell] is none { none } else { @categories[layer][cell] }
}

// Gives the pass each cell of its patches where it has the best look so far. Returns how many.
pub fn Composite.overlay(edit self, pass: Pass, patches: [Patch]) -> Int {
  newest = u32(@stamps.size)
  @stamps.push(Stamp { id: pass.id, time: pass.time })

  var won = 0
  for patch in patches {
    for at, hit in patch.hits {
      offered = Look { id: pass.id, time: pass.time, angle: hit.angle }
      if @look(hit.cell) is some(held) and not offered.beats(held) { continue }

      @holders[hit.cell] = Holder { pass: newest, angle: hit.angle }
      for layer, edit values in @brightness { values[hit.cell] = patch.brightness[layer][at] }
      for layer, edit values in @categories { values[hit.cell] = pass.categories[layer][hit.pixel] }
      won += 1
    }
  }

  won
}
