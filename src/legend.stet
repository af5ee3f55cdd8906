// Numbers the passes that hold cells, so that a byte can say which one supplied each cell.

part of composite

// A byte's other value, 0, marks an empty cell.
const max_legend_size = 255

// A pass that holds at least one cell.
pub data LegendEntry {
  id: Int,
  // Rounded down to a whole microsecond.
  time: Moment,
  // How many cells it holds.
  cells: Int,
}

// Which pass supplied each cell, as an 8-bit image.
pub data SourceBytes {
  // For each cell, its pass's place in the legend, counted from 1, or 0 where the cell is empty.
  bytes: List<u8>,
  // The oldest pass comes first, and of two with the same time, the lower id.
  legend: List<LegendEntry>,
}

// More passes hold cells than a byte can number.
pub data TooManySources {
  // How many passes hold cells.
  passes: Size,
}

pub TooManySources is Shown {
  fn text(self) -> Text {
    "{@passes} passes hold cells, but a byte can only number {max_legend_size}"
  }
}

pub fn Composite.source_bytes(self) -> SourceBytes fails TooManySources {
  legend = @legend()
  if legend.size > max_legend_size { fail TooManySources { passes: legend.size } }

  // A pass that isn't listed holds no cell, so its number is never used.
  numbers = @stamps.map(stamp => {
    if legend.find_where(entry => entry.id == stamp.id) is some(at) { u8(at + 1) } else { 0 }
  })

  bytes = @holders.map(found => if found is some(holder) { numbers[Int(holder.pass)] } else { 0 })
  SourceBytes { bytes, legend }
}

fn Composite.legend(self) -> List<LegendEntry> {
  var entries = @stamps.map(stamp => LegendEntry { id: stamp.id, time: stamp.time, cells: 0 })
  for found in @holders {
    if found is some(holder) { entries[Int(holder.pass)].cells += 1 }
  }

  entries.filter(entry => entry.cells > 0).sorted_by(entry => (entry.time, entry.id))
}
