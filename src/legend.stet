// Numbers the passes that hold cells, so that a byte can say which one supplied each cell.

part of composite

// A byte's other value, 0, marks an empty cell.
const max_legend_size = 255

// A pass that holds at least one cell.
pub data LegendEntry {
  id: Int,
  // Rounded down to a whole microsecond.
  time: Moment,
  // How many cells it holds.
  cells: Int,
}

pub spec fn LegendEntry.comes_before(self, other: LegendEntry) -> Bool {
  @time < other.time or (@time == other.time and @id < other.id)
}

// Which pass supplied each cell, as an 8-bit image.
pub data SourceBytes {
  // For each cell, its pass's place in the legend, counted from 1, or 0 where the cell is empty.
  bytes: List<u8>,
  // The oldest pass comes first, and of two with the same time, the lower id.
  legend: List<LegendEntry>,
}

pub spec fn SourceBytes.counts_its_bytes(self) -> Bool {
  every at, entry in @legend { entry.cells == @bytes.count(byte => Int(byte) == at + 1) }
}

// More passes hold cells than a byte can number.
pub data TooManySources {
  // How many passes hold cells.
  passes: Size,
}

pub TooManySources is Shown {
  fn text(self) -> Text {
    "{@passes} passes hold cells, but a byte can only number {max_legend_size}"
  }
}

// How many passes hold at least one cell.
pub spec fn Composite.source_count(self) -> Int { @stamps.count(stamp => @cells_of(stamp.id) > 0) }

// Whether an empty cell's byte is 0, and any other's is the place of an entry for its pass.
pub spec fn Composite.is_numbered(self, cell: Int, image: SourceBytes) -> Bool {
  0 <= cell < @cell_count()
    and image.bytes.get(cell) is some(byte)
    and if @look(cell) is some(look) {
      image.legend.get(Int(byte) - 1) is some(entry)
        and entry.id == look.id
        and entry.time == look.time
    } else {
      byte == 0
    }
}

// Whether the image numbers every cell, and its legend has just the passes that hold any, in order.
pub spec fn Composite.is_pictured_by(self, image: SourceBytes) -> Bool {
  image.bytes.size == @cell_count()
    and (every cell in 0..@cell_count() { @is_numbered(cell, image) })
    and image.legend.strictly_sorted((a, b) => a.comes_before(b))
    and image.legend.all_distinct(entry => entry.id)
    and every entry in image.legend { entry.cells > 0 and entry.cells == @cells_of(entry.id) }
}

pub fn Composite.source_bytes(self) -> SourceBytes fails TooManySources {
  claim never panics
  claim fails == (@source_count() > 255)
  claim if fails TooManySources(refusal) { refusal.passes == @source_count() }
  claim if succeeds { @is_pictured_by(result) and result.counts_its_bytes() }

  legend = @legend()
  if legend.size > max_legend_size { fail TooManySources { passes: legend.size } }

  // A pass that isn't listed holds no cell, so its number is never used.
  numbers = @stamps.map(stamp => {
    if legend.find_where(entry => entry.id == stamp.id) is some(at) { u8(at + 1) } else { 0 }
  })

  bytes = @holders.map(found => if found is some(holder) { numbers[Int(holder.pass)] } else { 0 })
  SourceBytes { bytes, legend }
}

fn Composite.legend(self) -> List<LegendEntry> {
  claim never panics
  claim result.size == @source_count()
  claim result.strictly_sorted((a, b) => a.comes_before(b))
  claim result.all_distinct(entry => entry.id)
  claim every entry in result { entry.cells > 0 and entry.cells == @cells_of(entry.id) }
  claim every cell in 0..@cell_count() {
    if @look(cell) is some(look) {
      any entry in result { entry.id == look.id and entry.time == look.time }
    }
  }

  @entries().filter(entry => entry.cells > 0).sorted_by(entry => (entry.time, entry.id))
}

// An entry for every pass that was added, even if it holds nothing.
fn Composite.entries(self) -> List<LegendEntry> {
  claim never panics
  claim result.size == @stamps.size
  claim every pass, entry in result {
    entry.id == @stamps[pass].id
      and entry.time == @stamps[pass].time
      and entry.cells == @cells_of(entry.id)
  }

  var entries = @stamps.map(stamp => LegendEntry { id: stamp.id, time: stamp.time, cells: 0 })
  for done, found in @holders {
    invariant entries.size == @stamps.size
    invariant every pass, entry in entries {
      entry.id == @stamps[pass].id
        and entry.time == @stamps[pass].time
        and 0 <= entry.cells <= done
        and entry.cells == range_list(0, done).count(cell => @names(cell, @stamps[pass].id))
    }

    if found is some(holder) { entries[Int(holder.pass)].cells += 1 }
  }

  entries
}

// Nothing of a map's history shows in its image, such as the order in which its passes came.
pub proof fn same_looks_give_the_same_image(a: Composite, b: Composite) {
  require a.cell_count() == b.cell_count()
  require every cell in 0..a.cell_count() { a.look(cell) == b.look(cell) }
  require a.source_count() <= 255, b.source_count() <= 255

  claim a.source_bytes() == b.source_bytes()

  (first, second) = (a.source_bytes(), b.source_bytes())
  entries_are_shared(a, b, first, second)
  entries_are_shared(b, a, second, first)
  same_members_sorted(first.legend, second.legend, (x, y) => x.comes_before(y))
}

proof fn entries_are_shared(a: Composite, b: Composite, first: SourceBytes, second: SourceBytes) {
  require a.cell_count() == b.cell_count()
  require every cell in 0..a.cell_count() { a.look(cell) == b.look(cell) }
  require a.is_pictured_by(first), b.is_pictured_by(second)

  claim every entry in first.legend { second.legend.has(entry) }
}
