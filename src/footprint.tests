// A swath whose columns lie at `xs` and whose rows lie at `ys`.
fn lattice(xs: [F32], ys: [F32], rows_per_scan: Size = 1) -> Swath {
  Swath {
    scanner: Scanner { columns: xs.size, rows_per_scan, max_spacing: 100.0 },
    rows: ys.size,
    positions: ys.flat_map(y => xs.map(x => Position { x, y })),
  }
}

// The footprint's width and height.
fn Swath.size_at(self, row: Size, column: Size) -> (F64, F64)? {
  found = try @footprint(@scan_of(row), row, column)
  (found.across.x, found.along.y)
}

test "footprints widen as the pixels spread out" {
  swath = lattice([0.0, 10.0, 30.0, 70.0], [0.0, 10.0])
  expect swath.size_at(0, 0) == (10.0, 10.0)
  expect swath.size_at(0, 1) == (15.0, 10.0)
  expect swath.size_at(1, 2) == (30.0, 10.0)
  expect swath.size_at(1, 3) == (40.0, 10.0)
}

test "the overlap of two scans doesn't shrink their pixels" {
  swath = lattice([0.0, 10.0], [0.0, 20.0, 40.0, 30.0, 50.0, 70.0], rows_per_scan: 3)
  expect swath.size_at(each(0..6), 0) == (10.0, 20.0)
}

test "a last scan that's cut short is used if it has two rows" {
  expect lattice([0.0, 10.0], [0.0, 5.0, 10.0, 15.0, 20.0], 3).size_at(4, 0) == (10.0, 5.0)
  expect lattice([0.0, 10.0], [0.0, 5.0, 10.0, 15.0], 3).size_at(3, 0) is none
}

test "a gap in reception doesn't stretch the rows beside it" {
  swath = lattice([0.0, 10.0], [0.0, 10.0, 500.0, 510.0])
  expect swath.size_at(each(0..4), 0) == (10.0, 10.0)
}

test "a missing or corrupt position has no footprint, and doesn't change its neighbors'" {
  places: [F32; 5] = [0.0, 10.0, 20.0, 30.0, 40.0]
  var swath = lattice(places, places)
  swath.positions[12].x = each(F32.nan(), F32(5000.0))
  row = each(0..5)
  column = each(0..5)
  expect swath.size_at(row, column) == if row == 2 and column == 2 { none } else { (10.0, 10.0) }
}
