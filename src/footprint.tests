// A swath whose columns lie at `xs` and whose rows lie at `ys`.
fn lattice(xs: [F32], ys: [F32], rows_per_scan: Size = 1) -> Swath {
  Swath {
    scanner: Scanner { columns: xs.size, rows_per_scan, max_spacing: 100.0 },
    rows: ys.size,
    positions: ys.flat_map(y => xs.map(x => Position { x, y })),
  }
}

// The footprint's width and height.
fn Swath.size_at(self, row: Size, column: Size) -> (F64, F64)? {
  found = try @footprint(row, column)
  (found.across.x, found.along.y)
}

test "footprints widen as the pixels spread out" {
  swath = lattice([0.0, 10.0, 30.0, 70.0], [0.0, 10.0])
  expect swath.size_at(0, 0) == (10.0, 10.0)
  expect swath.size_at(0, 1) == (15.0, 10.0)
  expect swath.size_at(1, 2) == (30.0, 10.0)
  expect swath.size_at(1, 3) == (40.0, 10.0)
}

test "the overlap of two scans doesn't shrink their pixels" {
  swath = lattice([0.0, 10.0], [0.0, 20.0, 40.0, 30.0, 50.0, 70.0], rows_per_scan: 3)
  expect swath.size_at(each(0..6), 0) == (10.0, 20.0)
}

test "a last scan that's cut short is used if it has two rows" {
  expect lattice([0.0, 10.0], [0.0, 5.0, 10.0, 15.0, 20.0], 3).size_at(4, 0) == (10.0, 5.0)
  expect lattice([0.0, 10.0], [0.0, 5.0, 10.0, 15.0], 3).size_at(3, 0) is none
}

test "a gap in reception doesn't stretch the rows beside it" {
  swath = lattice([0.0, 10.0], [0.0, 10.0, 500.0, 510.0])
  expect swath.size_at(each(0..4), 0) == (10.0, 10.0)
}

test "a gap that's shorter than max_spacing is bridged by the rows beside it" {
  swath = lattice([0.0, 10.0], [0.0, 10.0, 80.0, 90.0])
  expect swath.size_at(each(1, 2), 0) == (10.0, 40.0)
}

test "a missing or corrupt position has no footprint, and doesn't change its neighbors'" {
  places: [F32; 5] = [0.0, 10.0, 20.0, 30.0, 40.0]
  var swath = lattice(places, places)
  swath.positions[12].x = each(F32.nan(), F32(5000.0))
  row = each(0..5)
  column = each(0..5)
  expect swath.size_at(row, column) == if row == 2 and column == 2 { none } else { (10.0, 10.0) }
}

// Which scans of two rows have footprints, if they start at these places. A scan's reach is 200.
fn placed_scans(starts: [F32]) -> List<Bool> {
  swath = lattice([0.0, 10.0], starts.flat_map(y => [y, y + 10.0]), rows_per_scan: 2)
  List.filled_by(starts.size, scan => swath.size_at(2 * scan + 1, 1) is not none)
}

test "a scan that's far from the two around it has no footprints, and they keep theirs" {
  stray: F32 = each(F32(-5000.0), F32(-180.0), F32(260.0), F32(5000.0))
  expect placed_scans([0.0, 20.0, stray, 60.0, 80.0]) == [true, true, false, true, true]
}

test "a real scan between two gaps in reception is kept" {
  (first, second) = (each(F32(20.0), F32(199.0), F32(200.0), F32(900.0)), each(0, 179, 180, 900))
  expect placed_scans([0.0, first, first + 20.0 + F32(second)]) == [true, true, true]
  expect placed_scans([F32.nan(), first, F32.nan()]) == [false, true, false]
}

test "a real scan is kept between two whose positions are filled with one value" {
  swath = lattice([0.0, 10.0], [5000.0, 5000.0, 20.0, 30.0, 5000.0, 5000.0], rows_per_scan: 2)
  row = each(0..6)
  expect swath.size_at(row, 0) == if row / 2 == 1 { (10.0, 10.0) } else { none }
}

// These are the limits that rule 4 of NOTES.md gives.
test "wrong scans are believed if they're close, at an end of the pass, or several in a row" {
  expect placed_scans([0.0, 20.0, 259.0, 60.0, 80.0]).all(is_placed => is_placed)
  expect placed_scans([5000.0, 20.0, 40.0, 60.0, 5080.0]).all(is_placed => is_placed)
  expect placed_scans([0.0, 20.0, 5040.0, 5060.0, 80.0]).all(is_placed => is_placed)
}

test "a real scan is taken for the stray if the two around it are wrong in the same way" {
  expect placed_scans([5000.0, 20.0, 5040.0]) == [true, false, true]
}
