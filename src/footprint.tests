import ./lattice { lattice }

test "footprints widen as the pixels spread out" {
  swath = lattice([0.0, 10.0, 30.0, 70.0], [0.0, 10.0])
  expect swath.size_at(0, 0) == (10.0, 10.0)
  expect swath.size_at(0, 1) == (15.0, 10.0)
  expect swath.size_at(1, 2) == (30.0, 10.0)
  expect swath.size_at(1, 3) == (40.0, 10.0)
}

test "the overlap of two scans doesn't shrink their pixels" {
  swath = lattice([0.0, 10.0], [0.0, 20.0, 40.0, 30.0, 50.0, 70.0], rows_per_scan: 3)
  expect swath.size_at(each(0..6), 0) == (10.0, 20.0)
}

test "a last scan that's cut short is used if it has two rows" {
  expect lattice([0.0, 10.0], [0.0, 5.0, 10.0, 15.0, 20.0], 3).size_at(4, 0) == (10.0, 5.0)
  expect lattice([0.0, 10.0], [0.0, 5.0, 10.0, 15.0], 3).size_at(3, 0) is none
}

test "a gap in reception doesn't stretch the rows beside it" {
  swath = lattice([0.0, 10.0], [0.0, 10.0, 500.0, 510.0])
  expect swath.size_at(each(0..4), 0) == (10.0, 10.0)
}

test "a gap that's shorter than max_spacing is bridged by the rows beside it" {
  swath = lattice([0.0, 10.0], [0.0, 10.0, 80.0, 90.0])
  expect swath.size_at(each(1, 2), 0) == (10.0, 40.0)
}

test "a missing or corrupt position has no footprint, and doesn't change its neighbors'" {
  places: [F32; 5] = [0.0, 10.0, 20.0, 30.0, 40.0]
  var swath = lattice(places, places)
  swath.positions[12].x = each(F32.nan(), F32(5000.0))
  row = each(0..5)
  column = each(0..5)
  expect swath.size_at(row, column) == if row == 2 and column == 2 { none } else { (10.0, 10.0) }
}
