import ./lattice { Lattice, lattice }

// Which scans of two rows have footprints, if they start at these places. Its max_scan_spacing
// is 200.
fn placed_scans(starts: [F32]) -> List<Bool> {
  swath = lattice([0.0, 10.0], starts.flat_map(y => [y, y + 10.0]), rows_per_scan: 2)
  List.filled_by(starts.size, scan => swath.size_at(2 * scan + 1, 1) is not none)
}

test "a scan that's far from the two around it has no footprints, and they keep theirs" {
  stray: F32 = each(F32(-5000.0), F32(-180.0), F32(260.0), F32(5000.0))
  expect placed_scans([0.0, 20.0, stray, 60.0, 80.0]) == [true, true, false, true, true]
}

test "a real scan between two gaps in reception is kept" {
  (first, second) = (each(F32(20.0), F32(199.0), F32(200.0), F32(900.0)), each(0, 179, 180, 900))
  expect placed_scans([0.0, first, first + 20.0 + F32(second)]) == [true, true, true]
  expect placed_scans([F32.nan(), first, F32.nan()]) == [false, true, false]
}

test "a real scan is kept between two whose positions are filled with one value" {
  swath = lattice([0.0, 10.0], [5000.0, 5000.0, 20.0, 30.0, 5000.0, 5000.0], rows_per_scan: 2)
  row = each(0..6)
  expect swath.size_at(row, 0) == if row / 2 == 1 { (10.0, 10.0) } else { none }
}

// These are the limits that README.md gives, under "Gaps and wrong positions".
test "wrong scans are believed if they're close, at an end of the pass, or several in a row" {
  expect placed_scans([0.0, 20.0, 259.0, 60.0, 80.0]).all(is_placed => is_placed)
  expect placed_scans([5000.0, 20.0, 40.0, 60.0, 5080.0]).all(is_placed => is_placed)
  expect placed_scans([0.0, 20.0, 5040.0, 5060.0, 80.0]).all(is_placed => is_placed)
}

test "a real scan is taken for the stray if the two around it are wrong in the same way" {
  expect placed_scans([5000.0, 20.0, 5040.0]) == [true, false, true]
}

test "a real scan between two gaps isn't suspect, even if the track's curve makes strays in it" {
  // Its first row is 201 from the scans around it, which are 398 apart. Its second has no match.
  var swath = lattice([0.0, 10.0], [0.0, 10.0, 199.0, 209.0, 398.0], rows_per_scan: 2)
  for edit position in swath.positions[4..8] { position.x += 30.0 }
  expect swath.size_at(2, 0) is none and swath.size_at(3, 0) == (10.0, 10.0)
}

test "a scan is suspect once a quarter of one row is out of line" {
  // The last scan has one row, so the lower rows of the one before aren't on the track.
  columns = each(8, 9)
  var swath = even_swath(columns, 7, 3)
  for column in [0, 5] { swath.positions[3 * columns + column].x = 5000.0 }
  expect swath.size_at(3, each(0, 5)) is none and swath.size_at(3, 2) == (40.0, 40.0)
  expect swath.size_at(each(4, 5), 2) == if columns == 8 { none } else { (40.0, 40.0) }
}

test "in a scan that's half wrong, a sound pixel is kept just if it's one of three on the track" {
  scans_before = each(1, 2)
  first = 2 * scans_before
  var swath = even_swath(4, first + 3, 2)
  for at in [0, 1, 4, 5] { swath.positions[4 * first + at].x += 5000.0 }
  expect swath.size_at(first + each(0, 1), each(0, 1)) is none
  expect swath.size_at(first, 3) is not none
  expect (swath.size_at(first + 1, 3) is not none) == (scans_before == 2)
}

type Width = Size where 4 <= it <= 12
type Height = Size where 1 <= it <= 5
type Few = Size where it <= 3

// Its pixels are 40 apart, and its max_scan_spacing is 100 for each of a scan's rows.
fn even_swath(columns: Size, rows: Size, rows_per_scan: Size) -> Lattice {
  places = List.filled_by(max(columns, rows), at => F32(40 * at))
  lattice(places[..columns], places[..rows], rows_per_scan)
}

// How far a bad position is moved. The first puts it with the wrong scan.
table Fault     | shift: F32 {
  like_the_scan | 5000.0
  another_way   | -3000.0
  missing       | F32.nan()
}

// A run of bad positions down one column of a scan. The numbers wrap around to fit.
data Spot { column: u8, row: u8, length: Height, fault: Fault }

test "a lone wrong scan is skipped whole and harms no other, beside one that's short or spotted" (
  columns: Width,
  height: Height,
  more_scans_before: Few,
  more_rows_after: u8,
  spots: [Spot?; 3],
  are_spots_before: Bool,
) {
  first = (1 + more_scans_before) * height
  rows = first + height + 1 + Int(more_rows_after) % (3 * height)
  var spotted = even_swath(columns, rows, height), bad = Set<Int>()
  for spot in spots.filter_map(spot => spot) {
    for down in 0..spot.length {
      row = first + (if are_spots_before { -height } else { height }) + (spot.row + down) % height
      pixel = row * columns + Int(spot.column) % columns
      if row < rows { spotted.positions[pixel].x += spot.fault.shift }
      bad.add(pixel)
    }
  }

  wrong = spotted.with_rows(first, first + height, :like_the_scan)
  missing = spotted.with_rows(first, first + height, :missing)
  for row in 0..rows {
    for column in 0..columns {
      if bad.has(row * columns + column) { continue }
      expect wrong.size_at(row, column) == missing.size_at(row, column)
    }
  }
}

fn Lattice.with_rows(self, first: Size, end: Size, fault: Fault) -> Lattice {
  var swath = copy self
  for edit position in swath.positions[first * @scanner.columns..end * @scanner.columns] {
    position.x += fault.shift
  }

  swath
}

test "a lone wrong scan is skipped whole, whichever other row is bad and wherever the pass ends" {
  (rows, bad_row) = (each(11..=15), each(0..15))
  if bad_row >= rows { return }

  swath = even_swath(2, rows, 3).with_rows(6, 9, :like_the_scan)
  damaged = swath.with_rows(bad_row, bad_row + 1, each(Fault.all))
  for row in 6..9 { expect damaged.size_at(row, 0) is none }
}

// A scan of one row has no footprints alone.
type SeveralRows = Size where 2 <= it <= 5

test "a sound scan has the footprints that it has alone, whatever is lost around it" (
  height: SeveralRows,
  rows: [(Few, u8); 13],
  missing: List<u8>,
) {
  // A quarter of the rows come after a gap, of up to five scans.
  var ys = List<F32>(), y = 0
  for (chance, lost) in rows {
    y += 40 * if chance == 0 { 1 + Int(lost) % (5 * height) } else { 1 }
    ys.push(F32(y))
  }

  var swath = lattice([0.0, 40.0, 80.0], ys, height)
  for pixel in missing { swath.positions[Int(pixel) % 39].x = F32.nan() }
  for scan, positions in swath.positions.chunks(3 * height) {
    alone = Lattice { scanner: swath.scanner, positions }
    for at in 0..positions.size {
      expect swath.size_at(scan * height + at / 3, at % 3) == alone.size_at(at / 3, at % 3)
    }
  }
}
