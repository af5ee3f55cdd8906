// Finds scans whose positions are wrong together. Such a scan has close neighbors within itself, so
// only the scans around it can give it away.
//
// NOTES.md gives the rules, under "Skipped pixels". Each is here twice: as a spec function whose
// name ends in `_by_rule`, and below that as the code that's checked against it. The two are kept
// apart, so that one slip can't change both.

import ./positions { Positions }

spec fn max_scan_spacing_by_rule(positions: Positions) -> F64 {
  F64(positions.scanner.rows_per_scan) * positions.scanner.max_spacing
}

// The same pixels of two successive scans are closer than this, unless one is wrong or there's a
// gap between them.
inline fn max_scan_spacing(positions: Positions) -> F64 {
  F64(positions.scanner.rows_per_scan) * positions.scanner.max_spacing
}

spec fn joins_next_scan_by_rule(positions: Positions, row: Int, column: Int) -> Bool {
  height = positions.scanner.rows_per_scan
  positions.is_near(row, column, height, 0, max_scan_spacing_by_rule(positions))
}

// Whether the same pixel of the next scan follows on from this one. False if either doesn't exist.
inline fn joins_next_scan(positions: Positions, row: Int, column: Size) -> Bool {
  height = positions.scanner.rows_per_scan
  if row < 0 or row + height >= positions.rows { return false }

  positions.at(row, column)
    .is_within(max_scan_spacing(positions), positions.at(row + height, column))
}

pub spec fn is_stray_by_rule(positions: Positions, row: Int, column: Int) -> Bool {
  (height, spacing) = (positions.scanner.rows_per_scan, max_scan_spacing_by_rule(positions))
  positions.is_beside(row - height, column, 2 * height, 0, 2.0 * spacing)
    and not joins_next_scan_by_rule(positions, row - height, column)
    and not joins_next_scan_by_rule(positions, row, column)
}

// Whether the same pixels of the scans before and after follow on from each other, and this one is
// near neither. A gap in reception never looks like that, since a real scan lies between the two.
pub inline fn is_stray(positions: Positions, row: Size, column: Size) -> Bool {
  proved require positions.has(row, column)

  claim result == is_stray_by_rule(positions, row, column)

  height = positions.scanner.rows_per_scan
  if row < height or row + height >= positions.rows { return false }

  (here, spacing) = (positions.at(row, column), max_scan_spacing(positions))
  (before, after) = (positions.at(row - height, column), positions.at(row + height, column))
  not before.is_within(spacing, here)
    and not here.is_within(spacing, after)
    and before.is_beside(2.0 * spacing, after)
}

spec fn is_out_of_line_by_rule(positions: Positions, row: Int, column: Int) -> Bool {
  if not is_stray_by_rule(positions, row, column) { return false }

  before = positions.at(row - positions.scanner.rows_per_scan, column)
  after = positions.at(row + positions.scanner.rows_per_scan, column)
  before.squared_distance(after) < before.squared_distance(positions.at(row, column))
    and before.squared_distance(after) < positions.at(row, column).squared_distance(after)
}

// Whether it's a stray that's farther from each of its two than they are from each other. The track
// curves, so a real pixel between two gaps can just be a stray, but it still lies between them.
inline fn is_out_of_line(positions: Positions, row: Size, column: Size) -> Bool {
  proved require positions.has(row, column)

  claim result == is_out_of_line_by_rule(positions, row, column)

  if not is_stray(positions, row, column) { return false }

  (height, here) = (positions.scanner.rows_per_scan, positions.at(row, column))
  (before, after) = (positions.at(row - height, column), positions.at(row + height, column))
  span = before.squared_distance(after)
  before.squared_distance(here) > span and here.squared_distance(after) > span
}

spec fn is_wrong_row_by_rule(positions: Positions, row: Int) -> Bool {
  opaque

  claim if result { 0 <= row < positions.rows }

  // This counts by the code, whose own claim ties it to `is_out_of_line_by_rule`.
  columns = range_list(0, positions.scanner.columns)
  out_of_line =
    columns.count(column => positions.has(row, column) and is_out_of_line(positions, row, column))
  0 <= row < positions.rows and 4 * out_of_line >= columns.size
}

// Whether a quarter of the row is out of line. That's more than scattered bad positions make up, or
// the real pixels that can look like strays where rows overlap.
fn is_wrong_row(positions: Positions, row: Size) -> Bool {
  proved require row < positions.rows

  claim never panics
  claim result == is_wrong_row_by_rule(positions, row)

  var count = 0
  for column in 0..positions.scanner.columns {
    if is_out_of_line(positions, row, column) { count += 1 }
  }

  4 * count >= positions.scanner.columns
}

pub spec fn is_suspect_by_rule(positions: Positions, scan: Int) -> Bool {
  height = positions.scanner.rows_per_scan
  any row in scan * height..scan * height + height { is_wrong_row_by_rule(positions, row) }
}

// Whether the scan has a wrong row. A wrong pixel isn't a stray if either of the two that it's
// compared with is missing or wrong too, so the strays elsewhere in its scan have to give it away.
pub fn is_suspect(positions: Positions, scan: Size) -> Bool {
  proved require scan * positions.scanner.rows_per_scan < positions.rows

  claim never panics
  claim result == is_suspect_by_rule(positions, scan)

  height = positions.scanner.rows_per_scan
  first = scan * height
  for row in first..min(first + height, positions.rows) {
    if is_wrong_row(positions, row) { return true }
  }

  false
}

pub spec fn is_on_track_by_rule(positions: Positions, row: Int, column: Int) -> Bool {
  height = positions.scanner.rows_per_scan
  [row - 2 * height, row - height, row].any(first => {
    joins_next_scan_by_rule(positions, first, column)
      and joins_next_scan_by_rule(positions, first + height, column)
  })
}

// Whether it's one of three, at the same pixel of successive scans, that follow on from each other.
// Two wouldn't do, since one bad position can land beside a wrong scan.
pub fn is_on_track(positions: Positions, row: Size, column: Size) -> Bool {
  proved require positions.has(row, column)

  claim result == is_on_track_by_rule(positions, row, column)

  height = positions.scanner.rows_per_scan
  is_joined_before = joins_next_scan(positions, row - height, column)
  is_joined_after = joins_next_scan(positions, row, column)
  (is_joined_before and (is_joined_after or joins_next_scan(positions, row - 2 * height, column)))
    or (is_joined_after and joins_next_scan(positions, row + height, column))
}
