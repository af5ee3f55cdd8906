// Decides which of a pass's pixels to believe, and gives those their footprints.

import parallel
import ./footprint { Footprint, footprint_of, has_close_neighbors }
import ./positions { Positions }
import ./wrong_scans {
  is_on_track, is_on_track_by_rule, is_stray, is_stray_by_rule, is_suspect, is_suspect_by_rule,
}

// A pass's positions, and for each of its scans, whether it's suspect.
pub type Swath { pub readonly positions: Positions, suspect_scans: List<Bool> }
  claim @suspect_scans.size == @positions.rows.ceil_div(@positions.scanner.rows_per_scan)
  claim every scan, found in @suspect_scans { found == is_suspect_by_rule(@positions, scan) }

pub fn Swath.new(take positions: Positions) -> Swath {
  claim never panics
  claim identical(result.positions, positions)

  scans = positions.rows.ceil_div(positions.scanner.rows_per_scan)
  suspect_scans = parallel.filled_by(scans, scan => is_suspect(positions, scan))
  Swath { positions, suspect_scans }
}

// The rules about positions that NOTES.md gives under "Skipped pixels".
spec fn Swath.is_believable(self, row: Int, column: Int) -> Bool {
  scan = row / @positions.scanner.rows_per_scan
  has_close_neighbors(@positions, row, column)
    and not is_stray_by_rule(@positions, row, column)
    and (not is_suspect_by_rule(@positions, scan) or is_on_track_by_rule(@positions, row, column))
}

// Returns none if the pixel is a stray, is off the track in a suspect scan, or lacks a position or
// close neighbors.
pub inline fn Swath.footprint(self, row: Size, column: Size) -> Footprint? {
  proved require @positions.has(row, column)

  claim never panics
  claim (result is not none) == @is_believable(row, column)
  claim if result is not none { identical(result, footprint_of(@positions, row, column)) }

  if is_stray(@positions, row, column) { return none }
  scan = row / @positions.scanner.rows_per_scan
  if @suspect_scans[scan] and not is_on_track(@positions, row, column) { return none }

  footprint_of(@positions, row, column)
}
