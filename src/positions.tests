// Positions that are given on the map, with no projection.
pub fn positions_of(scanner: Scanner, pixels: [Position]) -> Positions {
  Positions { scanner, rows: pixels.size / scanner.columns, pixels }
}
