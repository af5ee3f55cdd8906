// A rectangle of cells or pixels, and how they're numbered in it.

// The most items that a list can hold in Stet. So no pass has more pixels, no grid may have more
// cells, and an index or a count of either fits in an Int with room to spare.
pub const max_area = 1 << 48

// From `left` and `top`, up to but not including `right` and `bottom`.
pub data Window { left: Size, top: Size, right: Size, bottom: Size }

pub fn Window.is_empty(self) -> Bool { @left >= @right or @top >= @bottom }

pub spec fn Window.has(self, row: Int, column: Int) -> Bool {
  @top <= row < @bottom and @left <= column < @right
}

pub spec fn Window.is_inside(self, outer: Window) -> Bool {
  outer.left <= @left and @right <= outer.right and outer.top <= @top and @bottom <= outer.bottom
}

pub spec fn Window.fits_in_square(self, side: Int) -> Bool {
  @right - @left <= side and @bottom - @top <= side
}

pub spec fn Window.area(self) -> Int {
  if @is_empty() { 0 } else { (@right - @left) * (@bottom - @top) }
}

// The smallest window that holds both.
pub fn Window.union(self, other: Window) -> Window {
  if other.is_empty() { return self }
  if @is_empty() { return other }
  Window {
    left: min(@left, other.left),
    top: min(@top, other.top),
    right: max(@right, other.right),
    bottom: max(@bottom, other.bottom),
  }
}

// Numbers the window's places from 0, row after row. `row_of` and `column_of` undo that.
pub inline fn Window.index(self, row: Size, column: Size) -> Int {
  proved require @has(row, column), @area() <= max_area

  claim never panics
  claim 0 <= result < @area()
  claim @row_of(result) == row and @column_of(result) == column
  claim every other in 0..@area() {
    if @row_of(other) == row and @column_of(other) == column { other == result }
  }

  (row - @top) * (@right - @left) + (column - @left)
}

pub spec fn Window.row_of(self, index: Int) -> Int {
  opaque

  claim if 0 <= index < @area() { @top <= result < @bottom }

  if @is_empty() { @top } else { @top + index / (@right - @left) }
}

pub spec fn Window.column_of(self, index: Int) -> Int {
  opaque

  claim if 0 <= index < @area() { @left <= result < @right }

  if @is_empty() { @left } else { @left + index % (@right - @left) }
}

// This window's index for the place that has this index in `part`.
pub spec fn Window.index_of(self, part: Window, index: Int) -> Int {
  opaque

  claim if part.is_inside(self) and 0 <= index < part.area() {
    0 <= result < @area()
      and @row_of(result) == part.row_of(index)
      and @column_of(result) == part.column_of(index)
  }

  if not (part.is_inside(self) and 0 <= index < part.area()) { return -1 }
  (part.row_of(index) - @top) * (@right - @left) + (part.column_of(index) - @left)
}

// Whether the place with this index is one of this window's, and lies in `part`.
pub spec fn Window.is_in(self, index: Int, part: Window) -> Bool {
  0 <= index < @area() and part.has(@row_of(index), @column_of(index))
}

// Whether a loop over rows and then columns has passed this index, when it comes to this place.
pub spec fn Window.is_before(self, index: Int, row: Int, column: Int) -> Bool {
  @row_of(index) < row or (@row_of(index) == row and @column_of(index) < column)
}
