// Cuts a rectangle of pixels or cells into squares, so that each is in exactly one.

import ./window { Window, max_area }

// The squares are numbered row after row. Those at the right and the bottom may be smaller.
pub data Tiling { columns: Size where it >= 1, rows: Size, side: Size where it >= 1 }
  where columns * rows <= max_area

pub fn Tiling.across(self) -> Size { @columns.ceil_div(@side) }

pub fn Tiling.count(self) -> Size {
  claim never panics

  @across() * @rows.ceil_div(@side)
}

pub spec fn Tiling.window(self) -> Window {
  Window { left: 0, top: 0, right: @columns, bottom: @rows }
}

// The number of the square that has this index of the whole rectangle.
pub spec fn Tiling.number_of(self, index: Int) -> Int {
  opaque

  claim if 0 <= index < @window().area() { 0 <= result < @count() }

  @window().row_of(index) / @side * @across() + @window().column_of(index) / @side
}

pub fn Tiling.square(self, number: Size) -> Window {
  require number < @count()

  claim result.left < result.right <= @columns and result.top < result.bottom <= @rows
  claim result.fits_in_square(@side)
  claim every index in 0..@window().area() {
    @window().is_in(index, result) == (@number_of(index) == number)
  }

  (top, left) = (number / @across() * @side, number % @across() * @side)
  Window { left, top, right: min(left + @side, @columns), bottom: min(top + @side, @rows) }
}

// For each square, the positions in order of the windows that overlap it.
pub fn Tiling.overlaps(self, windows: [Window]) -> List<List<Size>> {
  proved require every window in windows { window.right <= @columns and window.bottom <= @rows }

  claim result.size == @count()
  claim every found in result {
    every at in found { at < windows.size }
  }

  claim every at, window in windows {
    every index in 0..@window().area() {
      if @window().is_in(index, window) { result[@number_of(index)].has(at) }
    }
  }

  var lists = List.filled(@count(), List<Size>())
  for at, window in windows {
    invariant every earlier in 0..at { @lists(lists, windows[earlier], earlier) }

    @list(edit lists, window, at)
  }

  lists
}

// Whether each square that the window overlaps has `at` in its list.
spec fn Tiling.lists(self, lists: [List<Size>], window: Window, at: Int) -> Bool {
  every row in window.top..window.bottom {
    every column in window.left..window.right { @is_listed(lists, row / @side, column / @side, at) }
  }
}

spec fn Tiling.is_listed(self, lists: [List<Size>], down: Int, across: Int, at: Int) -> Bool {
  lists.get(down * @across() + across) is some(found) and found.has(at)
}

fn Tiling.list(self, edit lists: [List<Size>], window: Window, at: Size) {
  proved require lists.size == @count(), window.right <= @columns, window.bottom <= @rows

  claim @lists(lists, window, at)
  claim every k in 0..lists.size {
    every other in (old lists)[k] { lists[k].has(other) }
  }

  claim every k in 0..lists.size {
    every other in lists[k] { other == at or (old lists)[k].has(other) }
  }

  if window.is_empty() { return }
  (top, left, right) = (window.top / @side, window.left / @side, window.right.ceil_div(@side))
  for down in top..window.bottom.ceil_div(@side) {
    invariant every above in top..down {
      every across in left..right { @is_listed(lists, above, across, at) }
    }

    for across in left..right { lists[down * @across() + across].push(at) }
  }

  prove every row in window.top..window.bottom {
    every column in window.left..window.right { @is_listed(lists, row / @side, column / @side, at) }
  } by {
    lies_between(window.top, row, window.bottom, @side)
    lies_between(window.left, column, window.right, @side)
  }
}

proof fn lies_between(low: Size, at: Size, end: Size, side: Size) {
  require low <= at < end, side >= 1
  claim low / side <= at / side < end.ceil_div(side)
}
