// Counts that are made a part at a time. In the proofs, `marks` says for each index of the whole
// rectangle whether it counts.

import ./tiling { Tiling }
import ./window { Window, max_area }

// The same as `sum`, which the prover can't keep from overflowing on the way to its total.
pub fn add_up(counts: [Size]) -> Int {
  proved require counts.sum() <= max_area

  claim never panics
  claim result == counts.sum()

  var total = 0
  for count in counts { total += count }

  total
}

// How many of the marks lie in `part`.
pub spec fn count_in(whole: Window, marks: [Bool], part: Window) -> Int {
  opaque

  range_list(0, whole.area()).count(index => marks.get(index) == true and whole.is_in(index, part))
}

// How many of those a loop over `part` has passed, when it comes to this row and column.
pub spec fn count_before(whole: Window, marks: [Bool], part: Window, row: Int, column: Int) -> Int {
  opaque

  range_list(0, whole.area()).count(index => {
    marks.get(index) == true and whole.is_in(index, part) and whole.is_before(index, row, column)
  })
}

pub proof fn count_ends(whole: Window, marks: [Bool], part: Window) {
  claim count_before(whole, marks, part, part.top, part.left) == 0
  claim count_before(whole, marks, part, part.bottom, part.left) == count_in(whole, marks, part)
  claim every row in part.top..part.bottom {
    count_before(whole, marks, part, row, part.right)
      == count_before(whole, marks, part, row + 1, part.left)
  }
}

pub proof fn count_steps(whole: Window, marks: [Bool], part: Window, row: Size, column: Size) {
  require part.is_inside(whole),
    part.has(row, column),
    marks.size == whole.area(),
    whole.area() <= max_area

  claim count_before(whole, marks, part, row, column + 1)
    == count_before(whole, marks, part, row, column) + Int(marks[whole.index(row, column)])

  count_differs_at(
    range_list(0, whole.area()),
    whole.index(row, column),
    index => marks.get(index) == true
      and whole.is_in(index, part)
      and whole.is_before(index, row, column + 1),
    index => marks.get(index) == true
      and whole.is_in(index, part)
      and whole.is_before(index, row, column),
  )
}

// The squares' counts add up to the count of the whole.
pub proof fn squares_add_up(tiling: Tiling, marks: [Bool], counts: [Int]) {
  require marks.size == tiling.window().area(), counts.size == tiling.count()
  require every number, count in counts {
    count == count_in(tiling.window(), marks, tiling.square(number))
  }

  claim counts.sum() == marks.count(mark => mark)

  first_squares_add_up(tiling, marks, counts, counts.size)
}

proof fn first_squares_add_up(tiling: Tiling, marks: [Bool], counts: [Int], squares: Int) {
  require marks.size == tiling.window().area(),
    0 <= squares <= counts.size,
    counts.size == tiling.count()
  require every number, count in counts {
    count == count_in(tiling.window(), marks, tiling.square(number))
  }

  decreases squares

  claim counts[..squares].sum() == range_list(0, marks.size)
    .count(index => marks.get(index) == true and tiling.number_of(index) < squares)

  if squares > 0 {
    first_squares_add_up(tiling, marks, counts, squares - 1)
    unfold count_in(tiling.window(), marks, tiling.square(squares - 1))
  }
}
