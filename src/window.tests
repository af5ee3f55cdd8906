test "places are numbered row after row from the window's own corner" {
  window = Window { left: 2, top: 3, right: 5, bottom: 5 }
  expect [window.index(3, 2), window.index(3, 4), window.index(4, 2)] == [0, 2, 3]
}

test "an empty window adds nothing to a union" {
  small = Window { left: 2, top: 3, right: 4, bottom: 5 }
  empty = Window { left: 9, top: 0, right: 9, bottom: 9 }
  expect small.union(empty) == small and empty.union(small) == small
  expect small.union(Window { ..empty, left: 8 }) == Window { left: 2, top: 0, right: 9, bottom: 9 }
}
