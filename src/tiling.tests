const tiling = Tiling { columns: 10, rows: 5, side: 4 }

test "the squares at the right and the bottom are cut short" {
  expect tiling.count() == 6
  expect tiling.square(1) == Window { left: 4, top: 0, right: 8, bottom: 4 }
  expect tiling.square(5) == Window { left: 8, top: 4, right: 10, bottom: 5 }
  expect Tiling { ..tiling, rows: 0 }.count() == 0
}

test "a window is listed once in each square that it overlaps, and in no other" {
  windows = [
    Window { left: 3, top: 3, right: 8, bottom: 5 },
    Window { left: 5, top: 1, right: 5, bottom: 3 },
    Window { left: 4, top: 0, right: 9, bottom: 4 },
  ]

  expect tiling.overlaps(windows) == [[0], [0, 2], [2], [0], [0], []]
}
