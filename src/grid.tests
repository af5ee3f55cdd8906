import ./positions { Step }
import ./projection { Point, wgs84 }

const grid = Grid {
  projection: Projection {
    method: :equal_area,
    pole: :north,
    central_longitude: 0.0,
    ellipsoid: wgs84,
  },
  left: -105.0,
  top: 105.0,
  cell_size: 10.0,
  columns: 21,
  rows: 21,
}

fn ellipse_at(x: F64, y: F64, across: Step, along: Step) -> Ellipse {
  grid.ellipse(Footprint { center: Point { x, y }, across, along })
}

test "a grid has the points up to its edges, and none beyond" {
  low = Grid { ..grid, rows: 3 }
  expect low.has(Point { x: each(-105.0, 105.0), y: each(105.0, 75.0) })
  for (x, y) in [(-105.1, 90.0), (105.1, 90.0), (0.0, 105.1), (0.0, 74.9)] {
    expect not low.has(Point { x, y })
  }
}

test "weight is greatest at the pixel's center, and reaches farther along its long axis" {
  slanted = ellipse_at(20.0, 10.0, Step { x: 40.0, y: 40.0 }, Step { x: -5.0, y: 5.0 })
  expect slanted.weight(9, 12).is_near(1.0, 1e-12)
  expect 1.0 > slanted.weight(8, 13) > slanted.weight(6, 15) > 0.0
  expect slanted.weight(4, 17) == 0.0
  expect slanted.weight(10, 13) == 0.0
}

test "a tiny pixel on a corner reaches the four cells there equally" {
  tiny = ellipse_at(5.0, 5.0, Step { x: 0.0, y: 0.0 }, Step { x: 0.0, y: 0.0 })
  expect tiny.window(grid.window()) == Window { left: 10, top: 9, right: 12, bottom: 11 }
  expect tiny.weight(each(9, 10), each(10, 11)).is_near(1.0 / 6561.0, 1e-12)
}

test "an ellipse has no weight outside its window" (center: [i8; 2], steps: [i8; 4]) {
  across = Step { x: F64(steps[0]), y: F64(steps[1]) }
  along = Step { x: F64(steps[2]), y: F64(steps[3]) }
  ellipse = ellipse_at(F64(center[0]), F64(center[1]), across, along)
  window = ellipse.window(grid.window())
  for row in 0..grid.rows {
    for column in 0..grid.columns {
      is_inside = window.top <= row < window.bottom and window.left <= column < window.right
      expect is_inside or ellipse.weight(row, column) < 1e-50
    }
  }
}

test "a pixel of any shape reaches the cell that it lies in" (center: [i8; 2], steps: [i16; 4]) {
  (x, y) = (F64(center[0] / 2) * 1.25, F64(center[1] / 2) * 1.25)
  across = Step { x: F64(steps[0]), y: F64(steps[1]) }
  along = Step { x: F64(steps[2]), y: F64(steps[3]) }
  ellipse = ellipse_at(x, y, across, along)
  (row, column) = (((105.0 - y) / 10.0).to_int_clamped(), ((x + 105.0) / 10.0).to_int_clamped())
  window = ellipse.window(grid.window())
  expect window.top <= row < window.bottom and window.left <= column < window.right
  expect ellipse.weight(row, column) > 0.0
}
