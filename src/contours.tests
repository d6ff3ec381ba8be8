import ./readback { winding }

fn square(side: Size, values: [F64]) -> Grid {
  positions = List.filled_by(side, at => 10.0 * F64(at))
  Grid { xs: positions, ys: positions, values }
}

test "a peak is outlined where the values pass the level" {
  grid = square(3, [0.0, 0.0, 0.0, 0.0, 4.0, 0.0, 0.0, 0.0, 0.0])
  expect path_data(grid.outlines(3.0)) == "M10,7.5 12.5,10 10,12.5 7.5,10Z"
  expect grid.outlines(4.0).is_empty()
}

test "a grid that's all above the level is outlined along its edge" {
  expect path_data(square(3, [1.0; 9]).outlines(0.0)) == "M0,0 20,0 20,20 0,20 0,0Z"
}

test "the outlines hold just the nodes that are above the level" (is_high: [Bool; 25]) {
  grid = square(5, is_high.map(high => if high { 1.0 } else { 0.0 }))
  outlines = grid.outlines(0.5)
  for at, high in is_high {
    // A node on the grid's edge would be on its outline, so this looks a little toward the middle.
    point = Point { x: 0.2 + 9.9 * F64(at / 5), y: 0.2 + 9.9 * F64(at % 5) }
    expect winding(outlines, point) == if high { 1 } else { 0 }
  }
}
