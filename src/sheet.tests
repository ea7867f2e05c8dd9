import ./night { Telescope }

type FewActuators = Int where 2 <= it <= 9

fn Span.apply(self, position: fn(F64) -> F64) -> F64 {
  List.filled_by(@weights.size, i => @weights[i] * position(F64(@first + i))).sum()
}

test "one actuator makes a bump that's a quarter as high at its neighbors" {
  sheet = Sheet { width: 8.0, across: 9 }
  bump = [0.0, 1.0, -1.0, 2.0].map(x => sheet.weights_at(x)[4])
  expect (bump[1] / bump[0]).is_near(0.25, 1e-12) and (bump[2] / bump[0]).is_near(0.25, 1e-12)
  expect bump[3] == 0.0
}

test "the face takes any tilt exactly, right up to the rim" {
  across = each(2, 3, 8)
  sheet = Sheet { width: 4.0, across }
  grid = Grid.new(Telescope { diameter_m: 4.0 }, 20)
  positions = List.filled_by(across * across, i => {
    (x, y) = (F64(i % across) * sheet.pitch() - 2.0, F64(i / across) * sheet.pitch() - 2.0)
    1.0 + 0.5 * x - 0.25 * y
  })

  heights = Face.new(sheet, grid).wavefront(positions)
  for i, cell in grid.cells {
    surface_um = 1.0 + 0.5 * grid.centers[cell.column] - 0.25 * grid.centers[cell.row]
    expect heights[i].is_near(2000.0 * surface_um, 1e-9)
  }
}

test "the mean height and the rise of a parabola" {
  // Away from the rim, a B-spline of the positions i² is the curve u² + 1/3. Here u runs from 3
  // to 5.
  sheet = Sheet { width: 10.0, across: 11 }
  expect sheet.rise(-1.0, 2.0).apply(i => i * i).is_near(16.0, 1e-9)
  expect sheet.mean_height(-1.0, 2.0).apply(i => i * i).is_near(16.0 + 2.0 / 3.0, 1e-3)
}

test "the face is never further from flat than the furthest actuator" (
  across: FewActuators,
  step: u8,
) {
  weights = Sheet { width: 2.0, across }.weights_at(2.0 * F64(step) / 255.0 - 1.0)
  expect weights.sum().is_near(1.0, 1e-12) and weights.all(weight => weight >= -1e-12)
}
