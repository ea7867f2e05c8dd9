test "a grid leaves out the corners and the shadow" {
  grid = Grid.new(Telescope { diameter_m: 5.0, obstruction_m: 1.2 }, 5)
  expect grid.spacing == 1.0 and grid.centers[0] == -2.0 and grid.centers[2] == 0.0
  expect grid.cells.size == 20
  expect not grid.cells.any(cell => cell.row == cell.column and cell.row % 2 == 0)
}

test "a fine grid has the opening's area" {
  grid = Grid.new(Telescope { diameter_m: 8.0, obstruction_m: 2.0 }, 64)
  expect (F64(grid.cells.size) * grid.spacing.powi(2)).is_near(math.pi * 15.0, 0.5)
}

expect variance([7.0, 7.0]) == 0.0 and variance([101.0, 105.0]) == 4.0
