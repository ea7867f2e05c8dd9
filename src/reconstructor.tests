import math
import random
import ./air { Field }
import ./night { Atmosphere, Layer, Night, SensorLayout, Telescope }
import ./samples { plain_slopes, small_night }
import ./sensor { Sensor }
import ./sheet { Face }

const telescope = Telescope { diameter_m: 2.0 }

// Returns the variance that the mirror leaves, as a share of the wavefront's own.
fn share_left(lenslets_across: Size, across: Int, height: fn(F64, F64) -> F64) -> F64 {
  (sheet, lenslets) = (Sheet { width: 2.0, across }, Grid.new(telescope, lenslets_across))
  positions = Reconstructor.new(sheet, lenslets).positions(plain_slopes(lenslets, height))
  grid = Grid.new(telescope, 24)
  heights = grid.cells.map(cell => height(grid.centers[cell.column], grid.centers[cell.row]))
  removed = Face.new(sheet, grid).wavefront(positions)
  pupil.variance(List.filled_by(heights.size, i => heights[i] - removed[i]))
    / pupil.variance(heights)
}

test "a tilt is canceled exactly, however the two grids line up" {
  expect share_left(each(1, 2, 5, 8), each(2, 3, 6, 9), (x, y) => 300.0 * x - 700.0 * y) < 1e-15
}

test "a smooth shape is canceled almost entirely" {
  expect share_left(each(7, 8, 12), 9, (x, y) => 500.0 * (2.0 * x + 0.5).sin() * (y - 1.0).cos())
    < 1e-3
}

test "positions are centered on flat" {
  lenslets = Grid.new(telescope, 4)
  reconstructor = Reconstructor.new(Sheet { width: 2.0, across: 5 }, lenslets)
  positions = reconstructor.positions(plain_slopes(lenslets, (x, _) => 2000.0 * x))
  for i, position in positions { expect position.is_near(0.5 * F64(i % 5) - 1.0, 1e-9) }
}

// The textbook's figure is 0.23 (pitch / r0)^(5/3) rad² for an ideal mirror. Aliasing in a sensor
// with the same pitch adds about 0.08.
test "what's left of turbulence is the textbook's fitting and aliasing error" {
  night = Night { ..small_night(), telescope, sensor: SensorLayout { lenslets_across: 10 } }
  var rng = random.new(1)
  waves = air.turbulence(night.atmosphere, edit rng)
  (sensor, sheet, grid) =
    (Sensor.new(night), Sheet { width: 2.0, across: 11 }, Grid.new(telescope, 40))
  (view, field, face) = (sensor.view(waves, 0.0), Field.new(waves, grid), Face.new(sheet, grid))
  reconstructor = Reconstructor.new(sheet, sensor.lenslets)
  left = List.filled_by(20, second => {
    heights = field.at(F64(second))
    removed = face.wavefront(reconstructor.positions(view.slopes(F64(second))))
    pupil.variance(List.filled_by(heights.size, i => heights[i] - removed[i]))
  })

  square_radians = left.sum() / 20.0 * (math.tau / 500.0).powi(2)
  coefficient = square_radians / (0.2 / air.fried_parameter(night.atmosphere)).pow(5.0 / 3.0)
  expect coefficient.is_near(0.23 + 0.08, 0.04)
}
