import ./night { Telescope }
import ./samples { height_at }

fn blowing(toward_deg: Bearing) -> Atmosphere {
  Atmosphere { seeing_arcsec: 1.0, layers: [Layer { weight: 1.0, wind_m_s: 10.0, toward_deg }] }
}

fn seeded(atmosphere: Atmosphere, seed: Int) -> List<Wave> {
  var rng = random.new(seed)
  turbulence(atmosphere, edit rng)
}

expect fried_parameter(blowing(0.0)).is_near(0.101, 0.001)

test "a seed gives the same air again, and another gives different air" {
  expect seeded(blowing(0.0), 1) == seeded(blowing(0.0), 1)
  expect seeded(blowing(0.0), 1) != seeded(blowing(0.0), 2)
}

test "the wind carries a layer unchanged toward its bearing" {
  (bearing, x, y) = each((0.0, 0.0, -5.0), (90.0, 5.0, 0.0), (180.0, 0.0, 5.0))
  waves = seeded(blowing(bearing), 1)
  expect height_at(waves, x, y, 0.5).is_near(height_at(waves, 0.0, 0.0, 0.0), 1e-6)
}

test "a star's light meets each layer displaced toward the star, by its height times the offset" {
  layers = [0.0, 4000.0, 100_000.0].map(height_m => {
    Layer { weight: 1.0, wind_m_s: 5.0, toward_deg: 20.0, height_m }
  })

  // The offset is a ten-thousandth of a radian.
  waves = seeded(Atmosphere { seeing_arcsec: 1.0, layers }, 1)
  (bearing, x, y) = each((0.0, 0.0, -1.0), (90.0, 1.0, 0.0), (180.0, 0.0, 1.0), (-90.0, -1.0, 0.0))
  crossed = toward_star(waves, 20.626480624709636, bearing)
  for i, meters in [0.0, 0.4, 10.0] {
    first = i * band_count
    displaced = height_at(waves[first..][..band_count], 0.3 + meters * x, 0.7 + meters * y, 0.5)
    expect height_at(crossed[first..][..band_count], 0.3, 0.7, 0.5).is_near(displaced, 1e-6)
  }
}

test "an upwind star sees the air before the target does" {
  // The star's light crosses the layer 1 m upwind, which is a tenth of a second.
  var atmosphere = blowing(60.0)
  atmosphere.layers[0].height_m = 10_000.0
  waves = seeded(atmosphere, 1)
  crossed = toward_star(waves, 20.626480624709636, 240.0)
  expect height_at(crossed, 0.0, 0.0, 0.4).is_near(height_at(waves, 0.0, 0.0, 0.5), 1e-6)
}

test "layers share the turbulence by their weights" {
  layers = [3.0, 0.0, 1.0].map(weight => Layer { weight, wind_m_s: 5.0, toward_deg: 0.0 })
  waves = seeded(Atmosphere { seeing_arcsec: 1.0, layers }, 1)
  whole = seeded(blowing(0.0), 1).sum(wave => wave.amplitude.powi(2))
  shares = waves.chunks(band_count).map(layer => layer.sum(wave => wave.amplitude.powi(2)) / whole)
  expect shares[0].is_near(0.75, 1e-9) and shares[1] == 0.0 and shares[2].is_near(0.25, 1e-9)
}

test "two points differ as Kolmogorov's law says, in any direction" {
  atmosphere = Atmosphere { ..blowing(0.0), outer_scale_m: 1000.0 }
  waves = seeded(atmosphere, each(1, 2))
  distance = each(0.05, 0.5)
  angle = each(0.0, 1.0, 2.0)
  (dx, dy) = (distance * angle.cos(), distance * angle.sin())
  square_nm = waves.sum(w => w.amplitude.powi(2) * (1.0 - (w.kx * dx + w.ky * dy).cos()))

  // The second factor is the first term of the correction for the outer scale.
  law = 6.88 * (distance / 0.101).pow(5.0 / 3.0) * (1.0 - 1.485 * (distance / 1000.0).cbrt())
  expect (square_nm * (tau / 500.0).powi(2) / law).is_near(1.0, 0.03)
}

test "the outer scale limits the air's whole variance, as von Kármán's law says" {
  outer_scale_m = each(2.0, 25.0)
  waves = seeded(Atmosphere { ..blowing(0.0), outer_scale_m }, 1)
  square_radians = waves.sum(wave => wave.amplitude.powi(2) / 2.0) * (tau / 500.0).powi(2)
  expect (square_radians / (0.0863 * (outer_scale_m / 0.101).pow(5.0 / 3.0))).is_near(1.0, 0.01)
}

test "a field gives the plain sum of its waves" (seed: u8, milliseconds: u16) {
  waves = seeded(blowing(30.0), seed)
  grid = Grid.new(Telescope { diameter_m: 3.0, obstruction_m: 1.0 }, 5)
  seconds = F64(milliseconds) / 1000.0
  heights = Field.new(waves, grid).at(seconds)
  expect heights.size == grid.cells.size
  for i, cell in grid.cells {
    plain = height_at(waves, grid.centers[cell.column], grid.centers[cell.row], seconds)
    expect heights[i].is_near(plain, 1e-6)
  }
}
