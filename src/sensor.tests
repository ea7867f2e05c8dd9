import ./night { SensorLayout, Telescope }
import ./samples { height_at, plain_slopes, small_night }

test "slopes are averaged over each lenslet and over the exposure" {
  sensor = Sensor.new(small_night())
  waves = [
    Wave { amplitude: 100.0, kx: 3.0, ky: -1.0, phase: 0.3, rate: 150.0 },
    Wave { amplitude: 40.0, kx: 0.0, ky: 9.0, phase: 2.0, rate: 0.0 },
  ]
  moments = List.filled_by(50, i => 0.1 + (F64(i) - 24.5) / 50.0 * 0.01)
  plain =
    plain_slopes(sensor.lenslets, (x, y) => moments.sum(t => height_at(waves, x, y, t)) / 50.0)
  slopes = sensor.view(waves, 0.01).slopes(0.1)
  expect slopes.size == 24
  for i, slope in slopes { expect slope.is_near(plain[i], 0.05) }
}

test "five magnitudes are a hundred times fewer photons" {
  (magnitude, photons) = each((10.0, 75.0), (15.0, 0.75))
  expect Sensor.new(small_night()).photons(magnitude, 0.001).is_near(photons, 1e-9)
}

test "the photons are in proportion to the throughput" {
  layout = SensorLayout { lenslets_across: 4, throughput: 0.6 }
  tonight = Night { ..small_night(), sensor: layout }
  expect Sensor.new(tonight).photons(10.0, 0.001).is_near(150.0, 1e-9)
}

test top_speed {
  298.6, 1.0   => 298
  300.0, 1.0   => 300  // Exactly the least is enough.
  0.9, 1.0     => 0
  7.0, 0.07    => 100  // 7 / 0.07 rounds to just below 100.
  1e-13, 0.0   => max_speed
  1e16, 5e-324 => max_speed
}

test "the top speed divides those that have enough photons from those that don't" (
  speed: night.Speed,
  least: MinPhotons,
) {
  // This star is on the edge at this speed, so rounding decides.
  photon_rate = least * F64(speed)
  top = top_speed(photon_rate, least)
  for near in max(speed - 2, 1)..=min(speed + 2, max_speed) {
    expect has_enough_photons(photon_rate, near, least) == (near <= top)
  }
}

test "the noise is that of a spot that's built photon by photon" {
  // A spot of 0.8" seeing through a 0.5 m lenslet is 0.805" wide, which is a rise of 1951 nm.
  var rng = random.new(1)
  centroids = List.filled_by(4000, _ => List.filled_by(25, _ => rng.normal()).sum() / 25.0)
  expected = 1951.0 / 2.3548 * pupil.variance(centroids).sqrt()
  sensor = Sensor.new(Night { ..small_night(), sensor: SensorLayout { lenslets_across: 4 } })
  expect (sensor.slope_error(25.0) / expected).is_near(1.0, 0.04)
}

test "read noise is that of a centroid over 4 by 4 noisy pixels" {
  // Each pixel is half as wide as the spot, which is a rise of 1951 nm.
  offsets = List.filled_by(16, pixel => 1951.0 * (F64(pixel % 4) - 1.5) / 2.0)
  var rng = random.new(1)
  centroids = List.filled_by(4000, _ => offsets.sum(offset => offset * 3.0 * rng.normal()) / 25.0)
  errors = [0.0, 3.0].map(read_noise_e => {
    layout = SensorLayout { lenslets_across: 4, read_noise_e }
    Sensor.new(Night { ..small_night(), sensor: layout }).slope_error(25.0)
  })

  added = errors[1].powi(2) - errors[0].powi(2)
  expect (added / pupil.variance(centroids)).is_near(1.0, 0.08)
}

test "read noise outweighs photon noise only when photons are few" {
  sensor = Sensor.new(small_night())
  expect (sensor.slope_error(1e6) / sensor.slope_error(4e6)).is_near(2.0, 0.01)
  expect (sensor.slope_error(0.01) / sensor.slope_error(0.04)).is_near(4.0, 0.01)
}

test "each slope is drawn with the error for its own lenslet's light" {
  sensor = Sensor.new(small_night())
  var rng = random.new(1)
  frames = List.filled_by(3000, _ => sensor.noise(11.0, 0.001, edit rng))
  for i, cell in sensor.lenslets.cells + sensor.lenslets.cells {
    drawn = pupil.variance(frames.map(frame => frame[i])).sqrt()
    expect (drawn / sensor.slope_error(cell.lit * 29.86)).is_near(1.0, 0.05)
  }
}

test "a ring that half lights no lenslet is refused" {
  telescope = Telescope { diameter_m: 2.0, obstruction_m: 1.8 }
  expect Sensor.new(Night { ..small_night(), telescope }) fails NoLenslets {}
}
