// Nudges a one-actuator loop, and returns its largest error over the last frames of a long run.
fn swing_left(gain: F64, delay: Delay) -> F64 {
  var errors = List.filled(delay, 1.0)
  for frame in delay..1000 * delay {
    errors.push(errors[frame - 1] - gain * errors[frame - delay])
  }

  errors.last_items(4 * delay).map(error => error.abs()).max() else panic("it has run")
}

test "the textbook limits" {
  expect runaway_gain(1).is_near(2.0, 1e-12)
  expect runaway_gain(2).is_near(1.0, 1e-12)
  expect runaway_gain(3).is_near(0.618034, 1e-6)
}

test "a gain passes up to 80% of the limit" {
  expect is_stable(1.6, 1) and not is_stable(1.601, 1)
  expect is_stable(0.8, 2) and not is_stable(0.801, 2)
  expect is_stable(0.494, 3) and not is_stable(0.495, 3)
  expect is_stable(0.001, 100) and not is_stable(100.0, 1)
}

test "at every delay, a loop settles below the runaway gain and runs away above it" {
  for delay in 1..=100 {
    expect swing_left(0.98 * runaway_gain(delay), delay) < 0.01
    expect swing_left(1.02 * runaway_gain(delay), delay) > 100.0
  }
}

test "at every delay, the highest gain that passes settles even if the sensor reads too strongly" {
  for delay in 1..=100 {
    expect swing_left(highest_gain(delay), delay) < 1e-9
    expect swing_left(1.2 * highest_gain(delay), delay) < 1e-3
  }
}

test "at every delay, the lowest and the highest gain that pass settle in the end" {
  for delay in 1..=100 {
    expect 6000 < settling_frames(0.001, delay) < 7000
    expect 14 <= settling_frames(highest_gain(delay), delay) < 50 * delay
  }
}
