import ./night { Height, Weight, WindSpeed }

fn layer(weight: Weight, height_m: Height, wind_m_s: WindSpeed) -> Layer {
  Layer { weight, wind_m_s, toward_deg: 0.0, height_m }
}

test "each wind is counted by its layer's weight times its height" {
  // The mean is (1 * 1 + 6 * 8) / 7 m/s, since the other two layers don't count.
  wind = HighWind([
    layer(1.0, 1000.0, 1.0),
    layer(2.0, 3000.0, 8.0),
    layer(9.0, 0.0, 500.0),
    layer(0.0, 9000.0, 500.0),
  ])
  expect wind.is_enough(4.286) and not wind.is_enough(4.285) and wind.seconds_needed() == 5
}

test "layers that share a wind need just its time for 30 m, whatever their weights and heights" (
  drawn: [(Weight, Height); 3],
) {
  if drawn.all(((weight, height_m)) => weight == 0.0 or height_m == 0.0) { return }
  for (wind_m_s, seconds) in [(15.0, 2), (14.999999999999998, 3), (2.0, 15), (0.3, 100)] {
    layers = drawn.map(((weight, height_m)) => layer(weight, height_m, wind_m_s))
    expect HighWind(layers).seconds_needed() == seconds
  }
}

test "the longest run is the last that's named" {
  // The first two have a mean of exactly 30 m in 3600 s.
  moving = layer(1.0, 1000.0, 1.0)
  expect HighWind([moving, layer(119.0, 1000.0, 0.0)]).seconds_needed() == 3600
  expect HighWind([moving, layer(119.001, 1000.0, 0.0)]).seconds_needed() is none
}

test "any run is enough if no layer counts, but even the faintest and lowest layer does" {
  expect HighWind([layer(1.0, each(0.0, -0.0), 0.0), layer(0.0, 9000.0, 0.0)]).is_enough(0.1)
  tiny = each(5e-324, 2.2250738585072014e-308)
  expect HighWind([layer(1e9, 0.0, 500.0), layer(tiny, tiny, 2.0)]).seconds_needed() == 15
}

test "a number's exact value reads back as that number" (number: Weight) {
  expect "{exact(number)}e-{places}".to_float() == number
}
