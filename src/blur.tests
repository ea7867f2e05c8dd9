test "lag is what the loop leaves beyond an instant one, if anything" {
  expect Blur.divide(total: 57, quiet: 50, on_target: 50, instant: 30)
    == Blur { lag: 20, noise: 7, offset: 0, detail: 30 }
  expect Blur.divide(total: 35, quiet: 28, on_target: 28, instant: 30)
    == Blur { lag: 0, noise: 7, offset: 0, detail: 28 }
}

test "noise that happens to help costs nothing" {
  expect Blur.divide(total: 48, quiet: 50, on_target: 50, instant: 30)
    == Blur { lag: 18, noise: 0, offset: 0, detail: 30 }
  expect Blur.divide(total: 28, quiet: 50, on_target: 50, instant: 30)
    == Blur { lag: 0, noise: 0, offset: 0, detail: 28 }
}

test "the offset is what's left, apart from noise, beyond the same loop on the target" {
  expect Blur.divide(total: 97, quiet: 90, on_target: 50, instant: 30)
    == Blur { lag: 20, noise: 7, offset: 40, detail: 30 }
  expect Blur.divide(total: 85, quiet: 90, on_target: 50, instant: 30)
    == Blur { lag: 20, noise: 0, offset: 35, detail: 30 }
  expect Blur.divide(total: 97, quiet: 90, on_target: 28, instant: 30)
    == Blur { lag: 0, noise: 7, offset: 62, detail: 28 }
}

test "an offset that helps costs nothing, and lowers the lag" {
  expect Blur.divide(total: 42, quiet: 35, on_target: 50, instant: 30)
    == Blur { lag: 5, noise: 7, offset: 0, detail: 30 }
}

test "percents are rounded at the boundaries between lag, noise, offset and detail" {
  expect Blur { lag: 1, noise: 1, offset: 1, detail: 5 }.percents() == (13, 12, 13, 62)
}

test "equal thirds still add up to 100, and no blur has no shares" {
  expect Blur { lag: 1, noise: 1, offset: 0, detail: 1 }.percents() == (33, 34, 0, 33)
  expect Blur { lag: 0, noise: 9, offset: 0, detail: 0 }.percents() == (0, 100, 0, 0)
  expect Blur { lag: 0, noise: 0, offset: 0, detail: 0 }.percents() is none
}

test "an error of a fourteenth of a wave is the classic Strehl ratio of 0.82" {
  expect strehl_ratio(100 * 100, 1400.0).is_near(0.82, 0.005)
  expect strehl_ratio(0, 1400.0) == 1.0
}
