import ./blur { Blur }
import ./night { Control, GuideStar, MirrorLayout }
import ./samples { small_json, small_night }

const short_run = Run { seed: 1, seconds: 0.5, snapshot_count: 32 }

fn trial(speed: night.Speed, gain: Gain, lag: Variance) -> Trial {
  Trial { speed, gain, blur: Blur { lag, noise: 0, detail: 0 } }
}

// Returns the recommended speed and gain for a star and a wind, out of the usual gains.
fn best_setting(magnitude: night.Magnitude, wind_m_s: Int) -> (Int, F64) {
  tonight = Night {
    ..night.parse(small_json.replace(`"wind_m_s": 10`, "\"wind_m_s\": {wind_m_s}")),
    guide_star: GuideStar { magnitude },
    control: Control { delay_frames: 2, speeds_hz: [60, 125, 250, 500, 1000] },
  }

  best = advise(tonight, short_run).recommended else panic("the star is bright enough")
  (best.speed, best.gain)
}

test "an unstable gain isn't recommended, however well it seems to do" {
  expect recommend([trial(500, 0.9, 1), trial(500, 0.3, 50)], 2, 100) == trial(500, 0.3, 50)
  expect recommend([trial(500, 0.9, 1)], 2, 100) is none
}

test "a tie goes to the first trial, and one with a flat mirror isn't worth it" {
  expect recommend([trial(100, 0.3, 50), trial(500, 0.1, 50)], 2, 100) == trial(100, 0.3, 50)
  expect recommend([trial(100, 0.3, 100)], 2, 100) is none
  expect recommend([], 2, 100) is none
}

test "each stable setting is tried once, in order" {
  control = Control {
    delay_frames: 3,
    speeds_hz: [400, 100, 400],
    gains: [0.5, 0.3, 2.0, 0.1, 0.3],
  }

  advice = advise(Night { ..small_night(), control }, short_run)
  expect advice.trials.map(each => (each.speed, each.gain))
    == [(100, 0.1), (100, 0.3), (400, 0.1), (400, 0.3)]
  expect advice.unstable_gains == [0.5, 2.0]
}

test "a bright star gets the fastest loop, a faint one a slower, and wind speeds it up again" {
  expect best_setting(2.0, 10) == (1000, 0.8)
  (calm_speed, calm_gain) = best_setting(13.0, 3)
  (windy_speed, windy_gain) = best_setting(13.0, 30)
  expect calm_speed <= 125 and windy_speed > calm_speed
  expect F64(windy_speed) * windy_gain > 2.0 * F64(calm_speed) * calm_gain
}

test "there's no advice if the star is too faint, the mirror can't move or no gain is stable" {
  tonight = each(
    Night { ..small_night(), guide_star: GuideStar { magnitude: 22.0 } },
    Night { ..small_night(), mirror: MirrorLayout { actuators_across: 5, travel_um: 0.0 } },
    Night { ..small_night(), control: Control { delay_frames: 2, speeds_hz: [500], gains: [1.0] } },
  )
  expect advise(tonight, short_run).recommended is none
}

test "a seed gives the same advice again, and a trial doesn't depend on what else is tried" {
  advice = advise(small_night(), short_run)
  expect advise(small_night(), short_run) == advice
  expect advise(small_night(), Run { ..short_run, seed: 2 }) != advice
  control = Control { delay_frames: 2, speeds_hz: [500], gains: [0.5] }
  expect advise(Night { ..small_night(), control }, short_run).trials == [advice.trials[3]]
}
