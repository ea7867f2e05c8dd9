import ./blur { Blur }
import ./night {
  Atmosphere, Control, CurrentSetting, GuideStar, Layer, MirrorLayout, SensorLayout, Telescope,
}
import ./samples { brief_run, small_json, small_night, with_stars }

const short_run = Run { seed: 1, seconds: 0.5, snapshot_count: 32 }

fn trial(speed: night.Speed, gain: Gain, lag: Variance) -> Trial {
  Trial { speed, gain, blur: Blur { lag, noise: 0, offset: 0, detail: 0 } }
}

fn with_wind(wind_m_s: Str) -> Night {
  night.parse(small_json.replace(`"wind_m_s": 10`, "\"wind_m_s\": {wind_m_s}"))
}

// Returns the recommended speed and gain for a star and a wind, out of the usual gains.
fn best_setting(magnitude: night.Magnitude, wind_m_s: Int) -> (Int, F64) {
  tonight = Night {
    ..with_wind("{wind_m_s}"),
    guide_star: GuideStar { magnitude },
    control: Control { delay_frames: 2, speeds_hz: [60, 125, 250, 500, 1000] },
  }

  best = advise(tonight, short_run).recommended else panic("the star is bright enough")
  (best.trial.speed, best.trial.gain)
}

test "an unstable gain isn't recommended, however well it seems to do" {
  expect recommend([trial(500, 0.9, 1), trial(500, 0.3, 50)], 2, 100) == trial(500, 0.3, 50)
  expect recommend([trial(500, 0.9, 1)], 2, 100) is none
}

test "a tie goes to the first trial, and one with a flat mirror isn't worth it" {
  expect recommend([trial(100, 0.3, 50), trial(500, 0.1, 50)], 2, 100) == trial(100, 0.3, 50)
  expect recommend([trial(100, 0.3, 100)], 2, 100) is none
  expect recommend([], 2, 100) is none
}

fn candidate(take trials: List<Trial>) -> Candidate {
  Candidate { star: small_night().stars()[0], photon_rate: 1e6, trials, starved_speeds: [] }
}

test "the sharpest star is chosen, and a tie goes to the first even at a higher speed" {
  (fast, slow, poor) = (trial(500, 0.3, 50), trial(100, 0.1, 50), trial(100, 0.1, 60))
  candidates = [candidate([]), candidate([poor]), candidate([poor, fast]), candidate([slow])]
  expect choose(candidates, 2, 100) == Choice { star: 2, trial: fast }
  expect choose(candidates, 2, 50) is none
}

fn verdict_on(
  running: Trial,
  best: Choice?,
  delay: Delay,
  has_photons: Bool,
  flat: Variance,
) -> Verdict {
  Current(Choice { star: 0, trial: running }, best, delay, has_photons, flat).verdict()
}

test "the current setting is kept up to exactly 5% above the best's rms blur" {
  // These are 200 and 210 nm rms.
  best = Choice { star: 0, trial: trial(1000, 0.2, 40_000) }
  expect verdict_on(trial(500, 0.3, each(0, 40_000, 44_100)), best, 2, true, 90_000) is :kept
  expect verdict_on(trial(500, 0.3, 44_101), best, 2, true, 90_000) is :too_blurry
}

test "with no recommendation, the current setting is kept just if it beats a flat mirror" {
  expect verdict_on(trial(500, 0.3, 99), none, 2, true, 100) is :kept
  expect verdict_on(trial(500, 0.3, 100), none, 2, true, 100) is :too_blurry
}

test "a setting that couldn't be recommended isn't kept, however sharp it seems" {
  best = Choice { star: 0, trial: trial(1000, 0.2, 99) }
  expect verdict_on(trial(500, 0.801, 1), each(best, none), 2, each(true, false), 100) is :unstable
  expect verdict_on(trial(500, 0.8, 1), each(best, none), 2, false, 100) is :starved
  expect verdict_on(trial(500, 0.8, 100), best, 2, true, 100) is :no_better_than_flat
}

test "each stable setting is tried once, in order" {
  control = Control {
    delay_frames: 3,
    speeds_hz: [400, 100, 400],
    gains: [0.5, 0.3, 2.0, 0.1, 0.3],
  }

  advice = advise(Night { ..small_night(), control }, short_run)
  expect advice.candidates[0].trials.map(each => (each.speed, each.gain))
    == [(100, 0.1), (100, 0.3), (400, 0.1), (400, 0.3)]
  expect advice.unstable_gains == [0.5, 2.0]
}

test "a bright star gets the fastest loop, a faint one a slower, and wind speeds it up again" {
  expect best_setting(2.0, 10) == (1000, 0.8)
  (calm_speed, calm_gain) = best_setting(13.0, 3)
  (windy_speed, windy_gain) = best_setting(13.0, 30)
  expect calm_speed <= 125 and windy_speed > calm_speed
  expect F64(windy_speed) * windy_gain > 2.0 * F64(calm_speed) * calm_gain
}

test "there's no advice if the star is too faint, the mirror can't move or no gain is stable" {
  faint = Night { ..small_night(), guide_star: GuideStar { magnitude: 22.0 } }
  tonight = each(
    faint,
    Night { ..faint, sensor: SensorLayout { ..faint.sensor, min_photons: 0.0 } },
    Night { ..small_night(), mirror: MirrorLayout { actuators_across: 5, travel_um: 0.0 } },
    Night { ..small_night(), control: Control { delay_frames: 2, speeds_hz: [500], gains: [1.0] } },
  )
  expect advise(tonight, short_run).recommended is none
}

test "a seed gives the same advice again, and a trial doesn't depend on what else is tried" {
  advice = advise(small_night(), short_run)
  expect advise(small_night(), short_run) == advice
  expect advise(small_night(), Run { ..short_run, seed: 2 }) != advice
  control = Control { delay_frames: 2, speeds_hz: [500], gains: [0.5] }
  expect advise(Night { ..small_night(), control }, short_run).candidates[0].trials
    == [advice.candidates[0].trials[3]]
}

// The faintest of these stars lose one speed or both, and a third are on the target.
data Drawn { faintness: Sixth, offset: Sixth, bearing: Sixth }
type Sixth = Int where 0 <= it <= 5

fn Drawn.star(self, name: night.Name) -> Star {
  Star {
    name,
    magnitude: 12.0 + F64(@faintness),
    offset_arcsec: [0.0, 0.0, 1.0, 5.0, 40.0, 600.0][@offset],
    toward_deg: 60.0 * F64(@bearing),
  }
}

test "a star's numbers don't depend on which other stars are listed, or on their order" (
  drawn: [Drawn; 3],
) {
  stars = List.filled_by(3, i => drawn[i].star("{i}"))
  together = advise(with_stars(stars), brief_run)
  expect advise(with_stars(stars.reversed()), brief_run).candidates
    == together.candidates.reversed()
  for i, star in stars {
    alone = advise(with_stars([star]), brief_run)
    expect alone.candidates == [together.candidates[i]] and alone.baselines == together.baselines
  }
}

test "a star on the target, or under air at no height, gets the numbers of a guide_star" (
  other: Drawn,
  drawn: Drawn,
) {
  star = drawn.star("B")
  var tonight = with_stars([other.star("A"), star])
  if star.offset_arcsec > 0.0 { tonight.atmosphere.layers[0].height_m = 0.0 }
  lone = Night { ..small_night(), guide_star: GuideStar { magnitude: star.magnitude } }
  expect advise(tonight, brief_run).candidates[1]
    == Candidate { ..advise(lone, brief_run).candidates[0], star }
}

test "the current setting gets the numbers that it would if it were listed, and changes no others" (
  drawn: [Drawn; 2],
  is_second: Bool,
  speed: Sixth,
  gain: Sixth,
) {
  // Some of these speeds and gains are listed already.
  stars: List<Star> = [drawn[0].star("A"), drawn[1].star("B")]
  star = if is_second { 1 } else { 0 }
  setting = CurrentSetting {
    star: stars[star].name,
    speed_hz: 100 * (1 + speed),
    gain: F64(1 + gain) / 10.0,
  }

  var running = with_stars(stars), listing = with_stars(stars)
  running.control.current = setting
  advice = advise(running, brief_run)
  expect Advice { ..advice, current: none } == advise(with_stars(stars), brief_run)

  listing.control.speeds_hz.push(setting.speed_hz)
  listing.control.gains.push(setting.gain)
  listing.sensor.min_photons = 0.0
  listed = advise(listing, brief_run).candidates[star].trials
    .filter(each => each.speed == setting.speed_hz and each.gain == setting.gain)
  expect advice.current?.choice == Choice { star, trial: listed[0] }
}

test "the current speed needs the photons of its own star" {
  // The faint star has the photons for 298 Hz, and the other is far off.
  var tonight = with_stars([
    Star { name: "far", magnitude: 5.0, offset_arcsec: 600.0, toward_deg: 0.0 },
    Star { name: "faint", magnitude: 16.0, offset_arcsec: 0.0, toward_deg: 0.0 },
  ])
  tonight.sensor.read_noise_e = 0.0
  speed_hz = each(298, 299)
  tonight.control.current = CurrentSetting { star: "faint", speed_hz, gain: 0.2 }
  expect advise(tonight, short_run).current?.verdict()
    == if speed_hz == 298 { Verdict.kept } else { Verdict.starved }
}

test "the current setting's photons and stability are recorded even if it's too blurry to keep" {
  // The far star has the photons for 298 Hz, and gains up to 0.8 pass.
  var tonight = with_stars([
    Star { name: "near", magnitude: 5.0, offset_arcsec: 0.0, toward_deg: 0.0 },
    Star { name: "far", magnitude: 16.0, offset_arcsec: 600.0, toward_deg: 0.0 },
  ])
  (speed_hz, gain) = (each(298, 299), each(0.8, 0.801))
  tonight.control.current = CurrentSetting { star: "far", speed_hz, gain }
  current = advise(tonight, brief_run).current else panic("the night has one")
  expect current.verdict() is :too_blurry
  expect current.has_photons == (speed_hz == 298) and current.is_stable == (gain == 0.8)
}

test "a near star beats a brighter one that's far off, and each has its own speeds" {
  advice = advise(
    with_stars([
      Star { name: "far", magnitude: 5.0, offset_arcsec: 35.0, toward_deg: 0.0 },
      Star { name: "near", magnitude: 12.0, offset_arcsec: 2.0, toward_deg: 0.0 },
      Star { name: "faint", magnitude: 16.0, offset_arcsec: 1.0, toward_deg: 0.0 },
    ]),
    short_run,
  )
  expect advice.recommended?.star == 1
  expect advice.candidates.map(each => (each.trials.size, each.starved_speeds.size))
    == [(4, 0), (4, 0), (2, 1)]
}

// Ends of the ranges that the night's file allows. Only the grids and the speed are kept small.
type End = low | high

fn End.of(self, low: F64, high: F64) -> F64 {
  if self is :low { low } else { high }
}

type FewLenslets = Int where 1 <= it <= 6
type FewActuators = Int where 2 <= it <= 6

test "any mix of extremes gives advice that's safe, or none" (
  ends: [End; 12],
  lenslets_across: FewLenslets,
  actuators_across: FewActuators,
  delay_frames: Delay,
  seed: Int,
) {
  layer = Layer {
    weight: ends[0].of(1e-300, 1e9),
    wind_m_s: ends[1].of(0.0, 500.0),
    toward_deg: 45.0,
    height_m: ends[10].of(0.0, 100_000.0),
  }

  star = Star {
    name: "A",
    magnitude: ends[5].of(-5.0, 30.0),
    offset_arcsec: ends[11].of(0.0, 600.0),
    toward_deg: 30.0,
  }

  var tonight = Night {
    telescope: Telescope { diameter_m: ends[2].of(0.1, 100.0) },
    atmosphere: Atmosphere {
      seeing_arcsec: ends[3].of(0.01, 20.0),
      outer_scale_m: ends[4].of(1.0, 1000.0),
      layers: [layer],
    },
    guide_stars: [star],
    sensor: SensorLayout {
      lenslets_across,
      throughput: ends[6].of(0.0001, 1.0),
      read_noise_e: ends[7].of(0.0, 1000.0),
      min_photons: 0.0,
    },
    mirror: MirrorLayout { actuators_across, travel_um: ends[8].of(0.001, 1000.0) },
    control: Control { delay_frames, speeds_hz: [1, 1200], gains: [0.001, 0.5, 1.0, 100.0] },
  }

  run = Run { ..brief_run, seed }
  advice = advise(tonight, run)

  // At 1 Hz the run ends before any measurement is old enough to use.
  expect advice.candidates[0].trials[0].blur.total() == advice.baselines.flat
  if advice.recommended is some(best) {
    expect best.trial.speed == 1200 and best.trial.gain < stability.runaway_gain(delay_frames)
  }

  // The current setting is simulated however unstable it is.
  tonight.control.current = CurrentSetting { star: "A", speed_hz: 1200, gain: 100.0 }

  // A least photon count takes trials away, and changes none of the rest.
  tonight.sensor.min_photons = ends[9].of(5e-324, 1000.0)
  expect advise(tonight, run).candidates[0].trials == advice.candidates[0].trials.filter(
    each => advice.candidates[0].photon_rate / F64(each.speed) >= tonight.sensor.min_photons
  )
}

test "a wind that's too slow to tell from none is treated as still air" {
  (creeping, still) = (with_wind("1e-320"), with_wind("0"))
  expect advise(creeping, short_run) == advise(still, short_run)
}
