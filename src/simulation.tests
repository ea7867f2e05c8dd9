import math { tau }
import ./samples { small_json, small_night }

const short_run = Run { seed: 1, seconds: 0.4, snapshot_count: 24 }

// Tries one setting on the small night, after some changes to its text.
fn outcome(changes: [(Str, Str)], speed: Speed = 500, gain: Gain = 0.4) -> (Blur, Baselines) {
  var source = copy small_json
  for (before, after) in changes {
    if not source.contains(before) { panic("there's nothing to change") }
    source = source.replace(before, after)
  }

  rig = Rig.new(night.parse(source), short_run)
  baselines = rig.baselines()
  (rig.try_speed(speed, [gain], baselines)[0].blur, baselines)
}

const bright = (`"magnitude": 11`, `"magnitude": -5`)

test "the loop removes most of the blur, and each cause has a part in the rest" {
  (blur, baselines) = outcome([])
  expect blur.total() < baselines.flat / 4
  expect blur.lag > 0 and blur.noise > 0 and blur.detail == baselines.instant
  expect baselines.instant == baselines.unlimited
}

test "still air has no lag, and a very bright star has no noise" {
  (blur, baselines) = outcome([(`"wind_m_s": 10`, `"wind_m_s": 0`), bright])
  expect blur == Blur { lag: 0, noise: 0, detail: baselines.instant }
}

test "more wind, a longer delay or a slower loop adds lag" {
  lag = outcome([]).0.lag
  expect outcome([(`"wind_m_s": 10`, `"wind_m_s": 20`)]).0.lag > 2 * lag
  expect outcome([(`"delay_frames": 2`, `"delay_frames": 3`)]).0.lag > lag
  expect outcome([], speed: 250).0.lag > 2 * lag
}

test "dead actuators and short travel count as detail" {
  (blur, baselines) = outcome([
    each(
      (`"dead": []`, `"dead": [{ "row": 2, "column": 4 }]`),
      (`"travel_um": 5`, `"travel_um": 0.3`),
    ),
  ])
  expect baselines.unlimited == outcome([]).1.instant
  expect blur.detail > baselines.unlimited
}

test "a mirror that can't move leaves the air's own blur" {
  (blur, baselines) = outcome([(`"travel_um": 5`, `"travel_um": 0`)])
  expect blur == Blur { lag: 0, noise: 0, detail: baselines.flat }
}

test "the loop passes as much noise as control theory says" {
  // With a delay of 2, the share is g (1 + g) / ((1 - g) (2 + g)).
  rig = Rig.new(small_night(), Run { seed: 1, seconds: 2.0 })
  var rng = random.new(2)
  one_frame = List.filled_by(1000, _ => {
    variance(rig.face.wavefront(rig.reconstructor.positions(rig.sensor.noise(0.002, edit rng))))
  })

  for trial in rig.try_speed(500, [0.2, 0.7], rig.baselines()) {
    share = trial.gain * (1.0 + trial.gain) / ((1.0 - trial.gain) * (2.0 + trial.gain))
    expect (F64(trial.blur.noise) / (share * one_frame.sum() / 1000.0)).is_near(1.0, 0.1)
  }
}
