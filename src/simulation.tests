import ./night { Actuator, Control, Layer, MirrorLayout }
import ./samples { ShortDelay, height_at, plain_slopes, small_json, small_night }

const short_run = Run { seed: 1, seconds: 0.4, snapshot_count: 24 }

fn Rig.try_gains(self, star: Star, speed: Speed, gains: [Gain]) -> List<Trial> {
  Sweep(self, @baselines(), gains).try_speed(star, speed)
}

// The small night's star.
const centered = Star { name: "A", magnitude: 11.0, offset_arcsec: 0.0, toward_deg: 0.0 }

// Tries one setting on the small night, after some changes to its text.
fn outcome(changes: [(Str, Str)], speed: Speed = 500, gain: Gain = 0.4) -> (Blur, Baselines) {
  var source = copy small_json
  for (before, after) in changes {
    if not source.contains(before) { panic("there's nothing to change") }
    source = source.replace(before, after)
  }

  tonight = night.parse(source)
  rig = Rig.new(tonight, short_run)
  (rig.try_gains(tonight.stars()[0], speed, [gain])[0].blur, rig.baselines())
}

const bright = (`"magnitude": 11`, `"magnitude": -5`)

test "the loop removes most of the blur, and each cause has a part in the rest" {
  (blur, baselines) = outcome([])
  expect blur.total() < baselines.flat / 4
  expect blur.lag > 0 and blur.noise > 0 and blur.detail == baselines.instant
  expect baselines.instant == baselines.unlimited
}

test "still air has no lag, and a very bright star has no noise" {
  (blur, baselines) = outcome([(`"wind_m_s": 10`, `"wind_m_s": 0`), bright])
  expect blur == Blur { lag: 0, noise: 0, offset: 0, detail: baselines.instant }
}

test "still air has no lag even if noise drives actuators to the end of their travel" {
  (blur, baselines) = outcome([
    (`"wind_m_s": 10`, `"wind_m_s": 0`),
    (`"magnitude": 11`, `"magnitude": 14`),
    (`"travel_um": 5`, `"travel_um": 0.5`),
  ])
  expect blur.lag == 0 and blur.detail == baselines.instant
}

test "more wind, a longer delay or a slower loop adds lag" {
  lag = outcome([]).0.lag
  expect outcome([(`"wind_m_s": 10`, `"wind_m_s": 20`)]).0.lag > 2 * lag
  expect outcome([(`"delay_frames": 2`, `"delay_frames": 3`)]).0.lag > lag
  expect outcome([], speed: 250).0.lag > 2 * lag
}

test "dead actuators and short travel count as detail" {
  (blur, baselines) = outcome([
    each(
      (`"dead": []`, `"dead": [{ "row": 2, "column": 4 }]`),
      (`"travel_um": 5`, `"travel_um": 0.3`),
    ),
  ])
  expect baselines.unlimited == outcome([]).1.instant
  expect blur.detail > baselines.unlimited
}

test "a mirror that can't move leaves the air's own blur" {
  (blur, baselines) = outcome([(`"travel_um": 5`, `"travel_um": 0`)])
  expect blur == Blur { lag: 0, noise: 0, offset: 0, detail: baselines.flat }
}

test "the loop passes as much noise as control theory says" {
  // With a delay of 2, the share is g (1 + g) / ((1 - g) (2 + g)).
  rig = Rig.new(small_night(), Run { seed: 1, seconds: 2.0 })
  var rng = random.new(2)
  one_frame = List.filled_by(1000, _ => {
    variance(
      rig.face.wavefront(rig.reconstructor.positions(rig.sensor.noise(11.0, 0.002, edit rng)))
    )
  })

  for trial in rig.try_gains(centered, 500, [0.2, 0.7]) {
    share = trial.gain * (1.0 + trial.gain) / ((1.0 - trial.gain) * (2.0 + trial.gain))
    expect (F64(trial.blur.noise) / (share * one_frame.sum() / 1000.0)).is_near(1.0, 0.1)
  }
}

// The tests' own model of one loop on the small night, which is apart from the claims' plain loop.
// It has its own mirror, delay, line of sight and measure of blur, and shares the air, the sensor
// and the reconstructor with the program.

fn bump(gaps: F64) -> F64 {
  (max(2.0 - gaps.abs(), 0.0).powi(3) - 4.0 * max(1.0 - gaps.abs(), 0.0).powi(3)) / 6.0
}

// Interpolates five values that are half a meter apart, with one more in line at each end.
fn spline(value: fn(Int) -> F64, x: F64) -> F64 {
  var sum = 0.0
  for i in -1..=5 {
    weight = bump((x + 1.0) / 0.5 - F64(i))
    if weight == 0.0 { continue }
    sum += weight * match i {
      -1 => 2.0 * value(0) - value(1)
      5 => 2.0 * value(4) - value(3)
      else => value(i)
    }
  }

  sum
}

fn mirror_height(positions: [F64], x: F64, y: F64) -> F64 {
  2000.0 * spline(row => spline(column => positions[5 * row + column], x), y)
}

// Moves each layer's waves so that what was toward the star is in front of the telescope.
fn displaced(night: Night, waves: [Wave], star: Star) -> List<Wave> {
  List.filled_by(waves.size, i => {
    layer = night.atmosphere.layers[i * night.atmosphere.layers.size / waves.size]
    meters = (layer.height_m else 0.0) * (star.offset_arcsec / 3600.0).to_radians()
    (east, north) = (star.toward_deg.to_radians().sin(), star.toward_deg.to_radians().cos())
    Wave { ..waves[i], phase: waves[i].phase + meters * (waves[i].kx * east - waves[i].ky * north) }
  })
}

// A `pseudo_open` loop takes the mirror's known shape from the air's, as the program does. A
// `classic` one reconstructs the slopes of the light that comes off the bent mirror.
type Controller = pseudo_open | classic

// Returns the actuators' positions during each frame.
fn model_shapes(
  night: Night,
  rig: Rig,
  star: Star,
  trial: Trial,
  controller: Controller,
  noise_sign: F64,
) -> List<List<F64>> {
  exposure = 1.0 / F64(trial.speed)
  view = rig.sensor.view(displaced(night, rig.waves, star), exposure)
  var positions = List.filled(25, 0.0), shapes = List<List<F64>>(), errors = List<List<F64>>()
  while F64(shapes.size) * exposure < short_run.seconds {
    frame = shapes.size
    if errors.get(frame - night.control.delay_frames) is some(error) {
      for i in 0..25 {
        if night.mirror.dead.has(Actuator { row: i / 5 + 1, column: i % 5 + 1 }) { continue }
        travel = night.mirror.travel_um
        positions[i] = max(-travel, min(travel, positions[i] + trial.gain * error[i]))
      }
    }

    shapes.push(positions)
    var rng = noise_stream(short_run.seed, frame)
    var slopes = view.slopes((F64(frame) + 0.5) * exposure)
    for i, noise in rig.sensor.noise(star.magnitude, exposure, edit rng) {
      slopes[i] += noise_sign * noise
    }

    errors.push(match controller {
      :pseudo_open => combine(rig.reconstructor.positions(slopes), positions, (a, b) => a - b)
      :classic => {
        own = plain_slopes(rig.sensor.lenslets, (x, y) => mirror_height(positions, x, y))
        rig.reconstructor.positions(combine(slopes, own, (a, b) => a - b))
      }
    })
  }

  shapes
}

fn model_variance(grid: Grid, snapshot: Snapshot, positions: [F64]) -> F64 {
  left = List.filled_by(grid.cells.size, i => {
    (x, y) = (grid.centers[grid.cells[i].column], grid.centers[grid.cells[i].row])
    snapshot.heights[i] - mirror_height(positions, x, y)
  })

  left.sum(h => h * h) / F64(left.size) - (left.sum() / F64(left.size)).powi(2)
}

// Returns the mean blur of the model's loop, run once with each of these signs on the noise.
fn model_blur(
  night: Night,
  rig: Rig,
  star: Star,
  trial: Trial,
  controller: Controller,
  noise_signs: [F64] = [1.0, -1.0],
) -> F64 {
  grid = Grid.new(night.telescope, 32)
  runs = noise_signs.map(sign => model_shapes(night, rig, star, trial, controller, sign))
  var sum = 0.0
  for snapshot in rig.snapshots {
    for shapes in runs {
      frame = (snapshot.seconds * F64(trial.speed)).floor().to_int() else panic("it's a short run")
      sum += model_variance(grid, snapshot, shapes[frame])
    }
  }

  sum / F64(runs.size * rig.snapshots.size)
}

test "a snapshot holds the air at its own time" {
  rig = Rig.new(small_night(), short_run)
  grid = Grid.new(small_night().telescope, 32)
  (x, y) = (grid.centers[grid.cells[0].column], grid.centers[grid.cells[0].row])
  for snapshot in rig.snapshots {
    expect 0.1 <= snapshot.seconds < 0.4
    expect snapshot.heights[0].is_near(height_at(rig.waves, x, y, snapshot.seconds), 1e-6)
  }
}

test "a usual run has one snapshot in each of 256 equal parts, after its first quarter" (
  seed: Int,
) {
  var rng = random.new(seed)
  times = snapshot_times(Run { seed, seconds: 4.0 }, edit rng)
  expect times.size == 256
  for i, seconds in times { expect F64(i) <= (seconds - 1.0) / 3.0 * 256.0 <= F64(i + 1) }
}

test "the seed chooses both the air and the noise, and no two frames have the same noise" {
  rig = Rig.new(small_night(), short_run)
  other = Rig.new(small_night(), Run { ..short_run, seed: 2 })
  expect rig.waves != other.waves
  expect rig.noise(centered, 500, 0) != other.noise(centered, 500, 0)
  expect Set.of(List.filled_by(1100, frame => rig.noise(centered, 500, frame)[0].bits())).size
    == 1100
}

test "the baselines are the blurs of a flat mirror, and of one that follows the air at once" {
  mirror = MirrorLayout {
    actuators_across: 5,
    travel_um: 0.25,
    dead: [Actuator { row: 2, column: 4 }],
  }

  tonight = Night { ..small_night(), mirror }
  (rig, grid) = (Rig.new(tonight, short_run), Grid.new(tonight.telescope, 32))
  view = rig.sensor.view(rig.waves, 0.0)
  var flat = 0.0, instant = 0.0, unlimited = 0.0
  for snapshot in rig.snapshots {
    wanted = rig.reconstructor.positions(view.slopes(snapshot.seconds))
    var reached = wanted.map(position => max(-0.25, min(0.25, position)))
    reached[8] = 0.0
    flat += model_variance(grid, snapshot, [0.0; 25]) / 24.0
    instant += model_variance(grid, snapshot, reached) / 24.0
    unlimited += model_variance(grid, snapshot, wanted) / 24.0
  }

  baselines = rig.baselines()
  expect F64(baselines.flat).is_near(flat, 0.51)
  expect F64(baselines.instant).is_near(instant, 0.51)
  expect F64(baselines.unlimited).is_near(unlimited, 0.51)
}

test "a gentle loop counts as settled at about when a thousandth of its first error is left" {
  (speed, gain) = each((1000, 0.02), (400, 0.05))
  seconds = each(1.2, 1.7)
  var servo = Servo.new(Mirror.flat(5.0, [false]), gain, 1)
  settling_frames = (F64(speed) * seconds / 4.0).floor().to_int() else panic("it's a short run")
  for _ in 0..settling_frames { servo.run_frame([1.0]) }
  trial = Trial { speed, gain, blur: Blur { lag: 0, noise: 0, offset: 0, detail: 0 } }
  expect trial.has_settled(1, Run { seed: 1, seconds }) == (1.0 - servo.mirror.positions[0] < 0.001)
}

test "the parts add up to a plain loop's blur, whatever the delay and the mirror's limits" {
  // The slowest speed has several snapshots in a frame, and the fastest has several batches.
  (speed, delay_frames) = each((30, 1), (300, 2), (1500, 4))
  (travel_um, dead) =
    each((5.0, Actuator { row: 1, column: 1 }), (0.25, Actuator { row: 2, column: 4 }))
  tonight = Night {
    ..small_night(),
    mirror: MirrorLayout { actuators_across: 5, travel_um, dead: [dead] },
    control: Control { delay_frames, speeds_hz: [speed] },
  }

  rig = Rig.new(tonight, short_run)
  for trial in rig.try_gains(centered, speed, [0.05, 0.3]) {
    expect F64(trial.blur.total())
      .is_near(model_blur(tonight, rig, centered, trial, :pseudo_open), 1.0)
  }
}

type Percent = Int where 1 <= it <= 100

test "lag and detail are what the same loop leaves without noise, and noise is all that it adds" (
  wind: Percent,
  faintness: Percent,
  travel: Percent,
  gain: Percent,
  delay_frames: ShortDelay,
) {
  var tonight = small_night()
  tonight.atmosphere.layers[0].wind_m_s = 0.3 * F64(wind - 1)
  star = Star { ..centered, magnitude: 8.0 + 0.1 * F64(faintness) }
  tonight.mirror.travel_um = 0.02 * F64(travel)
  tonight.control.delay_frames = delay_frames
  rig = Rig.new(tonight, Run { ..short_run, snapshot_count: 3 })
  tried_gain = stability.highest_gain(delay_frames) * F64(gain) / 100.0
  trial = rig.try_gains(star, 100, [tried_gain])[0]
  noisy = model_blur(tonight, rig, star, trial, :pseudo_open)
  quiet = model_blur(tonight, rig, star, trial, :pseudo_open, noise_signs: [0.0])
  expect F64(trial.blur.lag + trial.blur.detail).is_near(min(quiet, noisy), 1.0)
  expect F64(trial.blur.noise).is_near(max(noisy - quiet, 0.0), 1.0)
}

test "the offset is what's left, apart from noise, beyond the plain noiseless loop on the target" (
  faintness: Percent,
  offset: Percent,
  bearing: Percent,
  travel: Percent,
  gain: Percent,
) {
  var tonight = small_night()
  tonight.atmosphere.layers[0].height_m = 9000.0
  tonight.atmosphere.layers.push(Layer {
    weight: 0.5,
    wind_m_s: 4.0,
    toward_deg: 0.0,
    height_m: 800.0,
  })

  tonight.mirror.travel_um = 0.02 * F64(travel)
  star = Star {
    name: "A",
    magnitude: 8.0 + 0.1 * F64(faintness),
    offset_arcsec: 0.06 * F64(offset * offset),
    toward_deg: 7.0 * F64(bearing - 50),
  }

  rig = Rig.new(tonight, Run { ..short_run, snapshot_count: 3 })
  trial = rig.try_gains(star, 50, [0.008 * F64(gain)])[0]
  noisy = model_blur(tonight, rig, star, trial, :pseudo_open)
  quiet = model_blur(tonight, rig, star, trial, :pseudo_open, noise_signs: [0.0])
  on_target = model_blur(tonight, rig, centered, trial, :pseudo_open, noise_signs: [0.0])
  expect F64(trial.blur.total()).is_near(noisy, 1.0)
  expect F64(trial.blur.noise).is_near(max(noisy - quiet, 0.0), 1.0)
  expect F64(trial.blur.offset).is_near(max(min(noisy, quiet) - on_target, 0.0), 1.0)
}

test "a star a little upwind lowers the lag, and one downwind adds an offset" {
  var tonight = small_night()
  tonight.atmosphere.layers[0].height_m = 10_000.0
  rig = Rig.new(tonight, short_run)
  (upwind, downwind) = (
    rig.try_gains(Star { ..centered, offset_arcsec: 1.0, toward_deg: 240.0 }, 500, [0.4])[0].blur,
    rig.try_gains(Star { ..centered, offset_arcsec: 1.0, toward_deg: 60.0 }, 500, [0.4])[0].blur,
  )
  on_target = outcome([]).0
  expect upwind.offset == 0 and upwind.lag < on_target.lag / 2
  expect downwind.offset > on_target.lag and downwind.lag == on_target.lag
}

test "a classic integrator, which measures the light off the mirror, leaves about the same blur" {
  rig = Rig.new(small_night(), short_run)
  trial = rig.try_gains(centered, 250, [each(0.2, 0.6)])[0]
  classic = model_blur(small_night(), rig, centered, trial, :classic)
  expect (F64(trial.blur.total()) / classic).is_near(1.0, 0.05)
}
