// Runs the loop against the night's air, and measures the blur that it leaves.
//
// Every setting meets the same air, and is judged on snapshots at the same instants, so that a
// difference between two settings isn't luck. Blur is always judged on the target, wherever the
// guide star is.
part plain_trial

import parallel
import random
import ./air { Field, Wave }
import ./blur { Blur, Variance, round_variance }
import ./mirror { Mirror }
import ./night { Night, Speed, Star }
import ./plain_loop { PlainLoop }
import ./pupil { Grid, variance }
import ./reconstructor { Reconstructor }
import ./sensor { Sensor, View }
import ./servo { Servo }
import ./sheet { Face, Sheet }
import ./stability { Delay, Gain, settling_frames }

pub data Run { seed: Int, seconds: Seconds, snapshot_count: SnapshotCount = 256 }

pub type Seconds = F64 where 0.1 <= it <= 3600.0
pub type SnapshotCount = Int where 1 <= it <= 256

// The mirror starts flat, so this much of a run passes before the first snapshot.
const settling_share = 0.25

// Blur is measured at this many points across the opening for each gap between actuators, or more.
const points_per_gap = 4
const fewest_points = 32

// Frames are read this many at a time, so that memory doesn't grow with the length of a run.
const batch_size = 256

// One setting of the loop, and how it did.
pub data Trial { speed: Speed, gain: Gain, blur: Blur }

// Whether the loop has forgotten its flat start by the first snapshot.
pub fn Trial.has_settled(self, delay: Delay, run: Run) -> Bool {
  F64(settling_frames(@gain, delay)) <= F64(@speed) * settling_share * run.seconds
}

// The blur without a loop, to compare trials with.
pub data Baselines {
  flat: Variance,       // with the mirror left flat
  instant: Variance,    // if the mirror followed the sensor with no lag and no noise
  unlimited: Variance,  // if it also had no dead actuators and no end to its travel
}

// The air's wavefront at one instant.
data Snapshot { seconds: F64, heights: List<F64> }

// All that the trials share.
pub type Rig {
  seed: Int,
  waves: List<Wave>,          // the air that the target's light crosses
  snapshots: List<Snapshot>,  // in order of time
  pub readonly sensor: Sensor,
  reconstructor: Reconstructor,
  face: Face,
  flat_mirror: Mirror,
  delay: Delay,
}

// The seed's first stream of random numbers makes the air and the snapshots' times. Each frame's
// noise then has its own, so the result doesn't depend on how cores share the work.
fn air_stream(seed: Int) -> random.Rng { random.stream(seed, 0) }
fn noise_stream(seed: Int, frame: Int) -> random.Rng { random.stream(seed, 1 + frame) }

// Picks one instant in each equal part of the run. Evenly spaced ones could all fall at the same
// point in a frame, and would miss how far the air moves while the mirror holds still.
fn snapshot_times(run: Run, edit rng: random.Rng) -> List<F64> {
  List.filled_by(run.snapshot_count, i => {
    progress = (F64(i) + rng.float()) / F64(run.snapshot_count)
    run.seconds * (settling_share + (1.0 - settling_share) * progress)
  })
}

pub fn Rig.new(night: Night, run: Run) -> Rig {
  claim fails == Grid.new(night.telescope, night.sensor.lenslets_across).cells.is_empty()

  // The loops start flat, with the delay, the travel and the dead actuators that the operator
  // stated.
  claim if succeeds {
    result.delay == night.control.delay_frames
      and result.flat_mirror.travel == night.mirror.travel_um
      and result.flat_mirror.is_dead == night.mirror.dead_map()
      and every position in result.flat_mirror.positions { position == 0.0 }
  }

  sensor = Sensor.new(night)
  sheet = Sheet { width: night.telescope.diameter_m, across: night.mirror.actuators_across }
  grid = Grid.new(night.telescope, max(points_per_gap * (sheet.across - 1), fewest_points))
  var rng = air_stream(run.seed)
  waves = air.turbulence(night.atmosphere, edit rng)
  field = Field.new(waves, grid)
  times = snapshot_times(run, edit rng)
  Rig {
    seed: run.seed,
    waves,
    snapshots: parallel.map(times, seconds => Snapshot { seconds, heights: field.at(seconds) }),
    sensor,
    reconstructor: Reconstructor.new(sheet, sensor.lenslets),
    face: Face.new(sheet, grid),
    flat_mirror: Mirror.flat(night.mirror.travel_um, night.mirror.dead_map()),
    delay: night.control.delay_frames,
  }
}

fn combine(a: [F64], b: [F64], f: fn(F64, F64) -> F64) -> List<F64> {
  require a.size == b.size

  List.filled_by(a.size, i => f(a[i], b[i]))
}

// Returns the blur in a snapshot with the actuators at these positions.
fn Rig.blur_left(self, snapshot: Snapshot, positions: [F64]) -> F64 {
  variance(combine(snapshot.heights, @face.wavefront(positions), (air, mirror) => air - mirror))
}

fn Rig.average(self, sum: F64) -> Variance { round_variance(sum / F64(@snapshots.size)) }

// Returns what the sensor reads, without noise, from the exposure whose middle is at this time.
fn Rig.signal(self, view: View, seconds: F64) -> List<F64> {
  @reconstructor.positions(view.slopes(seconds))
}

pub fn Rig.baselines(self) -> Baselines {
  view = @sensor.view(@waves, 0.0)
  blurs = parallel.map(@snapshots, snapshot => {
    wanted = @signal(view, snapshot.seconds)
    var mirror = copy @flat_mirror
    mirror.correct(1.0, wanted)
    (@blur_left(snapshot, mirror.positions), @blur_left(snapshot, wanted))
  })

  Baselines {
    flat: @average(@snapshots.sum(snapshot => variance(snapshot.heights))),
    instant: @average(blurs.sum(((instant, _)) => instant)),
    unlimited: @average(blurs.sum(((_, unlimited)) => unlimited)),
  }
}

// What the sensor reads during one frame, as actuator positions, with its noise left out, added and
// subtracted.
data Frame { number: Int, quiet: List<F64>, plus: List<F64>, minus: List<F64> }

// Returns what noise adds to one frame's reading. Every star gets the same random draws.
fn Rig.noise(self, star: Star, speed: Speed, frame: Int) -> List<F64> {
  var rng = noise_stream(@seed, frame)
  @reconstructor.positions(@sensor.noise(star.magnitude, 1.0 / F64(speed), edit rng))
}

fn Rig.read_frame(self, view: View, star: Star, speed: Speed, number: Int) -> Frame {
  spec crossed = air.toward_star(@waves, star.offset_arcsec, star.toward_deg)
  proved require identical(view, @sensor.view(crossed, 1.0 / F64(speed)))
  claim result.number == number and result.is_genuine(self, star, speed)

  signal = @signal(view, (F64(number) + 0.5) / F64(speed))
  noise = @noise(star, speed, number)
  Frame {
    number,
    plus: combine(signal, noise, (s, n) => s + n),
    minus: combine(signal, noise, (s, n) => s - n),
    quiet: signal,
  }
}

fn Snapshot.frame(self, speed: Speed) -> Int {
  (@seconds * F64(speed)).floor().to_int() else panic("a run's length is limited")
}

// Three loops with the same setting. A trial's blur is the mean of the two that get opposite noise,
// which cancels any luck in how the noise lines up with the air. The one that gets none shows how
// much of that blur the noise is to blame for.
type Triplets {
  quiet: Servo,
  plus: Servo,
  minus: Servo,
  judged: Size = 0,  // how many snapshots are in the sums
  quiet_sum: F64 = 0.0,
  noisy_sum: F64 = 0.0,
}

// Returns a snapshot's blur without noise and with it, with the triplets' mirrors in these shapes.
fn Rig.quiet_and_noisy_blur(
  self,
  snapshot: Snapshot,
  quiet: [F64],
  plus: [F64],
  minus: [F64],
) -> (F64, F64) {
  noisy = (@blur_left(snapshot, plus) + @blur_left(snapshot, minus)) / 2.0
  (@blur_left(snapshot, quiet), noisy)
}

fn Triplets.run_frame(edit self, rig: Rig, star: Star, speed: Speed, frame: Frame) {
  // The triplets get each frame in its turn, with its own reading.
  spec gain = (old self).plus.gain
  proved require 0 <= frame.number < rig.frame_count(speed) and frame.is_genuine(rig, star, speed)
  proved require @follow(rig, star, speed, @plus.gain, frame.number)
  claim @follow(rig, star, speed, gain, frame.number + 1)

  @quiet.run_frame(frame.quiet)
  @plus.run_frame(frame.plus)
  @minus.run_frame(frame.minus)
  while rig.snapshots.get(@judged) is some(snapshot) and snapshot.frame(speed) == frame.number {
    invariant @follow(rig, star, speed, gain, frame.number + 1)

    spec plain_quiet = rig.plain_loop(star, speed, gain, :quiet)
    spec plain_plus = rig.plain_loop(star, speed, gain, :plus)
    spec plain_minus = rig.plain_loop(star, speed, gain, :minus)
    prove identical(@quiet.mirror.positions[..], plain_quiet.shape(frame.number))
    prove identical(@plus.mirror.positions[..], plain_plus.shape(frame.number))
    prove identical(@minus.mirror.positions[..], plain_minus.shape(frame.number))

    (quiet, noisy) = rig.quiet_and_noisy_blur(
      snapshot, @quiet.mirror.positions, @plus.mirror.positions, @minus.mirror.positions,
    )
    @quiet_sum += quiet
    @noisy_sum += noisy
    @judged += 1
  }
}

// A run ends with the frame that has the last snapshot.
fn Rig.frame_count(self, speed: Speed) -> Int { @snapshots[@snapshots.size - 1].frame(speed) + 1 }

// The blur that a loop leaves with noise and without.
data Outcome { noisy: Variance, quiet: Variance }

// Runs the loop on one star and at one speed, with each of the gains.
fn Rig.run_loops(self, star: Star, speed: Speed, gains: [Gain]) -> List<Outcome> {
  claim result.size == gains.size
  claim every i, outcome in result {
    outcome.noisy == @plain_noisy(star, speed, gains[i])
      and outcome.quiet == @plain_quiet(star, speed, gains[i])
  }

  crossed = air.toward_star(@waves, star.offset_arcsec, star.toward_deg)
  view = @sensor.view(crossed, 1.0 / F64(speed))
  frame_count = @frame_count(speed)
  var loops = gains.map(gain => {
    servo = Servo.new(@flat_mirror, gain, @delay)
    Triplets { quiet: servo, plus: servo, minus: servo }
  })

  for first in 0..frame_count by batch_size {
    invariant every i, triplets in loops {
      triplets.follow(self, star, speed, gains[i], min(first, max(frame_count, 0)))
    }

    count = min(batch_size, frame_count - first)
    frames = parallel.filled_by(count, i => @read_frame(view, star, speed, first + i))
    loops.parallel_each((at, edit triplets) => {
      invariant every i in 0..at { loops[i].follow(self, star, speed, gains[i], first + count) }
      invariant every i in at..loops.size { loops[i].follow(self, star, speed, gains[i], first) }

      for done, frame in frames {
        invariant triplets.follow(self, star, speed, gains[at], first + done)

        triplets.run_frame(self, star, speed, frame)
      }
    })
  }

  loops.map(triplets => {
    if triplets.judged < @snapshots.size { panic("a snapshot was out of order, and wasn't judged") }
    Outcome { noisy: @average(triplets.noisy_sum), quiet: @average(triplets.quiet_sum) }
  })
}

// The target itself, as a guide. Only its noiseless loops are used, so any magnitude would do.
const target = Star { name: "target", magnitude: 0.0, offset_arcsec: 0.0, toward_deg: 0.0 }

// Tries any stars and speeds on one rig, with one list of gains.
pub type Sweep {
  pub readonly rig: read Rig,
  pub readonly baselines: Baselines,
  pub readonly gains: List<Gain>,

  // For each speed so far, the blur that each gain leaves without noise when it's guided on the
  // target. That's the same for every star, so it's only simulated once.
  target_blurs: Map<Speed, List<Variance>>,
}
  claim every speed, blurs in @target_blurs {
    blurs.size == @gains.size
      and every i, blur in blurs { blur == @rig.plain_quiet(target, speed, @gains[i]) }
  }

pub fn Sweep.new(rig: Rig, baselines: Baselines, take gains: List<Gain>) -> Sweep {
  Sweep { rig, baselines, gains, target_blurs: Map() }
}

// Tries one star at one speed with each of the gains.
pub fn Sweep.try_speed(edit self, star: Star, speed: Speed) -> List<Trial> {
  // Each trial has the blur of a plain loop with the speed and gain that it's labeled with.
  claim result.size == @gains.size
  claim every i, trial in result {
    trial.speed == speed
      and identical(trial.gain, @gains[i])
      and trial.blur == @rig.plain_blur(star, speed, @gains[i], @baselines)
  }

  outcomes = @rig.run_loops(star, speed, @gains)
  prove every gain in @gains {
    if star.offset_arcsec == 0.0 {
      @rig.plain_quiet(star, speed, gain) == @rig.plain_quiet(target, speed, gain)
    }
  } by {
    same_without_noise(@rig, star, speed, gain)
  }

  on_target = @target_blurs.get_or_insert_by(speed, () => {
    if star.offset_arcsec == 0.0 { return outcomes.map(outcome => outcome.quiet) }
    @rig.run_loops(target, speed, @gains).map(outcome => outcome.quiet)
  })

  List.filled_by(@gains.size, i => {
    blur = Blur.divide(outcomes[i].noisy, outcomes[i].quiet, on_target[i], @baselines.instant)
    Trial { speed, gain: @gains[i], blur }
  })
}
