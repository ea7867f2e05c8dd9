// What a trial has to find, worked out one setting and one snapshot at a time. It's only for
// claims. It shares the air, the sensor, the reconstructor and the measure of blur with the
// simulation.
part of simulation

// Whether a loop has the noise left out, added or subtracted.
spec type Triplet = quiet | plus | minus

// What the sensor reads of the star during a frame, from an exposure that lasts for just that
// frame.
spec fn Rig.plain_reading(self, star: Star, speed: Speed, frame: Int, triplet: Triplet) -> [F64] {
  crossed = air.toward_star(@waves, star.offset_arcsec, star.toward_deg)
  view = @sensor.view(crossed, 1.0 / F64(speed))
  signal = @signal(view, (F64(frame) + 0.5) / F64(speed))
  if triplet is :quiet { return signal }
  noise = @noise(star, speed, frame)
  range_list(0, min(signal.size, noise.size)).map(i => {
    if triplet is :plus { signal[i] + noise[i] } else { signal[i] - noise[i] }
  })
}

// The loop has the rig's mirror and delay, and gets every frame in order.
spec fn Rig.plain_loop(self, star: Star, speed: Speed, gain: Gain, triplet: Triplet) -> PlainLoop {
  readings =
    range_list(0, @frame_count(speed)).map(frame => @plain_reading(star, speed, frame, triplet))
  PlainLoop { start: @flat_mirror, gain, delay: @delay, readings }
}

// Adds up the blur without noise and with it in the first `count` snapshots. Each meets the mirrors
// of the frame that it falls in.
spec fn Rig.plain_sums(
  self,
  speed: Speed,
  quiet: PlainLoop,
  plus: PlainLoop,
  minus: PlainLoop,
  count: Int,
) -> (F64, F64) {
  require 0 <= count <= @snapshots.size

  if count == 0 { return (0.0, 0.0) }
  (quiet_sum, noisy_sum) = @plain_sums(speed, quiet, plus, minus, count - 1)
  snapshot = @snapshots[count - 1]
  frame = (snapshot.seconds * F64(speed)).floor().to_int() else 0
  blurs = @judge(snapshot, quiet.shape(frame), plus.shape(frame), minus.shape(frame))
  (quiet_sum + blurs.0, noisy_sum + blurs.1)
}

spec fn Rig.plain_outcome(self, star: Star, speed: Speed, gain: Gain) -> Outcome {
  quiet = @plain_loop(star, speed, gain, :quiet)
  (plus, minus) = (@plain_loop(star, speed, gain, :plus), @plain_loop(star, speed, gain, :minus))
  (quiet_sum, noisy_sum) = @plain_sums(speed, quiet, plus, minus, @snapshots.size)
  Outcome { noisy: @average(noisy_sum), quiet: @average(quiet_sum) }
}

pub spec fn Rig.plain_blur(
  self,
  star: Star,
  speed: Speed,
  gain: Gain,
  baselines: Baselines,
) -> Blur {
  on_star = @plain_outcome(star, speed, gain)
  on_target = @plain_outcome(target, speed, gain)
  Blur.divide(on_star.noisy, on_star.quiet, on_target.quiet, baselines.instant)
}

// Whether all the blurs that are known are those of the plain loops on the target.
pub spec fn Rig.agrees_with(self, known: TargetBlurs, gains: [Gain]) -> Bool {
  every speed, blurs in known {
    blurs.size == gains.size
      and every i, blur in blurs { blur == @plain_outcome(target, speed, gains[i]).quiet }
  }
}

// Whether a frame holds the readings that belong to its number.
spec fn Frame.is_genuine(self, rig: Rig, star: Star, speed: Speed) -> Bool {
  identical(@quiet[..], rig.plain_reading(star, speed, @number, :quiet))
    and identical(@plus[..], rig.plain_reading(star, speed, @number, :plus))
    and identical(@minus[..], rig.plain_reading(star, speed, @number, :minus))
}

// Whether the triplets and their sums are where the plain loops' are after `count` frames.
spec fn Triplets.follow(self, rig: Rig, star: Star, speed: Speed, gain: Gain, count: Int) -> Bool {
  quiet = rig.plain_loop(star, speed, gain, :quiet)
  (plus, minus) =
    (rig.plain_loop(star, speed, gain, :plus), rig.plain_loop(star, speed, gain, :minus))
  @quiet.follows(quiet, count)
    and @plus.follows(plus, count)
    and @minus.follows(minus, count)
    and @judged <= rig.snapshots.size
    and identical((@quiet_sum, @noisy_sum), rig.plain_sums(speed, quiet, plus, minus, @judged))
}
