// What a trial has to find, worked out one setting and one snapshot at a time. It's only for
// claims. It shares the air, the sensor, the reconstructor and the measure of blur with the
// simulation.
part of simulation

// Whether a loop has the noise left out, added or subtracted.
spec type Triplet = quiet | plus | minus

// What the sensor reads of the star during a frame, from an exposure that lasts for just that
// frame.
spec fn Rig.plain_reading(self, star: Star, speed: Speed, frame: Int, triplet: Triplet) -> [F64] {
  crossed = air.toward_star(@waves, star.offset_arcsec, star.toward_deg)
  view = @sensor.view(crossed, 1.0 / F64(speed))
  signal = @signal(view, (F64(frame) + 0.5) / F64(speed))
  if triplet is :quiet { return signal }
  noise = @noise(star, speed, frame)
  range_list(0, min(signal.size, noise.size)).map(i => {
    if triplet is :plus { signal[i] + noise[i] } else { signal[i] - noise[i] }
  })
}

// The loop has the rig's mirror and delay, and gets every frame in order.
spec fn Rig.plain_loop(self, star: Star, speed: Speed, gain: Gain, triplet: Triplet) -> PlainLoop {
  readings =
    range_list(0, @frame_count(speed)).map(frame => @plain_reading(star, speed, frame, triplet))
  PlainLoop { start: @flat_mirror, gain, delay: @delay, readings }
}

// Returns the blur in a snapshot, which meets the mirror of the frame that it falls in.
spec fn Rig.plain_left(self, speed: Speed, plain: PlainLoop, snapshot: Snapshot) -> F64 {
  frame = (snapshot.seconds * F64(speed)).floor().to_int() else 0
  @blur_left(snapshot, plain.shape(frame))
}

// Adds up the blur without noise in the first `count` snapshots.
spec fn Rig.quiet_sum(self, speed: Speed, quiet: PlainLoop, count: Int) -> F64 {
  require 0 <= count <= @snapshots.size

  if count == 0 { return 0.0 }
  @quiet_sum(speed, quiet, count - 1) + @plain_left(speed, quiet, @snapshots[count - 1])
}

// Does the same for the mean of the two loops that get opposite noise.
spec fn Rig.noisy_sum(self, speed: Speed, plus: PlainLoop, minus: PlainLoop, count: Int) -> F64 {
  require 0 <= count <= @snapshots.size

  if count == 0 { return 0.0 }
  snapshot = @snapshots[count - 1]
  @noisy_sum(speed, plus, minus, count - 1)
    + (@plain_left(speed, plus, snapshot) + @plain_left(speed, minus, snapshot)) / 2.0
}

spec fn Rig.plain_quiet(self, star: Star, speed: Speed, gain: Gain) -> Variance {
  @average(@quiet_sum(speed, @plain_loop(star, speed, gain, :quiet), @snapshots.size))
}

spec fn Rig.plain_noisy(self, star: Star, speed: Speed, gain: Gain) -> Variance {
  (plus, minus) = (@plain_loop(star, speed, gain, :plus), @plain_loop(star, speed, gain, :minus))
  @average(@noisy_sum(speed, plus, minus, @snapshots.size))
}

pub spec fn Rig.plain_blur(
  self,
  star: Star,
  speed: Speed,
  gain: Gain,
  baselines: Baselines,
) -> Blur {
  (noisy, quiet) = (@plain_noisy(star, speed, gain), @plain_quiet(star, speed, gain))
  Blur.divide(noisy, quiet, @plain_quiet(target, speed, gain), baselines.instant)
}

// Whether a frame holds the readings that belong to its number.
spec fn Frame.is_genuine(self, rig: Rig, star: Star, speed: Speed) -> Bool {
  identical(@quiet[..], rig.plain_reading(star, speed, @number, :quiet))
    and identical(@plus[..], rig.plain_reading(star, speed, @number, :plus))
    and identical(@minus[..], rig.plain_reading(star, speed, @number, :minus))
}

// Whether the triplets and their sums are where the plain loops' are after `count` frames.
spec fn Triplets.follow(self, rig: Rig, star: Star, speed: Speed, gain: Gain, count: Int) -> Bool {
  quiet = rig.plain_loop(star, speed, gain, :quiet)
  (plus, minus) =
    (rig.plain_loop(star, speed, gain, :plus), rig.plain_loop(star, speed, gain, :minus))
  @quiet.follows(quiet, count)
    and @plus.follows(plus, count)
    and @minus.follows(minus, count)
    and @judged <= rig.snapshots.size
    and identical(@quiet_sum, rig.quiet_sum(speed, quiet, @judged))
    and identical(@noisy_sum, rig.noisy_sum(speed, plus, minus, @judged))
}

// Without noise, any star on the target is as good as the target itself.
proof fn same_without_noise(rig: Rig, star: Star, speed: Speed, gain: Gain) {
  claim if star.offset_arcsec == 0.0 {
    identical(
      rig.plain_loop(star, speed, gain, :quiet),
      rig.plain_loop(target, speed, gain, :quiet),
    )
  }
}

// The rig is all that the stars share, and it doesn't depend on which of them are listed.
pub proof fn the_rig_ignores_the_stars(a: Night, b: Night, run: Run) {
  require identical(a.telescope, b.telescope) and identical(a.atmosphere, b.atmosphere)
  require identical(a.sensor, b.sensor) and identical(a.mirror, b.mirror)
  require a.control.delay_frames == b.control.delay_frames

  claim if Rig.new(a, run) returns first {
    if Rig.new(b, run) returns second { identical(first, second) }
  }
}

// A star on the target has no offset in its blur, and only its magnitude matters.
pub proof fn on_target_only_magnitude_matters(
  rig: Rig,
  a: Star,
  b: Star,
  speed: Speed,
  gain: Gain,
  baselines: Baselines,
) {
  require a.offset_arcsec == 0.0 and b.offset_arcsec == 0.0 and identical(a.magnitude, b.magnitude)

  claim rig.plain_blur(a, speed, gain, baselines).offset == 0
  claim rig.plain_blur(a, speed, gain, baselines) == rig.plain_blur(b, speed, gain, baselines)

  same_without_noise(rig, a, speed, gain)
  same_without_noise(rig, b, speed, gain)

  prove identical(rig.plain_loop(a, speed, gain, :plus), rig.plain_loop(b, speed, gain, :plus))
  prove identical(rig.plain_loop(a, speed, gain, :minus), rig.plain_loop(b, speed, gain, :minus))
}
