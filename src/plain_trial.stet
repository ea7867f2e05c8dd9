// What a trial has to find, worked out one setting and one snapshot at a time. It's only for
// claims. It shares the air, the sensor, the reconstructor and the measure of blur with the
// simulation.
part of simulation

// Whether a loop has the noise left out, added or subtracted.
spec type Triplet = quiet | plus | minus

// What the sensor reads during a frame, from an exposure that lasts for just that frame.
spec fn Rig.plain_reading(self, speed: Speed, frame: Int, triplet: Triplet) -> [F64] {
  view = @sensor.view(@waves, 1.0 / F64(speed))
  signal = @signal(view, (F64(frame) + 0.5) / F64(speed))
  if triplet is :quiet { return signal }
  noise = @noise(speed, frame)
  range_list(0, min(signal.size, noise.size)).map(i => {
    if triplet is :plus { signal[i] + noise[i] } else { signal[i] - noise[i] }
  })
}

// The loop has the rig's mirror and delay, and gets every frame in order.
spec fn Rig.plain_loop(self, speed: Speed, gain: Gain, triplet: Triplet) -> PlainLoop {
  readings = range_list(0, @frame_count(speed)).map(frame => @plain_reading(speed, frame, triplet))
  PlainLoop { start: @flat_mirror, gain, delay: @delay, readings }
}

// Adds up the blur without noise and with it in the first `count` snapshots. Each meets the mirrors
// of the frame that it falls in.
spec fn Rig.plain_sums(
  self,
  speed: Speed,
  quiet: PlainLoop,
  plus: PlainLoop,
  minus: PlainLoop,
  count: Int,
) -> (F64, F64) {
  require 0 <= count <= @snapshots.size

  if count == 0 { return (0.0, 0.0) }
  (quiet_sum, noisy_sum) = @plain_sums(speed, quiet, plus, minus, count - 1)
  snapshot = @snapshots[count - 1]
  frame = (snapshot.seconds * F64(speed)).floor().to_int() else 0
  blurs = @judge(snapshot, quiet.shape(frame), plus.shape(frame), minus.shape(frame))
  (quiet_sum + blurs.0, noisy_sum + blurs.1)
}

pub spec fn Rig.plain_blur(self, speed: Speed, gain: Gain, baselines: Baselines) -> Blur {
  quiet = @plain_loop(speed, gain, :quiet)
  (plus, minus) = (@plain_loop(speed, gain, :plus), @plain_loop(speed, gain, :minus))
  (quiet_sum, noisy_sum) = @plain_sums(speed, quiet, plus, minus, @snapshots.size)
  Blur.divide(@average(noisy_sum), @average(quiet_sum), @average(quiet_sum), baselines.instant)
}

// Whether a frame holds the readings that belong to its number.
spec fn Frame.is_genuine(self, rig: Rig, speed: Speed) -> Bool {
  identical(@quiet[..], rig.plain_reading(speed, @number, :quiet))
    and identical(@plus[..], rig.plain_reading(speed, @number, :plus))
    and identical(@minus[..], rig.plain_reading(speed, @number, :minus))
}

// Whether the triplets and their sums are where the plain loops' are after `count` frames.
spec fn Triplets.follow(self, rig: Rig, speed: Speed, gain: Gain, count: Int) -> Bool {
  quiet = rig.plain_loop(speed, gain, :quiet)
  (plus, minus) = (rig.plain_loop(speed, gain, :plus), rig.plain_loop(speed, gain, :minus))
  @quiet.follows(quiet, count)
    and @plus.follows(plus, count)
    and @minus.follows(minus, count)
    and @judged <= rig.snapshots.size
    and identical((@quiet_sum, @noisy_sum), rig.plain_sums(speed, quiet, plus, minus, @judged))
}
