// What a trial has to find, worked out one setting and one snapshot at a time. It's only for
// claims. It shares the air, the sensor, the reconstructor and the measure of blur with the
// simulation.
part of simulation

// Whether a loop has the noise added or subtracted.
spec type Twin = plus | minus

// What the sensor reads during a frame, from an exposure that lasts for just that frame.
spec fn Rig.plain_reading(self, speed: Speed, frame: Int, twin: Twin) -> [F64] {
  view = @sensor.view(@waves, 1.0 / F64(speed))
  signal = @signal(view, (F64(frame) + 0.5) / F64(speed))
  noise = @noise(speed, frame)
  range_list(0, min(signal.size, noise.size)).map(i => {
    if twin is :plus { signal[i] + noise[i] } else { signal[i] - noise[i] }
  })
}

// The loop has the rig's mirror and delay, and gets every frame in order.
spec fn Rig.plain_loop(self, speed: Speed, gain: Gain, twin: Twin) -> PlainLoop {
  readings = range_list(0, @frame_count(speed)).map(frame => @plain_reading(speed, frame, twin))
  PlainLoop { start: @flat_mirror, gain, delay: @delay, readings }
}

// Adds up the noise-free blur and the noise in the first `count` snapshots. Each meets the mirrors
// of the frame that it falls in.
spec fn Rig.plain_sums(
  self,
  speed: Speed,
  plus: PlainLoop,
  minus: PlainLoop,
  count: Int,
) -> (F64, F64) {
  require 0 <= count <= @snapshots.size

  if count == 0 { return (0.0, 0.0) }
  (quiet_sum, noise_sum) = @plain_sums(speed, plus, minus, count - 1)
  snapshot = @snapshots[count - 1]
  frame = (snapshot.seconds * F64(speed)).floor().to_int() else 0
  (quiet, noise) = @judge(snapshot, plus.shape(frame), minus.shape(frame))
  (quiet_sum + quiet, noise_sum + noise)
}

pub spec fn Rig.plain_blur(self, speed: Speed, gain: Gain, baselines: Baselines) -> Blur {
  (plus, minus) = (@plain_loop(speed, gain, :plus), @plain_loop(speed, gain, :minus))
  (quiet_sum, noise_sum) = @plain_sums(speed, plus, minus, @snapshots.size)
  Blur.divide(@average(quiet_sum), @average(noise_sum), baselines.instant)
}

// Whether a frame holds the readings that belong to its number.
spec fn Frame.is_genuine(self, rig: Rig, speed: Speed) -> Bool {
  identical(@plus[..], rig.plain_reading(speed, @number, :plus))
    and identical(@minus[..], rig.plain_reading(speed, @number, :minus))
}

// Whether the twins and their sums are where the plain loops' are after `count` frames.
spec fn Twins.follow(self, rig: Rig, speed: Speed, gain: Gain, count: Int) -> Bool {
  (plus, minus) = (rig.plain_loop(speed, gain, :plus), rig.plain_loop(speed, gain, :minus))
  @plus.follows(plus, count)
    and @minus.follows(minus, count)
    and @judged <= rig.snapshots.size
    and identical((@quiet_sum, @noise_sum), rig.plain_sums(speed, plus, minus, @judged))
}
