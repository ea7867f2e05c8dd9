import ./samples { ShortDelay }
import ./stability { highest_gain, runaway_gain }

// Returns where a mirror with one actuator is during each frame.
fn follow(readings: [F64], gain: Gain, delay: Delay) -> List<F64> {
  var servo = Servo.new(Mirror.flat(1000.0, [false]), gain, delay), positions = List<F64>()
  for reading in readings {
    servo.run_frame([reading])
    positions.push(servo.mirror.positions[0])
  }

  positions
}

test "a step is corrected after the delay, and a longer delay overshoots" {
  expect follow([8.0; 6], 0.5, 1) == [0.0, 4.0, 6.0, 7.0, 7.5, 7.75]
  expect follow([8.0; 6], 0.5, 2) == [0.0, 0.0, 4.0, 8.0, 10.0, 10.0]
}

test "a change in one frame's reading first moves the mirror exactly the delay later" (
  before: List<i8>,
  delay: ShortDelay,
) {
  past = before.map(reading => F64(reading))
  calm = follow(past + List.filled(delay + 1, 0.0), 0.1, delay)
  gusty = follow(past + [50.0] + List.filled(delay, 0.0), 0.1, delay)
  first_moved = past.size + delay
  expect gusty[..first_moved] == calm[..first_moved]
  expect gusty[first_moved].is_near(calm[first_moved] + 5.0, 1e-9)
}

test "a dead or stuck actuator doesn't upset the others" {
  var servo = Servo.new(Mirror.flat(2.0, [true, false, false]), 0.4, 2)
  for _ in 0..200 { servo.run_frame([5.0, -9.0, 1.5]) }
  expect servo.mirror.positions[..2] == [0.0, -2.0]
  expect servo.mirror.positions[2].is_near(1.5, 1e-9)
}

// Nudges the real loop for one frame, and returns its largest swing at the end of a long run.
fn swing_left(gain: Gain, delay: Delay) -> F64 {
  positions = follow([1.0 / gain] + List.filled(500 * delay, 0.0), gain, delay)
  positions.last_items(4 * delay).map(position => position.abs()).max() else panic("it has run")
}

test "the stability check counts the delay as the loop does, at every delay" {
  for delay in 1..=100 {
    expect swing_left(highest_gain(delay), delay) < 1e-9
    expect swing_left(0.98 * runaway_gain(delay), delay) < 0.1
    expect swing_left(1.02 * runaway_gain(delay), delay) > 10.0
  }
}
