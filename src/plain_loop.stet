// What a loop has to do, as a formula over its whole run. It's only for claims, and shares no code
// with the servo or the mirror.
import ./mirror { Mirror }
import ./stability { Delay, Gain }

pub spec data PlainLoop {
  start: Mirror,
  gain: Gain,
  delay: Delay,
  readings: List<List<F64>>,  // what the sensor would ask of a flat mirror, in each frame
}

pub spec fn PlainLoop.reading(self, frame: Int, actuator: Int) -> F64 {
  reading = @readings.get(frame) else return 0.0
  reading.get(actuator) else 0.0
}

// Where an actuator is during a frame.
pub spec fn PlainLoop.position(self, frame: Int, actuator: Int) -> F64 {
  require 0 <= actuator < @start.positions.size
  decreases max(frame, 0)

  if frame < @delay or @start.is_dead[actuator] { return @start.positions[actuator] }
  measured = frame - @delay
  error = @reading(measured, actuator) - @position(measured, actuator)
  (@position(frame - 1, actuator) + @gain * error).clamp(-@start.travel, @start.travel)
}

// Where all the actuators are during a frame.
pub spec fn PlainLoop.shape(self, frame: Int) -> [F64] {
  range_list(0, @start.positions.size).map(actuator => @position(frame, actuator))
}

// Nothing that's read less than `delay` frames before a frame has any effect on the mirror in it.
pub proof fn newer_readings_are_ignored(a: PlainLoop, b: PlainLoop, frame: Int, actuator: Int) {
  require identical(b, PlainLoop { ..a, readings: b.readings })
  require 0 <= actuator < a.start.positions.size
  require every earlier in 0..=frame - a.delay {
    identical(a.reading(earlier, actuator), b.reading(earlier, actuator))
  }

  decreases max(frame, 0)
  claim identical(a.position(frame, actuator), b.position(frame, actuator))

  if frame >= a.delay {
    newer_readings_are_ignored(a, b, frame - 1, actuator)
    newer_readings_are_ignored(a, b, frame - a.delay, actuator)
  }
}
