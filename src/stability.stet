// The delay stability check.
//
// The loop adds `gain` times a measurement that is `delay` frames old, so its poles are the roots
// of z^delay - z^(delay - 1) + gain. They are inside the unit circle exactly when the gain is
// between 0 and 2 sin(π / (4 delay - 2)) (Levin and May, 1976).
import math { pi }

// In frames, counted from the one that's measured to the first one that it corrects.
pub type Delay = Int where 1 <= it <= 100

// The share of a measured error that one correction removes.
pub type Gain = F64 where 0.001 <= it <= 100.0

// Keeps the loop stable if the sensor reads too strongly by anything less than 25%.
const margin = 0.8

// The limit above, for claims. It sums the sine's series, to within 1e-10, so that it shares
// nothing with the code that it judges.
pub spec fn textbook_limit(delay: Delay) -> F64 {
  angle = 3.141592653589793 / (4.0 * F64(delay) - 2.0)
  square = angle * angle
  tail = 1.0 - square / 110.0 * (1.0 - square / 156.0 * (1.0 - square / 210.0))
  middle = 1.0 - square / 42.0 * (1.0 - square / 72.0 * tail)
  2.0 * angle * (1.0 - square / 6.0 * (1.0 - square / 20.0 * middle))
}

// Returns the gain from which the loop's swings no longer die away.
pub fn runaway_gain(delay: Delay) -> F64 { 2.0 * (pi / F64(4 * delay - 2)).sin() }

// Returns the highest gain that passes, in whole thousandths so that it can be printed exactly.
pub fn highest_gain(delay: Delay) -> F64 {
  // The small addition stops a limit of exactly 0.8 from being rounded down to 0.799.
  (1000.0 * margin * runaway_gain(delay) + 1e-9).floor() / 1000.0
}

pub fn is_stable(gain: Gain, delay: Delay) -> Bool {
  // A gain that passes is below the runaway gain, and is at most 80% of it.
  claim if result {
    gain < textbook_limit(delay) and gain <= 0.8 * textbook_limit(delay) + 1e-9
  }

  // No gain is refused that's at least a thousandth below that.
  claim if gain <= 0.8 * textbook_limit(delay) - 0.001 { result }

  proof limits_are_right()
  gain <= highest_gain(delay)
}

// Returns how many frames pass before a loop has less than a thousandth of its first error left,
// for good. A high gain rings, and may take far longer than a gentler one.
pub fn settling_frames(gain: Gain, delay: Delay) -> Size {
  require is_stable(gain, delay)

  // The last `delay` errors decide all later ones, so stop once those are too small to matter.
  var errors = List.filled(delay, 1.0)
  while errors.last_items(delay).any(error => error.abs() > 1e-6) {
    errors.push(errors[errors.size - 1] - gain * errors[errors.size - delay])
  }

  1 + (errors.find_last_where(error => error.abs() >= 0.001) else panic("the first error is 1"))
}

// The prover can't reason about a sine, but it can work one out for each delay.
pub proof fn limits_are_right() {
  claim every delay in 1..=100 {
    limit = textbook_limit(delay)
    (runaway_gain(delay) - limit).abs() <= 1e-9
      and 0.8 * limit - 0.001 <= highest_gain(delay) <= 0.8 * limit + 1e-9
      and highest_gain(delay) < limit
  }
}
