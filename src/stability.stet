// The delay stability check.
//
// The loop adds `gain` times a measurement that is `delay` frames old, so its poles are the roots
// of z^delay - z^(delay - 1) + gain. They are inside the unit circle exactly when the gain is
// between 0 and 2 sin(π / (4 delay - 2)) (Levin and May, 1976).
import math { pi }

// In frames, counted from the one that's measured to the first one that it corrects.
pub type Delay = Int where 1 <= it <= 100

// The share of a measured error that one correction removes.
pub type Gain = F64 where 0.001 <= it <= 100.0

// Keeps the loop stable even if the sensor reads 25% too strongly.
const margin = 0.8

// Returns the gain from which the loop's swings no longer die away.
pub fn runaway_gain(delay: Delay) -> F64 { 2.0 * (pi / F64(4 * delay - 2)).sin() }

// Returns the highest gain that passes, in whole thousandths so that it can be printed exactly.
pub fn highest_gain(delay: Delay) -> F64 {
  // The small addition stops a limit of exactly 0.8 from being rounded down to 0.799.
  (1000.0 * margin * runaway_gain(delay) + 1e-9).floor() / 1000.0
}

pub fn is_stable(gain: Gain, delay: Delay) -> Bool { gain <= highest_gain(delay) }
