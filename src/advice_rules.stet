// What the claims in advice.stet mean. It's only for claims, and words each rule apart from the
// code that follows it.
part of advice

// Whether a lenslet that detects `photon_rate` in a second gets at least `least` in each frame.
spec fn gets_photons(photon_rate: F64, speed: Speed, least: MinPhotons) -> Bool {
  photon_rate / F64(speed) >= least
}

// Whether a trial's rms blur is at most 105% of another's. Both sides are squared.
spec fn is_within_5_percent(trial: Trial, other: Trial) -> Bool {
  100 * 100 * trial.blur.total() <= 105 * 105 * other.blur.total()
}

spec fn speeds_rise(speeds: [Speed]) -> Bool {
  every j in 0..speeds.size {
    every i in 0..j { speeds[i] < speeds[j] }
  }
}

spec fn gains_rise(gains: [Gain]) -> Bool {
  every j in 0..gains.size {
    every i in 0..j { gains[i] < gains[j] }
  }
}

spec fn is_before(a: Trial, b: Trial) -> Bool {
  a.speed < b.speed or (a.speed == b.speed and a.gain < b.gain)
}

spec fn is_in_order(trials: [Trial]) -> Bool {
  every j in 0..trials.size {
    every i in 0..j { is_before(trials[i], trials[j]) }
  }
}

spec fn is_tried(trials: [Trial], speed: Speed, gain: Gain) -> Bool {
  any trial in trials { trial.speed == speed and trial.gain == gain }
}

// Whether the star was tried with each gain at each speed that it has the photons for, and at no
// other setting, and the other speeds are those that it's said to be too faint for.
spec fn Candidate.is_complete(self, speeds: [Speed], gains: [Gain], least: MinPhotons) -> Bool {
  is_in_order(@trials)
    and every speed in speeds {
      if gets_photons(@photon_rate, speed, least) {
        every gain in gains { is_tried(@trials, speed, gain) }
      } else {
        @starved_speeds.has(speed)
      }
    }
    and every trial in @trials {
      speeds.has(trial.speed)
        and gains.has(trial.gain)
        and gets_photons(@photon_rate, trial.speed, least)
    }
    and every speed in @starved_speeds {
      speeds.has(speed) and not gets_photons(@photon_rate, speed, least)
    }
}

// Whether the photons and the blurs are those of this star on this rig.
spec fn Candidate.is_genuine(self, rig: Rig, baselines: Baselines) -> Bool {
  identical(@photon_rate, rig.sensor.photons(@star.magnitude, 1.0)) and every trial in @trials {
    trial.blur == rig.plain_blur(@star, trial.speed, trial.gain, baselines)
  }
}
