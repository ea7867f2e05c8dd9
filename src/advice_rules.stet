// What the claims in advice.stet mean. It's only for claims, and words each rule apart from the
// code that follows it.
part of advice

// Whether a lenslet that detects `photon_rate` in a second gets at least `least` in each frame.
spec fn gets_photons(photon_rate: F64, speed: Speed, least: MinPhotons) -> Bool {
  photon_rate / F64(speed) >= least
}

// Whether a trial's rms blur is at most 105% of another's. Both sides are squared.
spec fn is_within_5_percent(trial: Trial, other: Trial) -> Bool {
  100 * 100 * trial.blur.total() <= 105 * 105 * other.blur.total()
}

spec fn speeds_rise(speeds: [Speed]) -> Bool {
  every j in 0..speeds.size {
    every i in 0..j { speeds[i] < speeds[j] }
  }
}

spec fn gains_rise(gains: [Gain]) -> Bool {
  every j in 0..gains.size {
    every i in 0..j { gains[i] < gains[j] }
  }
}

spec fn is_before(a: Trial, b: Trial) -> Bool {
  a.speed < b.speed or (a.speed == b.speed and a.gain < b.gain)
}

spec fn is_in_order(trials: [Trial]) -> Bool {
  every j in 0..trials.size {
    every i in 0..j { is_before(trials[i], trials[j]) }
  }
}

spec fn is_tried(trials: [Trial], speed: Speed, gain: Gain) -> Bool {
  any trial in trials { trial.speed == speed and trial.gain == gain }
}

// Whether the star was tried with each gain at each speed that it has the photons for, and at no
// other setting, and the other speeds are those that it's said to be too faint for.
spec fn Candidate.is_complete(self, speeds: [Speed], gains: [Gain], least: MinPhotons) -> Bool {
  is_in_order(@trials)
    and every speed in speeds {
      if gets_photons(@photon_rate, speed, least) {
        every gain in gains { is_tried(@trials, speed, gain) }
      } else {
        @starved_speeds.has(speed)
      }
    }
    and every trial in @trials {
      speeds.has(trial.speed)
        and gains.has(trial.gain)
        and gets_photons(@photon_rate, trial.speed, least)
    }
    and every speed in @starved_speeds {
      speeds.has(speed) and not gets_photons(@photon_rate, speed, least)
    }
}

// Whether the photons and the blurs are those of this star on this rig.
spec fn Candidate.is_genuine(self, rig: Rig, baselines: Baselines) -> Bool {
  identical(@photon_rate, rig.sensor.photons(@star.magnitude, 1.0)) and every trial in @trials {
    trial.blur == rig.plain_blur(@star, trial.speed, trial.gain, baselines)
  }
}

// Whether its trials are in order, and all pass the stability check.
spec fn Candidate.is_fit_to_rank(self, delay: Delay) -> Bool {
  is_in_order(@trials) and every trial in @trials { is_stable(trial.gain, delay) }
}

// Whether this is one of its star's trials, and no trial of any star beats it. A tie goes to the
// star listed first, then the lower speed, and then the lower gain.
spec fn Choice.is_sharpest_of(self, candidates: [Candidate]) -> Bool {
  @star < candidates.size
    and candidates[@star].trials.has(@trial)
    and every candidate in candidates {
      every other in candidate.trials { @trial.blur.total() <= other.blur.total() }
    }
    and every star, candidate in candidates {
      every other in candidate.trials {
        if star < @star or (star == @star and is_before(other, @trial)) {
          @trial.blur.total() < other.blur.total()
        }
      }
    }
}

spec fn none_beats_flat(candidates: [Candidate], flat: Variance) -> Bool {
  every candidate in candidates {
    every trial in candidate.trials { trial.blur.total() >= flat }
  }
}

// Whether it has the star, the speed and the gain that the night says are running.
spec fn Current.is_as_stated(self, night: Night) -> Bool {
  night.control.current is some(stated)
    and @choice.star < night.stars().size
    and @choice.trial.speed == stated.speed_hz
    and identical(@choice.trial.gain, stated.gain)
    and if night.has_star_list() { stated.star == night.stars()[@choice.star].name }
}

// Whether its blur is that of the same plain loop as a listed setting's, and it's said to be
// stable, or to have the photons, just if it is or has.
spec fn Current.is_genuine(self, night: Night, rig: Rig, baselines: Baselines) -> Bool {
  star = night.stars().get(@choice.star) else return false
  (trial, photon_rate) = (@choice.trial, rig.sensor.photons(star.magnitude, 1.0))
  trial.blur == rig.plain_blur(star, trial.speed, trial.gain, baselines)
    and @is_stable == is_stable(trial.gain, night.control.delay_frames)
    and @has_photons == gets_photons(photon_rate, trial.speed, night.sensor.min_photons)
}

// Whether it's kept just if it could be recommended, and its rms blur is at most 5% above any
// best's.
spec fn Current.is_kept_just_if_due(self, best: Choice?, flat: Variance) -> Bool {
  (@verdict() is :kept)
    == (@is_stable
      and @has_photons
      and @choice.trial.blur.total() < flat
      and if best is some(rival) { is_within_5_percent(@choice.trial, rival.trial) })
}
