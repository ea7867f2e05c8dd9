// What follows from the claims of `advise`: the harm that its advice never does.
//
// There's advice only if there's a rig, so a claim that supposes both covers all advice.
part of advice

// Whatever the stability check does, the best setting never makes the loop run away.
pub proof fn best_never_runs_away(night: Night, run: Run) {
  claim if advise(night, run) returns advice and advice.recommended is some(best) {
    best.trial.gain < textbook_limit(night.control.delay_frames)
  }
}

// A star is never recommended at a speed that gives a lenslet fewer photons than the sensor's
// least.
pub proof fn best_gets_photons(night: Night, run: Run) {
  claim if advise(night, run) returns advice
      and Rig.new(night, run) returns rig
      and advice.recommended is some(best) {
    photon_rate = rig.sensor.photons(night.stars()[best.star].magnitude, 1.0)
    gets_photons(photon_rate, best.trial.speed, night.sensor.min_photons)
  }
}

// Whether it's kept or new, what the operator is told to run doesn't run away, has the photons and
// beats a flat mirror. Nothing that was tried is much sharper.
pub proof fn advised_is_safe_and_sharp(night: Night, run: Run) {
  claim if advise(night, run) returns advice
      and Rig.new(night, run) returns rig
      and advice.advised() is some(told) {
    photon_rate = rig.sensor.photons(night.stars()[told.star].magnitude, 1.0)
    told.trial.gain < textbook_limit(night.control.delay_frames)
      and gets_photons(photon_rate, told.trial.speed, night.sensor.min_photons)
      and told.trial.blur.total() < advice.baselines.flat
      and every candidate in advice.candidates {
        every trial in candidate.trials { is_within_5_percent(told.trial, trial) }
      }
  }
}

// The operator is never told to open the loop for the setting that's already running.
pub proof fn best_is_kept_if_it_is_running(night: Night, run: Run) {
  claim if advise(night, run) returns advice
      and Rig.new(night, run) returns _
      and advice.current is some(now)
      and advice.recommended is some(best) {
    if now.choice.star == best.star
        and now.choice.trial.speed == best.trial.speed
        and now.choice.trial.gain == best.trial.gain {
      now.verdict() is :kept
    }
  }
}
