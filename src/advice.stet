// Tries the night's settings, and chooses one.
import ./blur { Variance }
import ./night { Night }
import ./simulation { Baselines, Rig, Run, Trial }
import ./stability { Delay, Gain, is_stable, textbook_limit }

pub data Advice {
  recommended: Trial?,
  trials: List<Trial>,  // in order of speed, and then of gain
  unstable_gains: List<Gain>,
  baselines: Baselines,
  lenslet_count: Size,
  photon_rate: F64,  // in a second, behind a lenslet that's fully lit
}

// Whether a trial is safe to use, and is better than leaving the mirror flat.
fn is_useful(trial: Trial, delay: Delay, flat: Variance) -> Bool {
  is_stable(trial.gain, delay) and trial.blur.total() < flat
}

// Returns the useful trial that leaves the least blur, and the first of them if there's a tie.
fn recommend(trials: [Trial], delay: Delay, flat: Variance) -> Trial? {
  claim (result is none) == not trials.any(trial => is_useful(trial, delay, flat))
  claim if result is some(best) { trials.has(best) and is_useful(best, delay, flat) }
  claim if result is some(best) {
    every trial in trials {
      if is_stable(trial.gain, delay) { best.blur.total() <= trial.blur.total() }
    }
  }

  trials.filter(trial => is_useful(trial, delay, flat)).min_by(trial => trial.blur.total())
}

pub fn advise(night: Night, run: Run) -> Advice {
  spec stated_delay = night.control.delay_frames

  // A gain that fails the delay stability check is never recommended.
  claim if succeeds and result.recommended is some(best) { is_stable(best.gain, stated_delay) }

  // Whatever that check does, the advice never makes the loop run away.
  claim if succeeds and result.recommended is some(best) {
    best.gain < textbook_limit(stated_delay)
  }

  // The advice is one of the trials. It beats a flat mirror, and no stable trial beats it.
  claim if succeeds and result.recommended is some(best) {
    result.trials.has(best)
      and best.blur.total() < result.baselines.flat
      and every trial in result.trials {
        if is_stable(trial.gain, stated_delay) { best.blur.total() <= trial.blur.total() }
      }
  }

  // There's no advice only if no stable trial beats a flat mirror.
  claim if succeeds and result.recommended is none {
    every trial in result.trials {
      if is_stable(trial.gain, stated_delay) { trial.blur.total() >= result.baselines.flat }
    }
  }

  delay = night.control.delay_frames
  var speeds = night.control.speeds_hz.sorted(), gains = night.control.gains.sorted_by(gain => gain)
  speeds.dedup()
  gains.dedup()

  // The travel can keep an unstable loop's swings small, so its blur wouldn't give it away.
  stable_gains = gains.filter(gain => is_stable(gain, delay))
  rig = Rig.new(night, run)
  baselines = rig.baselines()
  var trials = List<Trial>()
  if not stable_gains.is_empty() {
    for speed in speeds { trials.append(rig.try_speed(speed, stable_gains, baselines)) }
  }

  Advice {
    recommended: recommend(trials, delay, baselines.flat),
    trials,
    unstable_gains: gains.filter(gain => not is_stable(gain, delay)),
    baselines,
    lenslet_count: rig.sensor.lenslets.cells.size,
    photon_rate: rig.sensor.photons(1.0),
  }
}
