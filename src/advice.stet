// Tries the night's stars and settings, and chooses one of each.
part advice_corollaries, advice_rules

import ./blur { Variance }
import ./night { MinPhotons, Night, Speed, Star }
import ./sensor { has_enough_photons }
import ./simulation { Baselines, Rig, Run, Sweep, Trial }
import ./stability { Delay, Gain, is_stable, textbook_limit }

pub data Advice {
  recommended: Choice?,  // the best of the listed settings
  current: Current?,
  candidates: List<Candidate>,  // in the file's order
  unstable_gains: List<Gain>,
  baselines: Baselines,
  lenslet_count: Size,
}

// A star, and how the loop did on it.
pub data Candidate {
  star: Star,
  photon_rate: F64,             // in a second, behind a lenslet that's fully lit
  trials: List<Trial>,          // in order of speed, and then of gain
  starved_speeds: List<Speed>,  // those that give a lenslet too few photons, rising
}

// A trial, with its star's position among the candidates.
pub data Choice { star: Size, trial: Trial }

// The setting that's running now, and how it meets each of the conditions for staying.
pub data Current {
  choice: Choice,
  is_sharp_enough: Bool,
  is_stable: Bool,
  has_photons: Bool,
  beats_flat: Bool,
}

// The last three are for a setting whose blur alone would have kept it.
pub type Verdict = kept | too_blurry | unstable | starved | no_better_than_flat

pub fn Current.verdict(self) -> Verdict {
  if not @is_sharp_enough { return :too_blurry }

  // Keeping a setting is advice to run it, so it's held to the rules for any recommendation.
  if not @is_stable { return :unstable }
  if not @has_photons { return :starved }
  if not @beats_flat { return :no_better_than_flat }
  :kept
}

pub fn Advice.keeps_current(self) -> Bool { @current is some(now) and now.verdict() is :kept }

// Returns the setting that the operator is told to run.
pub fn Advice.advised(self) -> Choice? {
  if @keeps_current() { @current?.choice } else { @recommended }
}

// Whether a trial is safe to use, and is better than leaving the mirror flat.
fn is_useful(trial: Trial, delay: Delay, flat: Variance) -> Bool {
  is_stable(trial.gain, delay) and trial.blur.total() < flat
}

// Returns the useful trial that leaves the least blur, and the first of them if there's a tie.
fn recommend(trials: [Trial], delay: Delay, flat: Variance) -> Trial? {
  claim (result is none) == not trials.any(trial => is_useful(trial, delay, flat))
  claim if result is some(best) { trials.has(best) and is_useful(best, delay, flat) }
  claim if result is some(best) {
    every trial in trials {
      if is_stable(trial.gain, delay) { best.blur.total() <= trial.blur.total() }
    }
  }

  claim if is_in_order(trials) and result is some(best) {
    every trial in trials {
      if is_stable(trial.gain, delay) and is_before(trial, best) {
        best.blur.total() < trial.blur.total()
      }
    }
  }

  trials.filter(trial => is_useful(trial, delay, flat)).min_by(trial => trial.blur.total())
}

// Returns the sharpest of the stars' recommendations, and the first of them if there's a tie.
fn choose(candidates: [Candidate], delay: Delay, flat: Variance) -> Choice? {
  claim if result is some(best) {
    best.star < candidates.size
      and identical(recommend(candidates[best.star].trials, delay, flat), best.trial)
  }

  claim every star, candidate in candidates {
    if recommend(candidate.trials, delay, flat) is some(trial) {
      result is some(best)
        and best.trial.blur.total() <= trial.blur.total()
        and if star < best.star { best.trial.blur.total() < trial.blur.total() }
    }
  }

  // This is `advise`'s rule for the best, which is quicker to prove here.
  claim if result is some(best) and candidates.all(each => each.is_fit_to_rank(delay)) {
    best.is_sharpest_of(candidates)
  }

  var chosen: Choice? = none
  for star, candidate in candidates {
    trial = recommend(candidate.trials, delay, flat) else continue
    if chosen is some(best) and best.trial.blur.total() <= trial.blur.total() { continue }
    chosen = Choice { star, trial }
  }

  chosen
}

fn distinct_gains(gains: [Gain]) -> List<Gain> {
  claim gains_rise(result)
  claim every gain in gains { result.has(gain) }
  claim every gain in result { gains.has(gain) }

  var distinct = gains.sorted_by(gain => gain)
  distinct.dedup()
  distinct
}

fn distinct_speeds(speeds: [Speed]) -> List<Speed> {
  claim speeds_rise(result)
  claim every speed in speeds { result.has(speed) }
  claim every speed in result { speeds.has(speed) }

  var distinct = speeds.sorted()
  distinct.dedup()
  distinct
}

// Tries a star at each of the speeds with each of the sweep's gains.
fn try_settings(edit sweep: Sweep, star: Star, speeds: [Speed]) -> List<Trial> {
  proved require speeds_rise(speeds) and gains_rise(sweep.gains)

  claim is_in_order(result)
  claim every speed in speeds {
    every gain in sweep.gains { is_tried(result, speed, gain) }
  }

  claim every trial in result {
    speeds.has(trial.speed)
      and sweep.gains.has(trial.gain)
      and trial.blur == sweep.rig.plain_blur(star, trial.speed, trial.gain, sweep.baselines)
  }

  var trials = List<Trial>()
  if sweep.gains.is_empty() { return trials }
  for done, speed in speeds {
    invariant every trial in trials {
      speeds[..done].has(trial.speed)
        and sweep.gains.has(trial.gain)
        and trial.blur == sweep.rig.plain_blur(star, trial.speed, trial.gain, sweep.baselines)
    }

    trials.append(sweep.try_speed(star, speed))
  }

  trials
}

// Tries a star at each of the speeds that it has the photons for.
fn try_star(edit sweep: Sweep, star: Star, speeds: [Speed], least: MinPhotons) -> Candidate {
  proved require speeds_rise(speeds) and gains_rise(sweep.gains)

  claim identical(result.star, star)
  claim result.is_complete(speeds, sweep.gains, least)
  claim result.is_genuine(sweep.rig, sweep.baselines)

  // The simulated sensor works however few photons it gets, so its blur wouldn't show a lost spot.
  photon_rate = sweep.rig.sensor.photons(star.magnitude, 1.0)
  usable_speeds = speeds.filter(speed => has_enough_photons(photon_rate, speed, least))
  Candidate {
    star,
    photon_rate,
    trials: try_settings(edit sweep, star, usable_speeds),
    starved_speeds: speeds.filter(speed => not has_enough_photons(photon_rate, speed, least)),
  }
}

// Whether a trial's rms blur is at most 5% above the best's, or beats a flat mirror if there's no
// best.
fn is_sharp_enough(trial: Trial, best: Choice?, flat: Variance) -> Bool {
  rival = best else return trial.blur.total() < flat

  // The blurs are mean squares, and 1.05² is 441 / 400.
  400 * trial.blur.total() <= 441 * rival.trial.blur.total()
}

fn Current.new(
  choice: Choice,
  best: Choice?,
  delay: Delay,
  has_photons: Bool,
  flat: Variance,
) -> Current {
  Current {
    choice,
    is_sharp_enough: is_sharp_enough(choice.trial, best, flat),
    is_stable: is_stable(choice.trial.gain, delay),
    has_photons,
    beats_flat: choice.trial.blur.total() < flat,
  }
}

// Tries the setting that's running now, if the night gives one. The operator is told its blur, so
// it's simulated even if it wouldn't be as a listed setting.
fn try_current(night: Night, rig: Rig, baselines: Baselines, best: Choice?) -> Current? {
  claim (result is none) == (night.control.current is none)
  claim if result is some(now) {
    now.is_as_stated(night)
      and now.is_genuine(night, rig, baselines)
      and now.is_kept_just_if_due(best, baselines.flat)
  }

  setting = try night.control.current
  at = night.current_star()
  star = night.stars()[at]
  trial = Sweep(rig, baselines, [setting.gain]).try_speed(star, setting.speed_hz)[0]
  photon_rate = rig.sensor.photons(star.magnitude, 1.0)
  has_photons = has_enough_photons(photon_rate, trial.speed, night.sensor.min_photons)
  Current(Choice { star: at, trial }, best, night.control.delay_frames, has_photons, baselines.flat)
}

// Its claims are the main rules. advice_rules.stet defines their terms, and advice_corollaries.stet
// has what follows from them.
pub fn advise(night: Night, run: Run) -> Advice {
  spec stated_delay = night.control.delay_frames
  spec control = night.control
  spec stated_least = night.sensor.min_photons

  // A gain that fails the delay stability check is never recommended.
  claim if succeeds and result.recommended is some(best) {
    is_stable(best.trial.gain, stated_delay)
  }

  // The candidates are the night's stars, in the file's order.
  claim if succeeds {
    result.candidates.size == night.stars().size
      and every i, candidate in result.candidates { identical(candidate.star, night.stars()[i]) }
  }

  // Each is tried once with every stable gain at every speed that it has the photons for.
  claim if succeeds {
    stable = control.gains.filter(gain => is_stable(gain, stated_delay))
    every candidate in result.candidates {
      candidate.is_complete(control.speeds_hz, stable, stated_least)
    }
  }

  // The gains that were left out are those that fail the check.
  claim if succeeds {
    every gain: Gain {
      result.unstable_gains.has(gain)
        == (control.gains.has(gain) and not is_stable(gain, stated_delay))
    }
  }

  // It fails just if there's no rig for this night and run. The photons and blurs are that rig's.
  claim if Rig.new(night, run) returns stated_rig {
    succeeds
      and result.baselines == stated_rig.baselines()
      and every candidate in result.candidates {
        candidate.is_genuine(stated_rig, result.baselines)
      }
  } else {
    fails
  }

  // The sharpest trial is recommended, and the first of them in a tie, if it beats a flat mirror.
  claim if succeeds {
    match result.recommended {
      some(best) =>
        best.is_sharpest_of(result.candidates) and best.trial.blur.total() < result.baselines.flat
      none => none_beats_flat(result.candidates, result.baselines.flat)
    }
  }

  // Any current setting is tried, and is kept just if it could be recommended and is within 5% of
  // any best.
  claim if succeeds { (result.current is none) == (control.current is none) }
  claim if Rig.new(night, run) returns stated_rig {
    if succeeds and result.current is some(now) {
      now.is_as_stated(night)
        and now.is_genuine(night, stated_rig, result.baselines)
        and now.is_kept_just_if_due(result.recommended, result.baselines.flat)
    }
  }

  delay = night.control.delay_frames
  speeds = distinct_speeds(night.control.speeds_hz)
  gains = distinct_gains(night.control.gains)

  // The travel can keep an unstable loop's swings small, so its blur wouldn't give it away.
  stable_gains = gains.filter(gain => is_stable(gain, delay))
  rig = Rig.new(night, run)
  baselines = rig.baselines()
  var candidates = List<Candidate>(), sweep = Sweep(rig, baselines, stable_gains)
  least = night.sensor.min_photons
  stars = night.stars()
  for done, star in stars {
    invariant candidates.size == done
    invariant every i, candidate in candidates {
      identical(candidate.star, stars[i])
        and candidate.is_complete(speeds, sweep.gains, least)
        and candidate.is_genuine(rig, baselines)
    }

    candidates.push(try_star(edit sweep, star, speeds, least))
  }

  // Without this, the rule for the best takes the prover a long search.
  prove candidates.all(each => each.is_fit_to_rank(delay))
  recommended = choose(candidates, delay, baselines.flat)
  Advice {
    recommended,
    current: try_current(night, rig, baselines, recommended),
    candidates,
    unstable_gains: gains.filter(gain => not is_stable(gain, delay)),
    baselines,
    lenslet_count: rig.sensor.lenslets.cells.size,
  }
}
