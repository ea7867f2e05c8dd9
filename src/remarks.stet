// The lines below the report's table.
import ./advice { Advice }
import ./high_wind { HighWind }
import ./night { Night }
import ./sensor { has_enough_photons, top_speed }
import ./simulation { Run }
import ./stability { highest_gain, is_stable, runaway_gain }
import ./wording { rms }

pub fn below_table(night: Night, run: Run, advice: Advice) -> List<Text> {
  on_current(advice)
    + doubts_on_current(night, run, advice)
    + remarks(night, advice)
    + cautions(night, run, advice)
    + on_high_air(night, run, advice)
}

// Gives the blur of a current setting that isn't kept, and the reason if that blur isn't it.
fn on_current(advice: Advice) -> List<Text> {
  current = advice.current else return []
  leaves = "The current setting leaves {rms(current.choice.trial.blur.total())} nm rms."
  reason = match current.verdict {
    :kept => return []
    :too_blurry => return [leaves]
    :unstable => "its gain fails the delay stability check"
    :starved => "its star is too faint for its speed"
    :no_better_than_flat => "it does no better than a flat mirror"
  }

  ["The loop can't stay as it is, since {reason}.", leaves]
}

pub const current_starved =
  "The current setting has too few photons, so expect more blur than that."

pub const current_unsettled =
  "The run is too short for the current setting to settle, so its blur may "
    + "be wrong. Raise --seconds."

// Says if the current setting's blur can't be trusted, whether or not it's kept.
fn doubts_on_current(night: Night, run: Run, advice: Advice) -> List<Text> {
  current = advice.current?.choice else return []
  (trial, delay) = (current.trial, night.control.delay_frames)
  photon_rate = advice.candidates[current.star].photon_rate
  if not has_enough_photons(photon_rate, trial.speed, night.sensor.min_photons) {
    return [current_starved]
  }

  if is_stable(trial.gain, delay) and not trial.has_settled(delay, run) {
    return [current_unsettled]
  }

  []
}

fn remarks(night: Night, advice: Advice) -> List<Text> {
  delay = night.control.delay_frames
  var lines: List<Text> = [
    "With a delay of {delay.with_noun("frame", "frames")}, the loop runs away at a gain of "
      + "{runaway_gain(delay).round_to(3)}, and gains up to {highest_gain(delay)} pass the check.",
  ]
  if not advice.unstable_gains.is_empty() {
    gains = advice.unstable_gains.map(gain => "{gain}").join(", ")
    lines.push("Gains that fail it weren't tried: {gains}.")
  }

  for candidate in advice.candidates {
    if candidate.starved_speeds.is_empty() { continue }
    least = night.sensor.min_photons
    speeds = candidate.starved_speeds.map(speed => "{speed}").join(", ")
    lines.push(
      "The sensor's least photon count is {least}, which {candidate.star.name} gives up to "
        + "{top_speed(candidate.photon_rate, least)} Hz. Faster speeds weren't tried: {speeds}."
    )
  }

  (instant, unlimited) = (advice.baselines.instant, advice.baselines.unlimited)
  if instant > unlimited and rms(instant) != rms(unlimited) {
    lines.push(
      "Dead actuators or limited travel raise the mirror's detail from {rms(unlimited)} to {rms(instant)} nm."
    )
  }

  lines
}

const unsettled =
  "The run is too short for so slow a loop to settle, which adds lag. Raise --seconds."

// Says where a better setting for the recommended star may have been missed.
fn cautions(night: Night, run: Run, advice: Advice) -> List<Text> {
  delay = night.control.delay_frames
  choice = advice.recommended else {
    // More time can only take away lag, so it's no use if the other parts are already too large.
    needs_time = advice.candidates.any(candidate => {
      candidate.trials.any(trial => {
        trial.blur.noise + trial.blur.offset + trial.blur.detail < advice.baselines.flat
          and not trial.has_settled(delay, run)
      })
    })

    return if needs_time { [unsettled] } else { [] }
  }

  (candidate, best) = (advice.candidates[choice.star], choice.trial)
  (first, last) = (candidate.trials[0], candidate.trials[candidate.trials.size - 1])
  speed = Standing {
    is_lowest: best.speed == first.speed,
    is_highest: best.speed == last.speed,
    had_others: first.speed < last.speed or not candidate.starved_speeds.is_empty(),
    is_below_limit: has_enough_photons(
      candidate.photon_rate,
      best.speed + 1,
      night.sensor.min_photons,
    ),
  }

  gain = Standing {
    is_lowest: best.gain == first.gain,
    is_highest: best.gain == last.gain,
    had_others: first.gain < last.gain or not advice.unstable_gains.is_empty(),
    is_below_limit: best.gain < highest_gain(delay),
  }

  var lines = speed.cautions("speed") + gain.cautions("gain")
  if not best.has_settled(delay, run) { lines.push(unsettled) }

  lines
}

// Where the best speed or gain stands among the others.
data Standing {
  is_lowest: Bool,       // of those that were tried
  is_highest: Bool,      // of those that were tried
  had_others: Bool,      // whether a different value was listed, even if it was left out
  is_below_limit: Bool,  // which is the top speed, or the highest gain that passes
}

fn Standing.cautions(self, setting: Str) -> List<Text> {
  var lines = List<Text>()
  if not @had_others { return lines }
  if @is_lowest { lines.push(at_edge(setting, "lowest", "lower")) }
  if @is_highest and @is_below_limit { lines.push(at_edge(setting, "highest", "higher")) }
  lines
}

fn at_edge(setting: Str, end: Str, beyond: Str) -> Text {
  "The best {setting} is the {end} that was tried, so a {beyond} one may do better."
}

// Says if the table ranks stars on too little of the air that tells them apart.
fn on_high_air(night: Night, run: Run, advice: Advice) -> List<Text> {
  if advice.candidates.count(candidate => not candidate.trials.is_empty()) < 2 { return [] }
  wind = HighWind(night.atmosphere.layers)
  if wind.is_enough(run.seconds) { return [] }
  remedy = match wind.seconds_needed() {
    some(seconds) => "Raise --seconds to {seconds}."
    none => "Try other seeds."
  }

  ["The high air moves too little in this run, so the stars' order may be luck. {remedy}"]
}

// Running for the seconds that the warning names takes it away, whatever that run finds.
pub proof fn longer_run_is_enough(night: Night, run: Run, advice: Advice) {
  require night.has_star_list()

  claim if HighWind(night.atmosphere.layers).seconds_needed() is some(seconds) {
    on_high_air(night, Run { ..run, seconds: F64(seconds) }, advice).is_empty()
  }
}
