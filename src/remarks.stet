// The lines below the report's table. Each kind has a function, which returns no lines if it has
// nothing to say.
import ./advice { Advice }
import ./high_wind { HighWind }
import ./night { Night }
import ./sensor { has_enough_photons, top_speed }
import ./simulation { Baselines, Run }
import ./stability { Delay, highest_gain, runaway_gain }
import ./wording { Wording, rms }

pub fn below_table(night: Night, run: Run, advice: Advice) -> List<Text> {
  // A current setting that lacks photons, or is stable and hasn't settled, has its warning.
  claim if advice.current is some(now) {
    if not now.has_photons {
      result.has(current_starved)
    } else if now.is_stable and not now.choice.trial.has_settled(night.control.delay_frames, run) {
      result.has(current_unsettled)
    }
  }

  lines = why_current_is_not_kept(advice)
    + current_blur_warning(night, run, advice)
    + stability_check_lines(night, advice)
    + starved_speed_lines(night, advice)
    + mirror_limits_line(advice.baselines)
    + list_end_cautions(night, advice)
    + settling_caution(night, run, advice)
    + high_air_warning(night, run, advice)

  // This spares the prover from looking into the other lines.
  prove every line in current_blur_warning(night, run, advice) { lines.has(line) }
  lines
}

// Gives the blur of a current setting that isn't kept, and the reason if that blur isn't it.
fn why_current_is_not_kept(advice: Advice) -> List<Text> {
  current = advice.current else return []
  leaves = "The current setting leaves {rms(current.choice.trial.blur.total())} nm rms."
  reason = match current.verdict() {
    :kept => return []
    :too_blurry => return [leaves]
    :unstable => "its gain fails the delay stability check"
    :starved => "its star is too faint for its speed"
    :no_better_than_flat => "it does no better than a flat mirror"
  }

  ["The loop can't stay as it is, since {reason}.", leaves]
}

pub const current_starved =
  "The current setting has too few photons, so expect more blur than that."

pub const current_unsettled =
  "The run is too short for the current setting to settle, so its blur may be wrong. "
    + "Raise --seconds."

// Says if the current setting's blur can't be trusted, whether or not it's kept.
fn current_blur_warning(night: Night, run: Run, advice: Advice) -> List<Text> {
  current = advice.current else return []
  if not current.has_photons { return [current_starved] }
  if current.is_stable and not current.choice.trial.has_settled(night.control.delay_frames, run) {
    return [current_unsettled]
  }

  []
}

// Gives the stability check's limit, and any listed gains that are above it.
fn stability_check_lines(night: Night, advice: Advice) -> List<Text> {
  delay = night.control.delay_frames
  limit = "With a delay of {delay.with_noun("frame", "frames")}, the loop runs away at a gain of "
    + "{runaway_gain(delay).round_to(3)}, and gains up to {highest_gain(delay)} pass the check."
  if advice.unstable_gains.is_empty() { return [limit] }
  gains = advice.unstable_gains.map(gain => "{gain}").join(", ")
  [limit, "Gains that fail it weren't tried: {gains}."]
}

// Gives the top speed of each star that's too faint for some of the listed speeds.
fn starved_speed_lines(night: Night, advice: Advice) -> List<Text> {
  least = night.sensor.min_photons
  var lines = List<Text>()
  for candidate in advice.candidates {
    if candidate.starved_speeds.is_empty() { continue }
    name = Wording(night).name_of(candidate.star)
    speeds = candidate.starved_speeds.map(speed => "{speed}").join(", ")
    lines.push(
      "The sensor's least photon count is {least}, which {name} gives up to "
        + "{top_speed(candidate.photon_rate, least)} Hz. Faster speeds weren't tried: {speeds}."
    )
  }

  lines
}

// Says what dead actuators and limited travel cost, if that shows in whole nanometers.
fn mirror_limits_line(baselines: Baselines) -> List<Text> {
  (from, to) = (rms(baselines.unlimited), rms(baselines.instant))
  if baselines.instant <= baselines.unlimited or from == to { return [] }
  ["Dead actuators or limited travel raise the mirror's detail from {from} to {to} nm."]
}

// Says if the best speed or gain is at an end of those tried, so that one beyond it may do better.
fn list_end_cautions(night: Night, advice: Advice) -> List<Text> {
  choice = advice.recommended else return []
  (candidate, best) = (advice.candidates[choice.star], choice.trial)
  (first, last) = (candidate.trials[0], candidate.trials[candidate.trials.size - 1])
  speed = Standing {
    is_lowest: best.speed == first.speed,
    is_highest: best.speed == last.speed,
    had_others: first.speed < last.speed or not candidate.starved_speeds.is_empty(),
    is_below_limit: has_enough_photons(
      candidate.photon_rate,
      best.speed + 1,
      night.sensor.min_photons,
    ),
  }

  gain = Standing {
    is_lowest: best.gain == first.gain,
    is_highest: best.gain == last.gain,
    had_others: first.gain < last.gain or not advice.unstable_gains.is_empty(),
    is_below_limit: best.gain < highest_gain(night.control.delay_frames),
  }

  speed.cautions("speed") + gain.cautions("gain")
}

// Where the best speed or gain stands among the others.
data Standing {
  is_lowest: Bool,       // of those that were tried
  is_highest: Bool,      // of those that were tried
  had_others: Bool,      // whether a different value was listed, even if it was left out
  is_below_limit: Bool,  // which is the top speed, or the highest gain that passes
}

fn Standing.cautions(self, setting: Str) -> List<Text> {
  var lines = List<Text>()
  if not @had_others { return lines }
  if @is_lowest { lines.push(at_edge(setting, "lowest", "lower")) }
  if @is_highest and @is_below_limit { lines.push(at_edge(setting, "highest", "higher")) }
  lines
}

fn at_edge(setting: Str, end: Str, beyond: Str) -> Text {
  "The best {setting} is the {end} that was tried, so a {beyond} one may do better."
}

// Says if the best setting hasn't settled or, if there's no best, if a longer run might find one.
fn settling_caution(night: Night, run: Run, advice: Advice) -> List<Text> {
  delay = night.control.delay_frames
  needs_time = match advice.recommended {
    some(best) => not best.trial.has_settled(delay, run)
    none => might_beat_flat_in_time(advice, delay, run)
  }

  if not needs_time { return [] }
  ["The run is too short for so slow a loop to settle, which adds lag. Raise --seconds."]
}

// More time can only take away lag, so it's no use to a trial whose other parts are too large.
fn might_beat_flat_in_time(advice: Advice, delay: Delay, run: Run) -> Bool {
  advice.candidates.any(candidate => {
    candidate.trials.any(trial => {
      trial.blur.noise + trial.blur.offset + trial.blur.detail < advice.baselines.flat
        and not trial.has_settled(delay, run)
    })
  })
}

// Says if the table ranks stars on too little of the air that tells them apart.
fn high_air_warning(night: Night, run: Run, advice: Advice) -> List<Text> {
  if advice.candidates.count(candidate => not candidate.trials.is_empty()) < 2 { return [] }
  wind = HighWind(night.atmosphere.layers)
  if wind.is_enough(run.seconds) { return [] }
  remedy = match wind.seconds_needed() {
    some(seconds) => "Raise --seconds to {seconds}."
    none => "Try other seeds."
  }

  ["The high air moves too little in this run, so the stars' order may be luck. {remedy}"]
}

// Running for the seconds that the warning names takes it away, whatever that run finds.
pub proof fn longer_run_is_enough(night: Night, run: Run, advice: Advice) {
  require night.has_star_list()

  claim if HighWind(night.atmosphere.layers).seconds_needed() is some(seconds) {
    high_air_warning(night, Run { ..run, seconds: F64(seconds) }, advice).is_empty()
  }
}
