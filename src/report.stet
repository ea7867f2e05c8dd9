// Words the advice for the operator.
import unicode
import ./advice { Advice, Choice }
import ./air
import ./blur { strehl_ratio }
import ./night { Night }
import ./sensor { has_enough_photons, top_speed }
import ./simulation { Run, Trial }
import ./stability { highest_gain, is_stable, runaway_gain }

// With `lists_all`, the table has every trial, and not just the best at each speed.
pub fn text(night: Night, run: Run, advice: Advice, lists_all: Bool) -> Text {
  // The first line gives the recommended setting, or says that there's none.
  claim if advice.recommended is some(best) {
    result.starts_with(instruction(best.trial))
  } else {
    result.starts_with("No recommendation: ")
  }

  var sections = List<Text>()
  if advice.recommended is some(best) {
    sections.push(instruction(best.trial))
    sections.push(budget(night, advice, best.trial))
  } else {
    sections.push("No recommendation: {refusal(night, advice)}.\n")
  }

  if has_trials(advice) { sections.push(trial_table(night, advice, lists_all)) }
  lines = remarks(night, advice) + cautions(night, run, advice)
  sections.push(lines.map(line => "{line}\n").join(""))
  sections.push(conditions(night, run, advice))
  sections.join("\n")
}

fn has_trials(advice: Advice) -> Bool {
  advice.candidates.any(candidate => not candidate.trials.is_empty())
}

fn instruction(best: Trial) -> Text {
  "Run the loop at {best.speed} Hz with a gain of {best.gain}.\n"
}

fn refusal(night: Night, advice: Advice) -> Text {
  if not night.control.gains.any(gain => is_stable(gain, night.control.delay_frames)) {
    return "no gain passes the delay stability check"
  }

  if not has_trials(advice) { return "the star is too faint for every speed" }
  "no setting does better than a flat mirror, which leaves {rms(advice.baselines.flat)} nm rms"
}

// Returns a variance as the root mean square, in whole nanometers.
fn rms(variance: Int) -> Text { F64(variance).sqrt().to_fixed(0) }

fn strehl(night: Night, trial: Trial) -> Text {
  strehl_ratio(trial.blur.total(), night.telescope.science_wavelength_nm).to_fixed(2)
}

fn budget(night: Night, advice: Advice, best: Trial) -> Text {
  blur = best.blur
  summary = "That leaves {rms(blur.total())} nm rms of the air's {rms(advice.baselines.flat)} nm, "
    + "for a Strehl ratio of {strehl(night, best)} at {night.telescope.science_wavelength_nm} nm.\n"
  (lag, noise, _, detail) = blur.percents() else return summary
  rows = [
    budget_row("lag", blur.lag, lag),
    budget_row("noise", blur.noise, noise),
    budget_row("mirror detail", blur.detail, detail),
  ]
  summary + unicode.format_table(rows, [:left, :right, :right, :left])
}

fn budget_row(cause: Str, variance: Int, percent: Int) -> List<Text> {
  ["  {cause}", "{rms(variance)} nm", "{percent}%", "#".repeat(percent.ceil_div(2))]
}

fn sharpest(trials: [Trial]) -> Trial {
  copy trials.min_by(trial => trial.blur.total()) else panic("it's given at least one")
}

// Returns the trials that get a row in the table, in order.
fn shown(advice: Advice, lists_all: Bool) -> List<Choice> {
  var choices = List<Choice>()
  for star, candidate in advice.candidates {
    trials = if lists_all {
      copy candidate.trials
    } else {
      candidate.trials.chunks_by(trial => trial.speed).map(sharpest)
    }

    choices.append(trials.map(trial => Choice { star, trial }))
  }

  choices
}

fn trial_table(night: Night, advice: Advice, lists_all: Bool) -> Text {
  var rows: List<List<Text>> = [
    ["Hz", "photons", "gain", "blur", "lag", "noise", "detail", "Strehl"],
  ]
  for choice in shown(advice, lists_all) {
    (candidate, trial) = (advice.candidates[choice.star], choice.trial)
    var row: List<Text> = [
      "{trial.speed}",
      (candidate.photon_rate / F64(trial.speed)).to_fixed(1),
      "{trial.gain}",
      rms(trial.blur.total()),
      rms(trial.blur.lag),
      rms(trial.blur.noise),
      rms(trial.blur.detail),
      strehl(night, trial),
    ]
    if advice.recommended == choice { row.push("<- best") }
    rows.push(row)
  }

  title = if lists_all { "Every stable setting" } else { "The best gain at each speed" }
  "{title} (photons for each lenslet and frame, blur in nm rms):\n"
    + unicode.format_table(rows, List.filled(rows[0].size, unicode.Align.right))
}

fn remarks(night: Night, advice: Advice) -> List<Text> {
  delay = night.control.delay_frames
  var lines: List<Text> = [
    "With a delay of {delay.with_noun("frame", "frames")}, the loop runs away at a gain of "
      + "{runaway_gain(delay).round_to(3)}, and gains up to {highest_gain(delay)} pass the check.",
  ]
  if not advice.unstable_gains.is_empty() {
    gains = advice.unstable_gains.map(gain => "{gain}").join(", ")
    lines.push("Gains that fail it weren't tried: {gains}.")
  }

  for candidate in advice.candidates {
    if candidate.starved_speeds.is_empty() { continue }
    least = night.sensor.min_photons
    speeds = candidate.starved_speeds.map(speed => "{speed}").join(", ")
    lines.push(
      "The sensor's least photon count is {least}, which {candidate.star.name} gives up to "
        + "{top_speed(candidate.photon_rate, least)} Hz. Faster speeds weren't tried: {speeds}."
    )
  }

  (instant, unlimited) = (advice.baselines.instant, advice.baselines.unlimited)
  if instant > unlimited and rms(instant) != rms(unlimited) {
    lines.push(
      "Dead actuators or limited travel raise the mirror's detail from {rms(unlimited)} to {rms(instant)} nm."
    )
  }

  lines
}

const unsettled =
  "The run is too short for so slow a loop to settle, which adds lag. Raise --seconds."

// Says where a better setting may have been missed.
fn cautions(night: Night, run: Run, advice: Advice) -> List<Text> {
  delay = night.control.delay_frames
  choice = advice.recommended else {
    // More time can only take away lag, so it's no use if the other parts are already too large.
    needs_time = advice.candidates.any(candidate => {
      candidate.trials.any(trial => {
        trial.blur.noise + trial.blur.detail < advice.baselines.flat
          and not trial.has_settled(delay, run)
      })
    })

    return if needs_time { [unsettled] } else { [] }
  }

  (candidate, best) = (advice.candidates[choice.star], choice.trial)
  (first, last) = (candidate.trials[0], candidate.trials[candidate.trials.size - 1])
  speed = Standing {
    is_lowest: best.speed == first.speed,
    is_highest: best.speed == last.speed,
    had_others: first.speed < last.speed or not candidate.starved_speeds.is_empty(),
    is_below_limit: has_enough_photons(
      candidate.photon_rate,
      best.speed + 1,
      night.sensor.min_photons,
    ),
  }

  gain = Standing {
    is_lowest: best.gain == first.gain,
    is_highest: best.gain == last.gain,
    had_others: first.gain < last.gain or not advice.unstable_gains.is_empty(),
    is_below_limit: best.gain < highest_gain(delay),
  }

  var lines = speed.cautions("speed") + gain.cautions("gain")
  if not best.has_settled(delay, run) { lines.push(unsettled) }

  lines
}

// Where the best speed or gain stands among the others.
data Standing {
  is_lowest: Bool,       // of those that were tried
  is_highest: Bool,      // of those that were tried
  had_others: Bool,      // whether a different value was listed, even if it was left out
  is_below_limit: Bool,  // which is the top speed, or the highest gain that passes
}

fn Standing.cautions(self, setting: Str) -> List<Text> {
  var lines = List<Text>()
  if not @had_others { return lines }
  if @is_lowest { lines.push(at_edge(setting, "lowest", "lower")) }
  if @is_highest and @is_below_limit { lines.push(at_edge(setting, "highest", "higher")) }
  lines
}

fn at_edge(setting: Str, end: Str, beyond: Str) -> Text {
  "The best {setting} is the {end} that was tried, so a {beyond} one may do better."
}

fn conditions(night: Night, run: Run, advice: Advice) -> Text {
  r0_cm = 100.0 * air.fried_parameter(night.atmosphere)
  "Simulated {run.seconds} s with seed {run.seed}: r0 is {r0_cm.to_fixed(1)} cm, and the sensor has "
    + "{advice.lenslet_count.with_noun("lit lenslet", "lit lenslets")}.\n"
}
