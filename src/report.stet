// Words the advice for the operator.
import unicode
import ./advice { Advice, Candidate, Choice, advise }
import ./air
import ./blur { strehl_ratio }
import ./joining { joined, paragraph }
import ./night { Night }
import ./remarks { current_starved, current_unsettled }
import ./simulation { Run, Trial }
import ./stability { is_stable }
import ./wording { Wording, rms }

// With `lists_all`, the table has every trial, and not just the best for each star or speed.
pub fn text(night: Night, run: Run, advice: Advice, lists_all: Bool) -> Text {
  // The first line gives the star and setting to keep or to change to, or says that there's none.
  claim if advice.current is some(now) and now.verdict() is :kept {
    star = advice.candidates[now.choice.star].star
    result.starts_with(Wording(night).instruction(star, now.choice.trial, is_kept: true))
  } else if advice.recommended is some(best) {
    star = advice.candidates[best.star].star
    result.starts_with(Wording(night).instruction(star, best.trial, is_kept: false))
  } else {
    result.starts_with("No recommendation: ")
  }

  // Whatever its verdict, the current setting is never shown without a warning if it lacks photons,
  // or is stable and hasn't settled.
  claim if advice.current is some(now) {
    if not now.has_photons {
      result.contains(current_starved)
    } else if now.is_stable and not now.choice.trial.has_settled(night.control.delay_frames, run) {
      result.contains(current_unsettled)
    }
  }

  var sections = List<Text>()
  if advice.advised() is some(told) {
    star = advice.candidates[told.star].star
    sections.push(Wording(night).instruction(star, told.trial, advice.keeps_current()))
    sections.push(budget(night, advice, told.trial))
  } else {
    sections.push("No recommendation: {refusal(night, advice)}.\n")
  }

  if has_trials(advice) { sections.push(trial_table(night, advice, lists_all)) }
  sections.push(paragraph(remarks.below_table(night, run, advice)))
  sections.push(conditions(night, run, advice))
  joined(sections, "\n")
}

// The warnings about the current setting follow from its photons and its gain themselves, and not
// just from what the advice says of them.
pub proof fn current_is_warned_of(night: Night, run: Run, lists_all: Bool) {
  claim if advise(night, run) returns advice {
    if advice.current is some(now) {
      (star, trial) = (advice.candidates[now.choice.star], now.choice.trial)
      delay = night.control.delay_frames
      if not (star.photon_rate / F64(trial.speed) >= night.sensor.min_photons) {
        text(night, run, advice, lists_all).contains(current_starved)
      } else if is_stable(trial.gain, delay) and not trial.has_settled(delay, run) {
        text(night, run, advice, lists_all).contains(current_unsettled)
      }
    }
  }
}

fn has_trials(advice: Advice) -> Bool {
  advice.candidates.any(candidate => not candidate.trials.is_empty())
}

fn refusal(night: Night, advice: Advice) -> Text {
  if not night.control.gains.any(gain => is_stable(gain, night.control.delay_frames)) {
    return "no gain passes the delay stability check"
  }

  if not has_trials(advice) {
    return "{Wording(night).all_stars} is too faint for every speed"
  }

  "no setting does better than a flat mirror, which leaves {rms(advice.baselines.flat)} nm rms"
}

fn strehl(night: Night, trial: Trial) -> Text {
  strehl_ratio(trial.blur.total(), night.telescope.science_wavelength_nm).to_fixed(2)
}

fn budget(night: Night, advice: Advice, advised: Trial) -> Text {
  blur = advised.blur
  summary = "That leaves {rms(blur.total())} nm rms of the air's {rms(advice.baselines.flat)} nm, "
    + "for a Strehl ratio of {strehl(night, advised)} at {night.telescope.science_wavelength_nm} nm.\n"
  (lag, noise, offset, detail) = blur.percents() else return summary
  var rows: List<List<Text>> = [
    budget_row("lag", blur.lag, lag),
    budget_row("noise", blur.noise, noise),
  ]
  if Wording(night).compares_stars { rows.push(budget_row("star offset", blur.offset, offset)) }
  rows.push(budget_row("mirror detail", blur.detail, detail))
  summary + unicode.format_table(rows, [:left, :right, :right, :left])
}

fn budget_row(cause: Str, variance: Int, percent: Int) -> List<Text> {
  ["  {cause}", "{rms(variance)} nm", "{percent}%", "#".repeat(percent.ceil_div(2))]
}

fn sharpest(trials: [Trial]) -> Trial {
  copy trials.min_by(trial => trial.blur.total()) else panic("it's given at least one")
}

// Returns the trials that get a row in the table, in order.
fn shown(night: Night, advice: Advice, lists_all: Bool) -> List<Choice> {
  var choices = List<Choice>()
  for star, candidate in advice.candidates {
    if candidate.trials.is_empty() { continue }
    trials: List<Trial> = if lists_all {
      copy candidate.trials
    } else if night.has_star_list() {
      [sharpest(candidate.trials)]
    } else {
      candidate.trials.chunks_by(trial => trial.speed).map(sharpest)
    }

    choices.append(trials.map(trial => Choice { star, trial }))
  }

  // The sort is stable, so stars that tie stay in the file's order.
  if night.has_star_list() and not lists_all {
    choices.sort_by(choice => choice.trial.blur.total())
  }

  choices
}

// The table's columns, of which two are only shown if there's a list of stars.
table Column | heading: Str | align: unicode.Align | needs_star_list: Bool {
  star       | "star"       | :left                | true
  speed      | "Hz"         | :right               | false
  photons    | "photons"    | :right               | false
  gain       | "gain"       | :right               | false
  blur       | "blur"       | :right               | false
  lag        | "lag"        | :right               | false
  noise      | "noise"      | :right               | false
  offset     | "offset"     | :right               | true
  detail     | "detail"     | :right               | false
  strehl     | "Strehl"     | :right               | false
}

fn Column.cell(self, night: Night, candidate: Candidate, trial: Trial) -> Text {
  match self {
    :star => candidate.star.name
    :speed => "{trial.speed}"
    :photons => (candidate.photon_rate / F64(trial.speed)).to_fixed(1)
    :gain => "{trial.gain}"
    :blur => rms(trial.blur.total())
    :lag => rms(trial.blur.lag)
    :noise => rms(trial.blur.noise)
    :offset => rms(trial.blur.offset)
    :detail => rms(trial.blur.detail)
    :strehl => strehl(night, trial)
  }
}

fn trial_table(night: Night, advice: Advice, lists_all: Bool) -> Text {
  columns = Column.all.filter(column => night.has_star_list() or not column.needs_star_list)
  var rows: List<List<Text>> = [columns.map(column => copy column.heading)]
  for choice in shown(night, advice, lists_all) {
    var row =
      columns.map(column => column.cell(night, advice.candidates[choice.star], choice.trial))
    if advice.recommended == choice { row.push("<- best") }
    rows.push(row)
  }

  title = if lists_all {
    "Every stable setting"
  } else if night.has_star_list() {
    "The best setting for each star"
  } else {
    "The best gain at each speed"
  }

  "{title} (photons for each lenslet and frame, blur in nm rms):\n"
    + unicode.format_table(rows, columns.map(column => column.align))
}

fn conditions(night: Night, run: Run, advice: Advice) -> Text {
  r0_cm = 100.0 * air.fried_parameter(night.atmosphere)
  "Simulated {run.seconds} s with seed {run.seed}: r0 is {r0_cm.to_fixed(1)} cm, and the sensor has "
    + "{advice.lenslet_count.with_noun("lit lenslet", "lit lenslets")}.\n"
}
