// Words the advice for the operator.
import unicode
import ./advice { Advice, advise }
import ./air
import ./joining { joined, paragraph }
import ./night { Night }
import ./remarks { current_starved, current_unsettled }
import ./simulation { Rig, Run, Trial }
import ./stability { is_stable }
import ./trial_table
import ./wording { Wording, rms, strehl }

// With `lists_all`, the table has every trial, and not just the best for each star or speed.
pub fn text(night: Night, run: Run, advice: Advice, lists_all: Bool) -> Text {
  // The first line gives the star and setting to keep or to change to, or says that there's none.
  claim if advice.current is some(now) and now.verdict() is :kept {
    star = advice.candidates[now.choice.star].star
    result.starts_with(Wording(night).instruction(star, now.choice.trial, is_kept: true))
  } else if advice.recommended is some(best) {
    star = advice.candidates[best.star].star
    result.starts_with(Wording(night).instruction(star, best.trial, is_kept: false))
  } else {
    result.starts_with("No recommendation: ")
  }

  // No remark or warning is left out.
  claim every line in remarks.below_table(night, run, advice) { result.contains(line) }

  var sections = List<Text>()
  if advice.advised() is some(told) {
    star = advice.candidates[told.star].star
    sections.push(Wording(night).instruction(star, told.trial, advice.keeps_current()))
    sections.push(budget(night, advice, told.trial))
  } else {
    sections.push("No recommendation: {refusal(night, advice)}.\n")
  }

  if has_trials(advice) { sections.push(trial_table.text(night, advice, lists_all)) }
  sections.push(paragraph(remarks.below_table(night, run, advice)))
  sections.push(conditions(night, run, advice))
  joined(sections, "\n")
}

// Whatever its verdict, the current setting is never shown without a warning if it lacks photons,
// or is stable and hasn't settled.
pub proof fn current_is_warned_of(night: Night, run: Run, lists_all: Bool) {
  claim if advise(night, run) returns advice
      and Rig.new(night, run) returns _
      and text(night, run, advice, lists_all) returns report
      and advice.current is some(now) {
    (star, trial) = (advice.candidates[now.choice.star], now.choice.trial)
    delay = night.control.delay_frames
    if not (star.photon_rate / F64(trial.speed) >= night.sensor.min_photons) {
      report.contains(current_starved)
    } else if is_stable(trial.gain, delay) and not trial.has_settled(delay, run) {
      report.contains(current_unsettled)
    }
  }
}

fn has_trials(advice: Advice) -> Bool {
  advice.candidates.any(candidate => not candidate.trials.is_empty())
}

fn refusal(night: Night, advice: Advice) -> Text {
  if not night.control.gains.any(gain => is_stable(gain, night.control.delay_frames)) {
    return "no gain passes the delay stability check"
  }

  if not has_trials(advice) {
    return "{Wording(night).all_stars} is too faint for every speed"
  }

  "no setting does better than a flat mirror, which leaves {rms(advice.baselines.flat)} nm rms"
}

fn budget(night: Night, advice: Advice, advised: Trial) -> Text {
  blur = advised.blur
  summary = "That leaves {rms(blur.total())} nm rms of the air's {rms(advice.baselines.flat)} nm, "
    + "for a Strehl ratio of {strehl(night, advised)} at {night.telescope.science_wavelength_nm} nm.\n"
  (lag, noise, offset, detail) = blur.percents() else return summary
  var rows: List<List<Text>> = [
    budget_row("lag", blur.lag, lag),
    budget_row("noise", blur.noise, noise),
  ]
  if Wording(night).compares_stars { rows.push(budget_row("star offset", blur.offset, offset)) }
  rows.push(budget_row("mirror detail", blur.detail, detail))
  summary + unicode.format_table(rows, [:left, :right, :right, :left])
}

fn budget_row(cause: Str, variance: Int, percent: Int) -> List<Text> {
  ["  {cause}", "{rms(variance)} nm", "{percent}%", "#".repeat(percent.ceil_div(2))]
}

fn conditions(night: Night, run: Run, advice: Advice) -> Text {
  r0_cm = 100.0 * air.fried_parameter(night.atmosphere)
  "Simulated {run.seconds} s with seed {run.seed}: r0 is {r0_cm.to_fixed(1)} cm, and the sensor has "
    + "{advice.lenslet_count.with_noun("lit lenslet", "lit lenslets")}.\n"
}
