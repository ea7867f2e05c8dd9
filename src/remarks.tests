import ./advice { Choice, Current, Verdict }
import ./mirror { Mirror }
import ./night { Control, GuideStar, Layer }
import ./report { text }
import ./sample_reports {
  advice_from_one_trial, brief_report, candidates_that_tried, current_with, on_first_star,
  sample_advice, sample_run, sample_trial, several_stars, trial_with_offset, unlisted_trial,
}
import ./samples { ShortDelay, brief_run, small_json, small_night }
import ./servo { Servo }
import ./simulation { Baselines, Trial }

const too_short =
  "The run is too short for so slow a loop to settle, which adds lag. Raise --seconds."

const may_be_luck = "The high air moves too little in this run, so the stars' order may be luck."

type Hundredths = Int where 1 <= it <= 100
type Tenths = Int where 0 <= it <= 100
type MiddlingDelay = Int where 1 <= it <= 20
type FramesPerDelay = Int where 1 <= it <= 60

// Few values, so that lists often have repeats, and meet their limits.
type Step = Int where 1 <= it <= 5

// Few values, so that layers often share a wind, and it often moves exactly 30 m.
data DrawnLayer { weight: Step, height: Step, wind: Step }

fn DrawnLayer.weight_tenths(self) -> Int { [0, 1, 7, 33, 600][@weight - 1] }
fn DrawnLayer.height_dm(self) -> Int { [0, 3, 1001, 43_210, 1_000_000][@height - 1] }

// Returns both kinds of caution about the listed settings, so that a test sees one that's not due.
fn ends_and_settling(tonight: Night, run: Run, advice: Advice) -> List<Text> {
  list_end_cautions(tonight, advice) + settling_caution(tonight, run, advice)
}

// Returns the lines between a report's table and its last line.
fn lines_below_table(report: Str) -> List<Text> {
  sections = report.split_text("\n\n").list()
  sections[sections.size - 2].lines().map(line => copy line)
}

// The current setting.

test "the blur of a setting that isn't kept comes just before the delay, after any other reason" {
  (verdict, reason) = each(
    (Verdict.too_blurry, ""),
    (Verdict.unstable, "its gain fails the delay stability check"),
    (Verdict.starved, "its star is too faint for its speed"),
    (Verdict.no_better_than_flat, "it does no better than a flat mirror"),
  )
  before = Advice { ..sample_advice(), recommended: each(sample_advice().recommended, none) }
  current = current_with(verdict, on_first_star(unlisted_trial(793_100)))
  after = Advice { ..before, current }
  why = if reason.is_empty() { "" } else { "The loop can't stay as it is, since {reason}.\n" }
  warning = if verdict is :starved { "{current_starved}\n" } else { "" }
  lists_all = each(false, true)
  expect text(small_night(), sample_run, after, lists_all)
    == text(small_night(), sample_run, before, lists_all)
      .replace("With a delay", "{why}The current setting leaves 900 nm rms.\n{warning}With a delay")
}

test "any doubt about the current setting's blur comes right before the delay, for any verdict" (
  speed: Hundredths,
  gain: Hundredths,
  is_sharp_enough: Bool,
  beats_flat: Bool,
  has_best: Bool,
) {
  // The current star has the photons for 200 Hz, and gains up to 0.8 pass.
  (tonight, sample) = several_stars()
  before = Advice { ..sample, recommended: if has_best { sample.recommended } else { none } }
  trial = trial_with_offset(4 * speed, F64(gain) / 100.0, 0)
  current = Current {
    choice: Choice { star: 2, trial },
    is_sharp_enough,
    is_stable: gain <= 80,
    has_photons: trial.speed <= 200,
    beats_flat,
  }

  after = Advice { ..before, current }
  var doubts = List<Text>()
  if trial.speed > 200 {
    doubts.push(current_starved)
  } else if gain <= 80 {
    as_listed =
      ends_and_settling(tonight, sample_run, advice_from_one_trial(trial.speed, trial.gain))
    if as_listed.has(too_short) { doubts.push(current_unsettled) }
  }

  expect lines_below_table(text(tonight, sample_run, after, lists_all: false))
    == why_current_is_not_kept(after)
      + doubts
      + lines_below_table(text(tonight, sample_run, before, lists_all: false))
}

// What wasn't tried, and the mirror's limits.

test "a speed is in the table if it has enough photons, and is otherwise named as left out" (
  faintness: Tenths,
  least: Tenths,
  listed: [Hundredths; 4],
) {
  var tonight = small_night()
  magnitude = 12.01 + F64(faintness) / 10.0
  tonight.guide_star = GuideStar { magnitude }
  tonight.sensor.min_photons = F64(least) / 10.0
  speeds_hz: List<night.Speed> = listed.map(hundredths => 3 * hundredths)
  lines = brief_report(tonight, Control { delay_frames: 2, speeds_hz, gains: [0.3] })
    .lines()
    .map(line => copy line.trim())

  // A lenslet has a quarter of a square meter, and detects 30% of the light.
  in_a_second = 0.25 * 0.3 * (10.0).pow(10.0 - magnitude / 2.5)
  top = (in_a_second / tonight.sensor.min_photons).floor()
  var left_out = List<Text>()
  for speed in 1..=300 {
    is_listed = speeds_hz.has(speed)
    expect lines.any(line => line.starts_with("{speed} ")) == (is_listed and F64(speed) <= top)
    if is_listed and F64(speed) > top { left_out.push("{speed}") }
  }

  remark = "The sensor's least photon count is {tonight.sensor.min_photons}, which this star gives "
    + "up to {top} Hz. Faster speeds weren't tried: {left_out.join(", ")}."
  expect lines.filter(line => line.starts_with("The sensor's"))
    == if left_out.is_empty() { [] } else { [remark] }
  expect (lines[0] == "No recommendation: the star is too faint for every speed.")
    == speeds_hz.all(speed => F64(speed) > top)
}

test "the mirror's limits are blamed only if they add at least a printed nanometer" {
  baselines = Baselines { flat: 640_000, instant: each(9000, 10_000, 10_050), unlimited: 10_000 }
  report =
    text(small_night(), sample_run, Advice { ..sample_advice(), baselines }, lists_all: false)
  expect not report.contains("Dead actuators")
}

// The ends of the lists.

test "a higher gain is suggested if the stability check leaves room for one" {
  // The best is 0.5 and the limit is 0.8, whether or not gains beyond it were listed too.
  sample = sample_advice()
  unstable_gains = each(List<stability.Gain>(), sample.unstable_gains)
  advice = Advice { ..sample, recommended: on_first_star(sample_trial(1)), unstable_gains }
  expect ends_and_settling(small_night(), sample_run, advice) == [
    "The best speed is the lowest that was tried, so a lower one may do better.",
    "The best gain is the highest that was tried, so a higher one may do better.",
  ]
}

test "a higher gain isn't suggested if the best is the highest that passes" {
  low = sample_trial(2)
  best = Trial { ..low, gain: 0.8 }
  advice = Advice {
    ..sample_advice(),
    recommended: on_first_star(best),
    candidates: candidates_that_tried([low, best]),
    unstable_gains: [],
  }

  expect ends_and_settling(small_night(), sample_run, advice) == []
}

test "a higher speed isn't suggested at the recommended star's own top speed" {
  (tonight, advice) = several_stars()
  recommended = Choice { star: 2, trial: advice.candidates[2].trials[0] }
  expect ends_and_settling(tonight, sample_run, Advice { ..advice, recommended }) == [
    "The best speed is the lowest that was tried, so a lower one may do better.",
    "The best gain is the lowest that was tried, so a lower one may do better.",
  ]
}

test "the one gain that passes, of several, gets the cautions on both sides" {
  advice = Advice { ..advice_from_one_trial(500, 0.3), unstable_gains: [0.9, 1.0] }
  expect ends_and_settling(small_night(), sample_run, advice) == [
    "The best gain is the lowest that was tried, so a lower one may do better.",
    "The best gain is the highest that was tried, so a higher one may do better.",
  ]
}

test "given a choice of gains, the report says if the search stopped short of the stable ones" (
  listed: [Hundredths; 3],
  delay_frames: ShortDelay,
) {
  gains: List<stability.Gain> = listed.map(hundredths => F64(hundredths) / 100.0)
  control = Control { delay_frames, speeds_hz: [500], gains }
  tonight = Night { ..small_night(), control }
  tuned = advice.advise(tonight, brief_run)
  best = tuned.recommended?.trial else return

  passes = gains.filter(gain => stability.is_stable(gain, delay_frames))
  had_choice = gains.any(gain => gain != best.gain)
  has_room = stability.is_stable(best.gain + 0.0005, delay_frames)
  expect text(tonight, brief_run, tuned, lists_all: false)
      .contains("gain is the highest that was tried")
    == (had_choice and has_room and passes.all(gain => gain <= best.gain))
}

test "speeds and gains get a caution at each end of those tried where there's room beyond" (
  speed_steps: [Step; 3],
  gain_steps: [Step; 3],
  top_step: Step,
) {
  // The star gives 29,858 photons in a second, and gains up to 0.8 pass the check.
  var tonight = small_night()
  top = 100 + top_step
  tonight.sensor.min_photons = 29_858.0 / (F64(top) + 0.5)
  tonight.control.speeds_hz = speed_steps.map(step => 100 + step)
  tonight.control.gains = gain_steps.map(step => F64(step) / 5.0)
  tuned = advice.advise(tonight, Run { ..brief_run, snapshot_count: 1 })
  for best in tuned.candidates[0].trials {
    var expected = List<Text>()
    for (setting, listed, value, limit) in [
      ("speed", tonight.control.speeds_hz.map(speed => F64(speed)), F64(best.speed), F64(top)),
      ("gain", tonight.control.gains.map(gain => F64(gain)), F64(best.gain), 0.8),
    ] {
      if listed.all(other => other == value) { continue }
      if not listed.any(other => other < value) {
        expected.push(
          "The best {setting} is the lowest that was tried, so a lower one may do better."
        )
      }

      if value < limit and not listed.any(other => value < other <= limit) {
        expected.push(
          "The best {setting} is the highest that was tried, so a higher one may do better."
        )
      }
    }

    expect ends_and_settling(
      tonight,
      Run { ..sample_run, seconds: 60.0 },
      Advice { ..tuned, recommended: on_first_star(best) },
    ) == expected
  }
}

// Settling.

test "a setting that's listed alone gets no caution, unless the run is too short for it" {
  advice = Advice {
    ..sample_advice(),
    candidates: candidates_that_tried([sample_trial(2)]),
    unstable_gains: [],
  }

  expect ends_and_settling(small_night(), sample_run, advice) == []
  expect ends_and_settling(small_night(), Run { ..sample_run, seconds: 0.15 }, advice)
    == [too_short]
}

test "a loop that's still ringing from its start hasn't settled" {
  // After 10 frames, this loop is still off by a third of the air's height.
  expect ends_and_settling(
    small_night(),
    Run { ..sample_run, seconds: 0.4 },
    advice_from_one_trial(100, 0.8),
  ) == [too_short]
}

test "a run is too short just if a thousandth of the flat start is left after its first quarter" (
  delay_frames: MiddlingDelay,
  share: Hundredths,
  length: FramesPerDelay,
) {
  gain = max(stability.highest_gain(delay_frames) * (F64(share) / 100.0), 0.001)
  settling_frames = length * delay_frames
  var servo = Servo.new(Mirror.flat(5.0, [false]), gain, delay_frames), most_left = 0.0
  for frame in 0..settling_frames + 20 * delay_frames {
    servo.run_frame([1.0])
    if frame >= settling_frames {
      most_left = max(most_left, (1.0 - servo.mirror.positions[0]).abs())
    }
  }

  var tonight = small_night()
  tonight.control.delay_frames = delay_frames
  lines = ends_and_settling(
    tonight,
    Run { ..sample_run, seconds: 4.0 },
    advice_from_one_trial(settling_frames, gain),
  )

  // Rounding may put exactly a thousandth on either side.
  expect if lines.has(too_short) { most_left > 0.001 - 1e-12 } else { most_left < 0.001 + 1e-12 }
}

test "a night that any stable loop would sharpen isn't given up on for want of time" (
  delay_frames: MiddlingDelay,
  share: Hundredths,
  speed: Hundredths,
) {
  var tonight = small_night()
  tonight.atmosphere.layers[0].wind_m_s = 0.0
  tonight.guide_star = GuideStar { magnitude: 0.0 }
  gain = max(stability.highest_gain(delay_frames) * (F64(share) / 100.0), 0.001)
  report = brief_report(tonight, Control { delay_frames, speeds_hz: [3 * speed], gains: [gain] })
  expect report.starts_with("Run the loop") or report.contains(too_short)
}

test "a longer run isn't suggested if noise or the mirror is why no setting helps" {
  (before, after) =
    each((`"magnitude": 11`, `"magnitude": 22`), (`"travel_um": 5`, `"travel_um": 0`))
  var tonight = night.parse(small_json.replace(before, after))
  tonight.sensor.min_photons = 0.0
  report = brief_report(tonight, Control { delay_frames: 2, speeds_hz: [500], gains: [0.1] })
  expect report.starts_with("No recommendation") and not report.contains(too_short)
}

test "a longer run is suggested just if some star's noise, offset and detail beat a flat mirror" {
  // Those of the second star add up to 18,700, and the first star's to far more.
  (tonight, advice) = several_stars()
  flat = each(18_700, 18_701)
  useless = Advice {
    ..advice,
    recommended: none,
    baselines: Baselines { ..advice.baselines, flat },
  }

  expect ends_and_settling(tonight, Run { ..sample_run, seconds: 0.1 }, useless)
    == if flat > 18_700 { [too_short] } else { [] }
}

// The high air.

test "a table of several stars is called luck just if the high air moves less than 30 m" (
  drawn: [DrawnLayer; 3],
  is_uniform: Bool,
  is_tried: [Bool; 3],
  has_best: Bool,
  lists_all: Bool,
  length: Step,
) {
  if drawn.all(layer => layer.weight_tenths() == 0) { return }
  winds_mm_s = drawn.map(layer => {
    [0, 10, 300, 2000, 15_000][(if is_uniform { drawn[0].wind } else { layer.wind }) - 1]
  })

  layers = List.filled_by(3, i => Layer {
    weight: F64(drawn[i].weight_tenths()) / 10.0,
    wind_m_s: F64(winds_mm_s[i]) / 1000.0,
    toward_deg: 120.0 * F64(i),
    height_m: F64(drawn[i].height_dm()) / 10.0,
  })

  // The high wind and the time that it takes to move 30 m, worked out in whole numbers.
  counts = drawn.map(layer => layer.weight_tenths() * layer.height_dm())
  counted_winds = List.filled_by(3, i => counts[i] * winds_mm_s[i]).sum()
  tenths = [1, 20, 149, 1000, 36_000][length - 1]
  is_short = counts.sum() > 0 and counted_winds * tenths < 300_000 * counts.sum()
  remedy = if counted_winds == 0 or counted_winds * 3600 < 30_000 * counts.sum() {
    "Try other seeds."
  } else {
    "Raise --seconds to {(30_000 * counts.sum()).ceil_div(counted_winds)}."
  }

  (sample_night, sample) = several_stars()
  var tonight = sample_night, advice = sample
  for i in 0..3 {
    if not is_tried[i] { advice.candidates[i].trials.clear() }
  }

  if not (has_best and is_tried[1]) { advice.recommended = none }
  timed = Run { ..sample_run, seconds: F64(tenths) / 10.0 }
  tonight.atmosphere.layers[0].wind_m_s = 500.0
  in_a_gale = text(tonight, timed, advice, lists_all)
  expect not in_a_gale.contains(may_be_luck)

  tonight.atmosphere.layers = layers
  warning = if is_short and is_tried.count(has_row => has_row) >= 2 {
    "{may_be_luck} {remedy}\n"
  } else {
    ""
  }

  expect text(tonight, timed, advice, lists_all)
    == in_a_gale.replace("\nSimulated", "{warning}\nSimulated")
}
