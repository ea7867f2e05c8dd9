// The tests of the lines below the table are in remarks.tests.
import ./advice { Choice }
import ./night { Control, Telescope }
import ./sample_reports {
  brief_report, candidates_that_tried, current_with, neighbor, on_first_star, sample_advice,
  sample_run, sample_trial, several_stars, unlisted_trial,
}
import ./samples { small_night, with_stars }

// Whole reports.

test "a recommendation comes with its budget and the best gain at each speed" {
  expect text(small_night(), sample_run, sample_advice(), lists_all: false) == """
    Run the loop at 500 Hz with a gain of 0.2.

    That leaves 130 nm rms of the air's 800 nm, for a Strehl ratio of 0.87 at 2200 nm.
      lag             30 nm   5%  ###
      noise           40 nm  10%  #####
      mirror detail  120 nm  85%  ###########################################

    The best gain at each speed (photons for each lenslet and frame, blur in nm rms):
     Hz  photons  gain  blur  lag  noise  detail  Strehl
    200    150.0   0.5   150   80     41     120    0.83
    500     60.0   0.2   130   30     40     120    0.87  <- best

    With a delay of 2 frames, the loop runs away at a gain of 1, and gains up to 0.8 pass the check.
    Gains that fail it weren't tried: 0.9, 1.
    Dead actuators or limited travel raise the mirror's detail from 100 to 120 nm.
    The best speed is the highest that was tried, so a higher one may do better.
    The best gain is the lowest that was tried, so a lower one may do better.

    Simulated 1.5 s with seed 7: r0 is 12.6 cm, and the sensor has 12 lit lenslets.

    """
}

test "with guide_stars, it names the star, and has a row for each that was tried" {
  (tonight, advice) = several_stars()
  expect text(tonight, sample_run, advice, lists_all: false) == """
    Guide on Z, and run the loop at 200 Hz with a gain of 0.2.

    That leaves 140 nm rms of the air's 800 nm, for a Strehl ratio of 0.85 at 2200 nm.
      lag             30 nm   5%  ###
      noise           40 nm   8%  ####
      star offset     52 nm  14%  #######
      mirror detail  120 nm  73%  #####################################

    The best setting for each star (photons for each lenslet and frame, blur in nm rms):
    star      Hz  photons  gain  blur  lag  noise  offset  detail  Strehl
    Z        200      2.0   0.2   140   30     40      52     120    0.85  <- best
    A        200      1.0   0.2   140   30     40      52     120    0.85
    HD 1234  500     60.0   0.2   421   30     40     400     120    0.24

    With a delay of 2 frames, the loop runs away at a gain of 1, and gains up to 0.8 pass the check.
    Gains that fail it weren't tried: 0.9, 1.
    The sensor's least photon count is 1, which Z gives up to 400 Hz. Faster speeds weren't tried: 500.
    The sensor's least photon count is 1, which A gives up to 200 Hz. Faster speeds weren't tried: 500.
    The sensor's least photon count is 1, which dim gives up to 0 Hz. Faster speeds weren't tried: 200, 500.
    Dead actuators or limited travel raise the mirror's detail from 100 to 120 nm.
    The best speed is the lowest that was tried, so a lower one may do better.
    The best speed is the highest that was tried, so a higher one may do better.
    The best gain is the lowest that was tried, so a lower one may do better.
    The high air moves too little in this run, so the stars' order may be luck. Raise --seconds to 3.

    Simulated 1.5 s with seed 7: r0 is 12.6 cm, and the sensor has 12 lit lenslets.

    """
}

test "a setting that's kept gets the first line and the budget, and the rest is unchanged" {
  before = Advice { ..sample_advice(), recommended: each(sample_advice().recommended, none) }
  current = current_with(:kept, on_first_star(unlisted_trial(1600)))
  (_, rest) = text(small_night(), sample_run, before, lists_all: false).cut_text("The best gain at")
  expect text(small_night(), sample_run, Advice { ..before, current }, lists_all: false) == """
    Keep the loop at 400 Hz with a gain of 0.35.

    That leaves 136 nm rms of the air's 800 nm, for a Strehl ratio of 0.86 at 2200 nm.
      lag             40 nm   9%  #####
      noise           50 nm  13%  #######
      mirror detail  120 nm  78%  #######################################

    The best gain at{rest else panic("there's a table")}
    """
}

// The first line and the budget.

test "the printed gain reads back as exactly the one that passed the check" (gain: stability.Gain) {
  line = Wording.one_star.instruction(
    small_night().stars()[0],
    Trial { ..sample_trial(0), gain },
    is_kept: false,
  )
  expect line.trim_prefix("Run the loop at 200 Hz with a gain of ").trim_suffix(".\n").to_float()
    == gain
}

test "with guide_stars, a setting that's kept is named with its own star" {
  (tonight, advice) = several_stars()
  current = current_with(:kept, Choice { star: 3, trial: unlisted_trial(1600) })
  expect text(tonight, sample_run, Advice { ..advice, current }, lists_all: false).lines()[0]
    == "Keep guiding on dim, with the loop at 400 Hz and a gain of 0.35."
}

test "without a recommendation, it says why and marks nothing as best" {
  useless = Advice { ..sample_advice(), recommended: none }
  report = text(small_night(), sample_run, useless, lists_all: false)
  expect report.lines()[0]
    == "No recommendation: no setting does better than a flat mirror, which leaves 800 nm rms."
  expect not report.contains("<- best")

  var unstable = small_night()
  unstable.control.gains = useless.unstable_gains
  expect text(
    unstable,
    sample_run,
    Advice { ..useless, candidates: candidates_that_tried([]) },
    lists_all: false,
  ).lines()[0] == "No recommendation: no gain passes the delay stability check."
}

test "the stars are blamed if none has a speed left, unless no gain passes either" {
  (magnitude, gain, reason) = each(
    (20.0, 0.3, "every star is too faint for every speed."),
    (20.0, 0.9, "no gain passes the delay stability check."),
    (11.0, 0.3, "no setting does better than a flat mirror"),
  )
  var tonight = with_stars([neighbor("A", 19.0), neighbor("B", magnitude)])
  tonight.mirror.travel_um = 0.0
  report = brief_report(tonight, Control { delay_frames: 2, speeds_hz: [500], gains: [gain] })
  expect report.starts_with("No recommendation: {reason}")
}

test "the Strehl ratio is for the stated wavelength" {
  telescope = Telescope { diameter_m: 2.0, science_wavelength_nm: 1100.0 }
  report = text(Night { ..small_night(), telescope }, sample_run, sample_advice(), lists_all: false)
  expect report.contains("for a Strehl ratio of 0.58 at 1100 nm.")
}

// The table.

test "the full table has every trial" {
  report = text(small_night(), sample_run, sample_advice(), lists_all: true)
  expect report.lines().count(line => line.starts_with("200 ") or line.starts_with("500 ")) == 4
  expect report.count("<- best") == 1
}

test "the full table goes star by star, in the file's order" {
  (tonight, advice) = several_stars()
  expect trial_table.text(tonight, advice, lists_all: true) == """
    Every stable setting (photons for each lenslet and frame, blur in nm rms):
    star      Hz  photons  gain  blur  lag  noise  offset  detail  Strehl
    HD 1234  200    150.0   0.2   517   30     40     500     120    0.11
    HD 1234  500     60.0   0.2   421   30     40     400     120    0.24
    Z        200      2.0   0.2   140   30     40      52     120    0.85  <- best
    Z        200      2.0   0.5   140   30     40      52     120    0.85
    A        200      1.0   0.2   140   30     40      52     120    0.85
    A        200      1.0   0.5   140   30     40      52     120    0.85

    """
}
