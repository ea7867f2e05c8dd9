// What the tests of the report share, which is mostly advice with made-up round numbers.
import ./advice { Advice, Candidate, Choice, Current, Verdict }
import ./blur { Blur, Variance }
import ./night { Control, Magnitude, Name, Night, Speed, Star }
import ./report
import ./samples { brief_run, small_night, with_stars }
import ./simulation { Baselines, Run, Trial }
import ./stability { Gain }

pub const sample_run = Run { seed: 7, seconds: 1.5 }

// One star was tried at two speeds with two gains, and the third trial is the best.
pub fn sample_advice() -> Advice {
  best = Trial {
    speed: 500,
    gain: 0.2,
    blur: Blur { lag: 900, noise: 1600, offset: 0, detail: 14_400 },
  }

  candidate = Candidate {
    star: small_night().stars()[0],
    photon_rate: 30_000.0,
    trials: [
      Trial {
        speed: 200,
        gain: 0.2,
        blur: Blur { lag: 25_600, noise: 0, offset: 0, detail: 14_400 },
      },
      Trial {
        speed: 200,
        gain: 0.5,
        blur: Blur { lag: 6400, noise: 1700, offset: 0, detail: 14_400 },
      },
      best,
      Trial {
        speed: 500,
        gain: 0.5,
        blur: Blur { lag: 100, noise: 5100, offset: 0, detail: 14_400 },
      },
    ],
    starved_speeds: [],
  }

  Advice {
    recommended: on_first_star(best),
    current: none,
    candidates: [candidate],
    unstable_gains: [0.9, 1.0],
    baselines: Baselines { flat: 640_000, instant: 14_400, unlimited: 10_000 },
    lenslet_count: 12,
  }
}

pub fn sample_trial(at: Int) -> Trial { sample_advice().candidates[0].trials[at] }

pub fn on_first_star(trial: Trial) -> Choice { Choice { star: 0, trial } }

// Returns the sample's candidates, had these been the trials.
pub fn candidates_that_tried(take trials: List<Trial>) -> List<Candidate> {
  [Candidate { ..sample_advice().candidates[0], trials }]
}

pub fn advice_from_one_trial(speed: Speed, gain: Gain) -> Advice {
  best = Trial { ..sample_trial(0), speed, gain }
  Advice {
    ..sample_advice(),
    recommended: on_first_star(best),
    candidates: candidates_that_tried([best]),
    unstable_gains: [],
  }
}

// Returns a setting that isn't among the sample's trials, and leaves this much lag.
pub fn unlisted_trial(lag: Variance) -> Trial {
  Trial { speed: 400, gain: 0.35, blur: Blur { lag, noise: 2500, offset: 0, detail: 14_400 } }
}

// Returns a current setting that fails no condition for staying but the one that this verdict
// names.
pub fn current_with(verdict: Verdict, choice: Choice) -> Current {
  Current {
    choice,
    is_sharp_enough: verdict is not :too_blurry,
    is_stable: verdict is not :unstable,
    has_photons: verdict is not :starved,
    beats_flat: verdict is not :no_better_than_flat,
  }
}

pub fn neighbor(take name: Name, magnitude: Magnitude = 11.0) -> Star {
  Star { name, magnitude, offset_arcsec: 30.0, toward_deg: 0.0 }
}

pub fn trial_with_offset(speed: Speed, gain: Gain, offset: Variance) -> Trial {
  Trial { speed, gain, blur: Blur { lag: 900, noise: 1600, offset, detail: 14_400 } }
}

// The first star isn't the best, the next two tie, and the last is too faint to try.
pub fn several_stars() -> (Night, Advice) {
  near: List<Trial> = [trial_with_offset(200, 0.2, 2700), trial_with_offset(200, 0.5, 2700)]
  candidates: List<Candidate> = [
    Candidate {
      star: neighbor("HD 1234"),
      photon_rate: 30_000.0,
      trials: [trial_with_offset(200, 0.2, 250_000), trial_with_offset(500, 0.2, 160_000)],
      starved_speeds: [],
    },
    Candidate { star: neighbor("Z"), photon_rate: 400.0, trials: near, starved_speeds: [500] },
    Candidate { star: neighbor("A"), photon_rate: 200.0, trials: near, starved_speeds: [500] },
    Candidate { star: neighbor("dim"), photon_rate: 0.5, trials: [], starved_speeds: [200, 500] },
  ]
  advice = Advice { ..sample_advice(), recommended: Choice { star: 1, trial: near[0] }, candidates }
  (with_stars(advice.candidates.map(each => copy each.star)), advice)
}

// Returns the report on a brief run of this loop, which really is simulated.
pub fn brief_report(tonight: Night, control: Control) -> Text {
  tried = Night { ..tonight, control }
  report.text(tried, brief_run, advice.advise(tried, brief_run), lists_all: false)
}
