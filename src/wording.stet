// The words that the parts of the report share, and all that depend on whether the night has a
// `guide_star` or a list of `guide_stars`.
import ./blur { strehl_ratio }
import ./night { Night, Star }
import ./simulation { Trial }

// Even a list of one star is reported as a list.
pub table Wording | all_stars: Str | compares_stars: Bool {
  one_star        | "the star"     | false
  star_list       | "every star"   | true
}

pub fn Wording.new(night: Night) -> Wording {
  if night.has_star_list() { :star_list } else { :one_star }
}

// Returns what the report calls a star. The operator gives a `guide_star` no name.
pub fn Wording.name_of(self, star: Star) -> Text {
  match self {
    :one_star => "this star"
    :star_list => star.name
  }
}

// Tells the operator to keep a setting, or to change to it.
pub fn Wording.instruction(self, star: Star, trial: Trial, is_kept: Bool) -> Text {
  (name, speed, gain) = (star.name, "{trial.speed} Hz", "a gain of {trial.gain}")
  match (self, is_kept) {
    (:one_star, false) => "Run the loop at {speed} with {gain}.\n"
    (:one_star, true) => "Keep the loop at {speed} with {gain}.\n"
    (:star_list, false) => "Guide on {name}, and run the loop at {speed} with {gain}.\n"
    (:star_list, true) => "Keep guiding on {name}, with the loop at {speed} and {gain}.\n"
  }
}

// Returns a variance as the root mean square, in whole nanometers.
pub fn rms(variance: Int) -> Text { F64(variance).sqrt().to_fixed(0) }

pub fn strehl(night: Night, trial: Trial) -> Text {
  strehl_ratio(trial.blur.total(), night.telescope.science_wavelength_nm).to_fixed(2)
}
