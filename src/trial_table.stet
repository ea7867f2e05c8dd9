// The report's table of the settings that were tried.
import unicode
import ./advice { Advice, Candidate, Choice }
import ./night { Night }
import ./simulation { Trial }
import ./wording { Wording, rms, strehl }

pub fn text(night: Night, advice: Advice, lists_all: Bool) -> Text {
  wording = Wording(night)
  listing = listing_for(wording, lists_all)
  columns = Column.all.filter(column => wording.compares_stars or not column.needs_star_list)
  var rows: List<List<Text>> = [columns.map(column => copy column.heading)]
  for choice in listing.choices(advice.candidates) {
    var row =
      columns.map(column => column.cell(night, advice.candidates[choice.star], choice.trial))
    if advice.recommended == choice { row.push("<- best") }
    rows.push(row)
  }

  "{listing.title} (photons for each lenslet and frame, blur in nm rms):\n"
    + unicode.format_table(rows, columns.map(column => column.align))
}

// Which of the trials get a row.
table Listing   | title: Str {
  every_setting | "Every stable setting"
  by_star       | "The best setting for each star"
  by_speed      | "The best gain at each speed"
}

table listing_for(wording: Wording, lists_all: Bool) -> Listing {
  _          | true  => :every_setting
  :star_list | false => :by_star
  :one_star  | false => :by_speed
}

// Returns the trials that get a row, in order.
fn Listing.choices(self, candidates: [Candidate]) -> List<Choice> {
  var choices = List<Choice>()
  for star, candidate in candidates {
    if candidate.trials.is_empty() { continue }
    trials: List<Trial> = match self {
      :every_setting => copy candidate.trials
      :by_star => [sharpest(candidate.trials)]
      :by_speed => candidate.trials.chunks_by(trial => trial.speed).map(sharpest)
    }

    choices.append(trials.map(trial => Choice { star, trial }))
  }

  // The sort is stable, so stars that tie stay in the file's order.
  if self is :by_star { choices.sort_by(choice => choice.trial.blur.total()) }

  choices
}

fn sharpest(trials: [Trial]) -> Trial {
  copy trials.min_by(trial => trial.blur.total()) else panic("it's given at least one")
}

// The table's columns, of which two are only shown if there's a list of stars.
table Column | heading: Str | align: unicode.Align | needs_star_list: Bool {
  star       | "star"       | :left                | true
  speed      | "Hz"         | :right               | false
  photons    | "photons"    | :right               | false
  gain       | "gain"       | :right               | false
  blur       | "blur"       | :right               | false
  lag        | "lag"        | :right               | false
  noise      | "noise"      | :right               | false
  offset     | "offset"     | :right               | true
  detail     | "detail"     | :right               | false
  strehl     | "Strehl"     | :right               | false
}

fn Column.cell(self, night: Night, candidate: Candidate, trial: Trial) -> Text {
  match self {
    :star => candidate.star.name
    :speed => "{trial.speed}"
    :photons => (candidate.photon_rate / F64(trial.speed)).to_fixed(1)
    :gain => "{trial.gain}"
    :blur => rms(trial.blur.total())
    :lag => rms(trial.blur.lag)
    :noise => rms(trial.blur.noise)
    :offset => rms(trial.blur.offset)
    :detail => rms(trial.blur.detail)
    :strehl => strehl(night, trial)
  }
}
