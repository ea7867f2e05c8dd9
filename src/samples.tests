// What the tests share: a telescope that is small enough to simulate quickly, and plain helpers.
import ./air { Wave }
import ./night { Night, Star }
import ./pupil { Grid }
import ./simulation { Run }

// The shortest run, with few snapshots, for tests that simulate many nights.
pub const brief_run = Run { seed: 1, seconds: 0.1, snapshot_count: 4 }

pub type ShortDelay = Int where 1 <= it <= 5

pub const small_json = """
  \{
    "telescope": \{ "diameter_m": 2, "obstruction_m": 0.4 },
    "atmosphere": \{
      "seeing_arcsec": 0.8,
      "layers": [\{ "weight": 1, "wind_m_s": 10, "toward_deg": 60 }]
    },
    "guide_star": \{ "magnitude": 11 },
    "sensor": \{ "lenslets_across": 4, "read_noise_e": 1 },
    "mirror": \{ "actuators_across": 5, "travel_um": 5, "dead": [] },
    "loop": \{ "delay_frames": 2, "speeds_hz": [200, 500], "gains": [0.2, 0.5] }
  }
  """

pub fn small_night() -> Night {
  night.parse(small_json) catch e { panic("{e}") }
}

// Returns the small night's text with its layer at 10 km, and with these guide_stars.
pub fn with_stars_json(stars: Str) -> Text {
  small_json
    .replace(`"weight": 1`, `"weight": 1, "height_m": 10000`)
    .replace(`"guide_star": { "magnitude": 11 }`, "\"guide_stars\": {stars}")
}

// Returns a night's text with this as its loop's current setting.
pub fn with_current_json(current: Str, source: Str = small_json) -> Text {
  source.replace(`"delay_frames"`, "\"current\": {current}, \"delay_frames\"")
}

pub fn with_stars(take stars: List<Star>) -> Night {
  var tonight = small_night()
  tonight.atmosphere.layers[0].height_m = 10_000.0
  Night { ..tonight, guide_star: none, guide_stars: stars }
}

// Adds up the waves at one place and time, in the obvious way.
pub fn height_at(waves: [Wave], x: F64, y: F64, seconds: F64) -> F64 {
  waves.sum(w => w.amplitude * (w.kx * x + w.ky * y + w.phase - w.rate * seconds).cos())
}

// Returns a wavefront's slopes, by averaging along the opposite edges of each lenslet.
pub fn plain_slopes(lenslets: Grid, height: fn(F64, F64) -> F64) -> List<F64> {
  half = lenslets.spacing / 2.0
  offsets = List.filled_by(32, i => (F64(i) - 15.5) / 16.0 * half)
  var along_x = List<F64>(), along_y = List<F64>()
  for cell in lenslets.cells {
    (x, y) = (lenslets.centers[cell.column], lenslets.centers[cell.row])
    along_x.push(offsets.sum(d => height(x + half, y + d) - height(x - half, y + d)) / 32.0)
    along_y.push(offsets.sum(d => height(x + d, y + half) - height(x + d, y - half)) / 32.0)
  }

  along_x + along_y
}
