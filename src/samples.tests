// A telescope that's small enough for tests to simulate quickly.
import ./night { Night }

pub const small_json = """
  \{
    "telescope": \{ "diameter_m": 2, "obstruction_m": 0.4 },
    "atmosphere": \{
      "seeing_arcsec": 0.8,
      "layers": [\{ "weight": 1, "wind_m_s": 10, "toward_deg": 60 }]
    },
    "guide_star": \{ "magnitude": 11 },
    "sensor": \{ "lenslets_across": 4, "read_noise_e": 1 },
    "mirror": \{ "actuators_across": 5, "travel_um": 5, "dead": [] },
    "loop": \{ "delay_frames": 2, "speeds_hz": [200, 500], "gains": [0.2, 0.5] }
  }
  """

pub fn small_night() -> Night {
  night.parse(small_json) catch e { panic("{e}") }
}
