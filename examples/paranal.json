{
  "telescope": { "diameter_m": 8.0, "obstruction_m": 1.1, "science_wavelength_nm": 2200 },
  "atmosphere": {
    "seeing_arcsec": 0.8,
    "outer_scale_m": 25,
    "layers": [
      { "weight": 60, "wind_m_s": 8, "toward_deg": 160 },
      { "weight": 25, "wind_m_s": 15, "toward_deg": 120 },
      { "weight": 15, "wind_m_s": 32, "toward_deg": 85 }
    ]
  },
  "guide_star": { "magnitude": 12.0 },
  "sensor": { "lenslets_across": 16, "throughput": 0.3, "read_noise_e": 0.5 },
  "mirror": { "actuators_across": 17, "travel_um": 3.5, "dead": [{ "row": 4, "column": 11 }] },
  "loop": { "delay_frames": 2, "speeds_hz": [100, 250, 500, 1000, 2000] }
}
