{
  "telescope": { "diameter_m": 8.0, "obstruction_m": 1.1, "science_wavelength_nm": 2200 },
  "atmosphere": {
    "seeing_arcsec": 0.8,
    "outer_scale_m": 25,
    "layers": [
      { "weight": 60, "wind_m_s": 8, "toward_deg": 160, "height_m": 100 },
      { "weight": 25, "wind_m_s": 15, "toward_deg": 120, "height_m": 4000 },
      { "weight": 15, "wind_m_s": 32, "toward_deg": 85, "height_m": 11000 }
    ]
  },
  "guide_stars": [
    { "name": "A", "magnitude": 9, "offset_arcsec": 35, "toward_deg": 40 },
    { "name": "B", "magnitude": 12, "offset_arcsec": 14, "toward_deg": 200 },
    { "name": "C", "magnitude": 15, "offset_arcsec": 4, "toward_deg": 300 },
    { "name": "D", "magnitude": 18, "offset_arcsec": 2, "toward_deg": 90 }
  ],
  "sensor": { "lenslets_across": 16, "throughput": 0.3, "read_noise_e": 0.5 },
  "mirror": { "actuators_across": 17, "travel_um": 3.5, "dead": [{ "row": 4, "column": 11 }] },
  "loop": {
    "delay_frames": 2,
    "speeds_hz": [250, 500, 1000],
    "gains": [0.05, 0.1, 0.15, 0.25, 0.4, 0.6, 0.9]
  }
}
