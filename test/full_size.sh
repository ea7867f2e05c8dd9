#!/bin/sh
# Runs the built program, $PROGRAM, on a full-size instrument: 40 by 40 lenslets on an 8 m telescope.
set -eu

cat > night.json <<'JSON'
{
  "telescope": { "diameter_m": 8, "obstruction_m": 1.1, "science_wavelength_nm": 1650 },
  "atmosphere": {
    "seeing_arcsec": 0.8,
    "layers": [
      { "weight": 2, "wind_m_s": 8, "toward_deg": 160 },
      { "weight": 1, "wind_m_s": 25, "toward_deg": 85 }
    ]
  },
  "guide_star": { "magnitude": 5 },
  "sensor": { "lenslets_across": 40 },
  "mirror": { "actuators_across": 41, "travel_um": 8 },
  "loop": { "delay_frames": 2, "speeds_hz": [500, 1500], "gains": [0.2, 0.6, 0.95] }
}
JSON

"$PROGRAM" night.json > first
cat first
grep -qx 'Run the loop at 1500 Hz with a gain of 0.6.' first
grep -qx "Gains that fail it weren't tried: 0.95." first

# The textbook's fitting and aliasing error, 0.3 (pitch / r0)^(5/3) rad² at 500 nm, is 64 nm here.
grep -Eq '^  mirror detail +6[1-7] nm' first

# The cores share the work differently each time, which mustn't change the answer.
"$PROGRAM" - < night.json > second
cmp first second
