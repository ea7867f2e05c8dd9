#!/bin/sh
# Runs the built program, $PROGRAM, on the largest sensor and mirror that the file allows.
set -eu

"$PROGRAM" - --seconds 0.1 > printed <<'JSON'
{
  "telescope": { "diameter_m": 8, "obstruction_m": 1.1 },
  "atmosphere": {
    "seeing_arcsec": 0.8,
    "layers": [{ "weight": 1, "wind_m_s": 8, "toward_deg": 160 }]
  },
  "guide_star": { "magnitude": 0 },
  "sensor": { "lenslets_across": 128 },
  "mirror": { "actuators_across": 129, "travel_um": 8, "dead": [{ "row": 129, "column": 129 }] },
  "loop": { "delay_frames": 2, "speeds_hz": [2000], "gains": [0.5] }
}
JSON

cat printed
grep -qx 'Run the loop at 2000 Hz with a gain of 0.5.' printed

# The textbook's fitting and aliasing error, 0.3 (pitch / r0)^(5/3) rad² at 500 nm, is 24 nm here.
grep -Eq '^  mirror detail +2[3-5] nm' printed
