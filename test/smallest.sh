#!/bin/sh
# Runs the built program, $PROGRAM, on the smallest sensor and mirror that the file allows, and on a
# sensor that's too coarse for its opening.
set -eu
. "$(dirname "$0")/helpers.sh"

# One lenslet only senses tilt. With a delay of 1, a gain of 1.6 is the highest that passes.
mkdir -p nights
cat > nights/tilt.json <<'JSON'
{
  "telescope": { "diameter_m": 0.5 },
  "atmosphere": {
    "seeing_arcsec": 1.0,
    "layers": [{ "weight": 1, "wind_m_s": 6, "toward_deg": 45, "height_m": 5000 }]
  },
  "guide_star": { "magnitude": 9 },
  "sensor": { "lenslets_across": 1 },
  "mirror": { "actuators_across": 2, "travel_um": 5 },
  "loop": { "delay_frames": 1, "speeds_hz": [400, 100, 400], "gains": [0.5, 1.6, 1.601, 1] }
}
JSON
check 0 nights/tilt.json --all --seed -3 <<'REPORT'
Run the loop at 400 Hz with a gain of 0.5.

That leaves 126 nm rms of the air's 212 nm, for a Strehl ratio of 0.88 at 2200 nm.
  lag              9 nm   1%  #
  noise           11 nm   0%
  mirror detail  125 nm  99%  ##################################################

Every stable setting (photons for each lenslet and frame, blur in nm rms):
 Hz  photons  gain  blur  lag  noise  detail  Strehl
100   1883.9   0.5   136   54      5     125    0.86
100   1883.9     1   128   26      8     125    0.87
100   1883.9   1.6   127   17     16     125    0.88
400    471.0   0.5   126    9     11     125    0.88  <- best
400    471.0     1   127    0     18     125    0.88
400    471.0   1.6   130    0     35     125    0.87

With a delay of 1 frame, the loop runs away at a gain of 2, and gains up to 1.6 pass the check.
Gains that fail it weren't tried: 1.601.
The best speed is the highest that was tried, so a higher one may do better.
The best gain is the lowest that was tried, so a lower one may do better.

Simulated 2 s with seed -3: r0 is 10.1 cm, and the sensor has 1 lit lenslet.
REPORT

# The opening is so narrow a ring that no lenslet is half lit.
night obstruction=7.2 lenslets=4
check 2 night.json < /dev/null
grep -q lenslet message
