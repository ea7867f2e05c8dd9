#!/bin/sh
# Runs the built program, $PROGRAM, on the most stars that the file allows, with the longest names,
# the highest layer, the largest sensor and mirror, and a current setting. It takes about a minute.
set -eu

# Prints the night, given its stars.
night() {
  cat <<JSON
{
  "telescope": { "diameter_m": 8, "obstruction_m": 1.1 },
  "atmosphere": {
    "seeing_arcsec": 0.8,
    "layers": [{ "weight": 1, "wind_m_s": 8, "toward_deg": 160, "height_m": 100000 }]
  },
  "guide_stars": [$1],
  "sensor": { "lenslets_across": 128 },
  "mirror": { "actuators_across": 129, "travel_um": 8 },
  "loop": {
    "delay_frames": 2,
    "speeds_hz": [2000],
    "gains": [0.5],
    "current": { "star": "$(printf %040d 1)", "speed_hz": 1500, "gain": 0.4 }
  }
}
JSON
}

# The first star is at the largest offset, and the last is on the target.
stars=$(for i in $(seq 19); do
  printf '{ "name": "%040d", "magnitude": 0, "offset_arcsec": %d, "toward_deg": %d },\n' \
    "$i" $((630 - 30 * i)) $((18 * i))
done)
last='{ "name": "target", "magnitude": 0, "offset_arcsec": 0, "toward_deg": 0 }'

printed=$(night "$stars $last" | "$PROGRAM" - --seconds 0.1)
echo "$printed"
echo "$printed" | grep -qx 'Guide on target, and run the loop at 2000 Hz with a gain of 0.5.'
[ "$(echo "$printed" | grep -c ' 2000  ')" = 20 ]
echo "$printed" | grep -Eqx 'The current setting leaves [0-9]+ nm rms.'
