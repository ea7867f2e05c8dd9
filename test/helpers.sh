# What the scripts share. It has no #! line, so that it isn't run as a test itself.

# Writes night.json, which is the night of examples/paranal.json but for the parts that are given.
# Each argument replaces one of the parts below, as in `night travel=0`.
night() (
  obstruction=1.1
  layers='
    { "weight": 60, "wind_m_s": 8, "toward_deg": 160 },
    { "weight": 25, "wind_m_s": 15, "toward_deg": 120 },
    { "weight": 15, "wind_m_s": 32, "toward_deg": 85 }'
  magnitude=12.0
  stars=''  # If there are any, they're the guide_stars, and there's no guide_star.
  lenslets=16
  read_noise=0.5
  min_photons=''
  travel=3.5
  delay=2
  speeds='100, 250, 500, 1000, 2000'
  gains=''
  current=''
  for part; do export "$part"; done

  guide="\"guide_star\": { \"magnitude\": $magnitude }"
  [ -z "$stars" ] || guide="\"guide_stars\": [$stars]"
  sensor="\"lenslets_across\": $lenslets, \"throughput\": 0.3, \"read_noise_e\": $read_noise"
  [ -z "$min_photons" ] || sensor="$sensor, \"min_photons\": $min_photons"
  loop="\"delay_frames\": $delay, \"speeds_hz\": [$speeds]"
  [ -z "$gains" ] || loop="$loop, \"gains\": [$gains]"
  [ -z "$current" ] || loop="$loop, \"current\": { $current }"

  cat > night.json <<JSON
{
  "telescope": { "diameter_m": 8.0, "obstruction_m": $obstruction, "science_wavelength_nm": 2200 },
  "atmosphere": { "seeing_arcsec": 0.8, "outer_scale_m": 25, "layers": [$layers] },
  $guide,
  "sensor": { $sensor },
  "mirror": { "actuators_across": 17, "travel_um": $travel, "dead": [{ "row": 4, "column": 11 }] },
  "loop": { $loop }
}
JSON
)

# Prints the three layers of examples/neighbors.json, given their winds from the ground up.
layers_with_winds() {
  cat <<JSON
{ "weight": 60, "wind_m_s": $1, "toward_deg": 160, "height_m": 100 },
{ "weight": 25, "wind_m_s": $2, "toward_deg": 120, "height_m": 4000 },
{ "weight": 15, "wind_m_s": $3, "toward_deg": 85, "height_m": 11000 }
JSON
}

usual_layers=$(layers_with_winds 8 15 32)

# Takes an exit code and the arguments for the built program, $PROGRAM, and reads the expected
# output. What the program writes to standard error is left in the file `message`.
check() {
  expected_code=$1 code=0
  shift
  "$PROGRAM" "$@" < /dev/null > printed 2> message || code=$?
  cat message
  diff - printed
  [ "$code" = "$expected_code" ] || { echo "exited with $code and not $expected_code"; exit 1; }
}
