#!/bin/sh
# Checks the whole report of the built program, $PROGRAM, on the owner's cases of numbers that can't
# be trusted.
set -eu
. "$(dirname "$0")/helpers.sh"

# Prints two stars, given the second one's magnitude.
two_stars() {
  cat <<JSON
{ "name": "A", "magnitude": 10, "offset_arcsec": 20, "toward_deg": 0 },
{ "name": "B", "magnitude": $1, "offset_arcsec": 25, "toward_deg": 90 }
JSON
}

# In light wind, a short run prefers the star that's really blurrier.
night layers="$(layers_with_winds 2 2 2)" stars="$(two_stars 10)" speeds=500 gains='0.1, 0.3' \
  current='"star": "A", "speed_hz": 500, "gain": 0.3'
check 0 night.json <<'REPORT'
Guide on B, and run the loop at 500 Hz with a gain of 0.3.

That leaves 372 nm rms of the air's 1343 nm, for a Strehl ratio of 0.32 at 2200 nm.
  lag             18 nm   0%
  noise           28 nm   1%  #
  star offset    342 nm  84%  ##########################################
  mirror detail  142 nm  15%  ########

The best setting for each star (photons for each lenslet and frame, blur in nm rms):
star   Hz  photons  gain  blur  lag  noise  offset  detail  Strehl
B     500    150.0   0.3   372   18     28     342     142    0.32  <- best
A     500    150.0   0.3   425   18     28     399     142    0.23

The current setting leaves 425 nm rms.
With a delay of 2 frames, the loop runs away at a gain of 1, and gains up to 0.8 pass the check.
Dead actuators or limited travel raise the mirror's detail from 137 to 142 nm.
The best gain is the highest that was tried, so a higher one may do better.
The high air moves too little in this run, so the stars' order may be luck. Raise --seconds to 15.

Simulated 2 s with seed 1: r0 is 12.6 cm, and the sensor has 204 lit lenslets.
REPORT

# A run of the length that it names has no warning, and keeps the sharper star.
check 0 night.json --seconds 15 <<'REPORT'
Keep guiding on A, with the loop at 500 Hz and a gain of 0.3.

That leaves 369 nm rms of the air's 986 nm, for a Strehl ratio of 0.33 at 2200 nm.
  lag             13 nm   0%
  noise           29 nm   1%  #
  star offset    339 nm  84%  ##########################################
  mirror detail  143 nm  15%  ########

The best setting for each star (photons for each lenslet and frame, blur in nm rms):
star   Hz  photons  gain  blur  lag  noise  offset  detail  Strehl
A     500    150.0   0.1   367   38     14     336     143    0.33  <- best
B     500    150.0   0.3   486   13     29     464     143    0.15

With a delay of 2 frames, the loop runs away at a gain of 1, and gains up to 0.8 pass the check.
Dead actuators or limited travel raise the mirror's detail from 137 to 143 nm.
The best gain is the lowest that was tried, so a lower one may do better.

Simulated 15 s with seed 1: r0 is 12.6 cm, and the sensor has 204 lit lenslets.
REPORT

# A strong wind at the ground counts for little.
night layers="$(layers_with_winds 20 2 2)" stars="$(two_stars 10)" speeds=500 gains='0.1, 0.3'
check 0 night.json --all <<'REPORT'
Guide on B, and run the loop at 500 Hz with a gain of 0.3.

That leaves 380 nm rms of the air's 957 nm, for a Strehl ratio of 0.31 at 2200 nm.
  lag             94 nm   6%  ###
  noise           28 nm   1%  #
  star offset    340 nm  79%  ########################################
  mirror detail  140 nm  14%  #######

Every stable setting (photons for each lenslet and frame, blur in nm rms):
star   Hz  photons  gain  blur  lag  noise  offset  detail  Strehl
A     500    150.0   0.1   476  228     14     394     140    0.16
A     500    150.0   0.3   432   94     28     396     140    0.22
B     500    150.0   0.1   437  228     14     346     140    0.21
B     500    150.0   0.3   380   94     28     340     140    0.31  <- best

With a delay of 2 frames, the loop runs away at a gain of 1, and gains up to 0.8 pass the check.
Dead actuators or limited travel raise the mirror's detail from 137 to 140 nm.
The best gain is the highest that was tried, so a higher one may do better.
The high air moves too little in this run, so the stars' order may be luck. Raise --seconds to 13.

Simulated 2 s with seed 1: r0 is 12.6 cm, and the sensor has 204 lit lenslets.
REPORT

# No run is long enough for still air, and a setting that's kept hasn't settled either.
night layers="$(layers_with_winds 0 0 0)" stars="$(two_stars 10)" speeds=500 gains='0.1, 0.3' \
  current='"star": "A", "speed_hz": 100, "gain": 0.05'
check 0 night.json <<'REPORT'
Keep guiding on A, with the loop at 100 Hz and a gain of 0.05.

That leaves 409 nm rms of the air's 1194 nm, for a Strehl ratio of 0.26 at 2200 nm.
  lag             21 nm   0%
  noise            4 nm   0%
  star offset    384 nm  88%  ############################################
  mirror detail  139 nm  12%  ######

The best setting for each star (photons for each lenslet and frame, blur in nm rms):
star   Hz  photons  gain  blur  lag  noise  offset  detail  Strehl
A     500    150.0   0.1   413    0     14     388     139    0.25  <- best
B     500    150.0   0.1   416    0     14     392     139    0.24

The run is too short for the current setting to settle, so its blur may be wrong. Raise --seconds.
With a delay of 2 frames, the loop runs away at a gain of 1, and gains up to 0.8 pass the check.
Dead actuators or limited travel raise the mirror's detail from 135 to 139 nm.
The best gain is the lowest that was tried, so a lower one may do better.
The high air moves too little in this run, so the stars' order may be luck. Try other seeds.

Simulated 2 s with seed 1: r0 is 12.6 cm, and the sensor has 204 lit lenslets.
REPORT

# A slow current setting is given up, though a longer run would keep it.
night layers="$(layers_with_winds 0.2 0.2 0.2)" magnitude=15 \
  speeds='250, 500' gains='0.1, 0.2, 0.4' current='"speed_hz": 100, "gain": 0.015'
check 0 night.json <<'REPORT'
Run the loop at 250 Hz with a gain of 0.1.

That leaves 228 nm rms of the air's 1175 nm, for a Strehl ratio of 0.65 at 2200 nm.
  lag              0 nm   0%
  noise          180 nm  62%  ###############################
  mirror detail  140 nm  38%  ###################

The best gain at each speed (photons for each lenslet and frame, blur in nm rms):
 Hz  photons  gain  blur  lag  noise  detail  Strehl
250      3.0   0.1   228    0    180     140    0.65  <- best
500      1.5   0.1   356    0    328     140    0.36

The current setting leaves 307 nm rms.
The run is too short for the current setting to settle, so its blur may be wrong. Raise --seconds.
With a delay of 2 frames, the loop runs away at a gain of 1, and gains up to 0.8 pass the check.
Dead actuators or limited travel raise the mirror's detail from 135 to 140 nm.
The best speed is the lowest that was tried, so a lower one may do better.
The best gain is the lowest that was tried, so a lower one may do better.

Simulated 2 s with seed 1: r0 is 12.6 cm, and the sensor has 204 lit lenslets.
REPORT

# A slow current setting is kept, though over a longer run it's worse than a flat mirror.
night layers="$usual_layers" magnitude=19 current='"speed_hz": 10, "gain": 0.05'
check 0 night.json <<'REPORT'
Keep the loop at 10 Hz with a gain of 0.05.

That leaves 904 nm rms of the air's 925 nm, for a Strehl ratio of 0.00 at 2200 nm.
  lag            882 nm  95%  ################################################
  noise          140 nm   3%  ##
  mirror detail  140 nm   2%  #

The run is too short for the current setting to settle, so its blur may be wrong. Raise --seconds.
With a delay of 2 frames, the loop runs away at a gain of 1, and gains up to 0.8 pass the check.
Gains that fail it weren't tried: 0.9, 1, 1.2, 1.4, 1.6.
The sensor's least photon count is 1, which this star gives up to 18 Hz. Faster speeds weren't tried: 100, 250, 500, 1000, 2000.
Dead actuators or limited travel raise the mirror's detail from 137 to 140 nm.

Simulated 2 s with seed 1: r0 is 12.6 cm, and the sensor has 204 lit lenslets.
REPORT

# A current setting with 0.02 photons a frame looks sharper than the advice.
night layers="$usual_layers" magnitude=18 read_noise=0 speeds='20, 40' \
  current='"speed_hz": 2000, "gain": 0.01'
check 0 night.json <<'REPORT'
Run the loop at 40 Hz with a gain of 0.3.

That leaves 727 nm rms of the air's 925 nm, for a Strehl ratio of 0.01 at 2200 nm.
  lag            650 nm  80%  ########################################
  noise          296 nm  16%  ########
  mirror detail  140 nm   4%  ##

The best gain at each speed (photons for each lenslet and frame, blur in nm rms):
Hz  photons  gain  blur  lag  noise  detail  Strehl
20      2.4  0.07   870  855     76     140    0.00
40      1.2   0.3   727  650    296     140    0.01  <- best

The loop can't stay as it is, since its star is too faint for its speed.
The current setting leaves 510 nm rms.
The current setting has too few photons, so expect more blur than that.
With a delay of 2 frames, the loop runs away at a gain of 1, and gains up to 0.8 pass the check.
Gains that fail it weren't tried: 0.9, 1, 1.2, 1.4, 1.6.
Dead actuators or limited travel raise the mirror's detail from 137 to 140 nm.
The best speed is the highest that was tried, so a higher one may do better.

Simulated 2 s with seed 1: r0 is 12.6 cm, and the sensor has 204 lit lenslets.
REPORT

# The current star lacks photons and is too blurry anyway. It has no row, so no order is in doubt.
night layers="$(layers_with_winds 2 2 2)" stars="$(two_stars 17)" speeds=500 gains='0.1, 0.3' \
  current='"star": "B", "speed_hz": 500, "gain": 0.01'
check 0 night.json <<'REPORT'
Guide on A, and run the loop at 500 Hz with a gain of 0.3.

That leaves 425 nm rms of the air's 1343 nm, for a Strehl ratio of 0.23 at 2200 nm.
  lag             18 nm   0%
  noise           28 nm   1%  #
  star offset    399 nm  88%  ############################################
  mirror detail  142 nm  11%  ######

The best setting for each star (photons for each lenslet and frame, blur in nm rms):
star   Hz  photons  gain  blur  lag  noise  offset  detail  Strehl
A     500    150.0   0.3   425   18     28     399     142    0.23  <- best

The current setting leaves 797 nm rms.
The current setting has too few photons, so expect more blur than that.
With a delay of 2 frames, the loop runs away at a gain of 1, and gains up to 0.8 pass the check.
The sensor's least photon count is 1, which B gives up to 118 Hz. Faster speeds weren't tried: 500.
Dead actuators or limited travel raise the mirror's detail from 137 to 142 nm.
The best gain is the highest that was tried, so a higher one may do better.

Simulated 2 s with seed 1: r0 is 12.6 cm, and the sensor has 204 lit lenslets.
REPORT

# There's no warning for high air that moves exactly 30 m, or for a current gain that's unstable.
night speeds='250, 500' gains='0.5, 0.8' layers='
  { "weight": 0.6, "wind_m_s": 15, "toward_deg": 160, "height_m": 100 },
  { "weight": 0.3, "wind_m_s": 15, "toward_deg": 120, "height_m": 4000 },
  { "weight": 0.1, "wind_m_s": 15, "toward_deg": 85, "height_m": 11000 }' stars='
  { "name": "A", "magnitude": 8, "offset_arcsec": 2, "toward_deg": 40 },
  { "name": "B", "magnitude": 9, "offset_arcsec": 10, "toward_deg": 200 }' \
  current='"star": "A", "speed_hz": 500, "gain": 0.801'
check 0 night.json <<'REPORT'
Guide on A, and run the loop at 500 Hz with a gain of 0.8.

That leaves 162 nm rms of the air's 982 nm, for a Strehl ratio of 0.81 at 2200 nm.
  lag             45 nm   8%  ####
  noise           36 nm   5%  ###
  star offset     50 nm   9%  #####
  mirror detail  143 nm  78%  #######################################

The best setting for each star (photons for each lenslet and frame, blur in nm rms):
star   Hz  photons  gain  blur  lag  noise  offset  detail  Strehl
A     500    946.4   0.8   162   45     36      50     143    0.81  <- best
B     500    376.8   0.5   237   63     28     176     143    0.63

The loop can't stay as it is, since its gain fails the delay stability check.
The current setting leaves 162 nm rms.
With a delay of 2 frames, the loop runs away at a gain of 1, and gains up to 0.8 pass the check.
Dead actuators or limited travel raise the mirror's detail from 137 to 143 nm.
The best speed is the highest that was tried, so a higher one may do better.

Simulated 2 s with seed 1: r0 is 12.6 cm, and the sensor has 204 lit lenslets.
REPORT

# A current setting that's too slow to beat a flat mirror gets both the reason and the warning.
night speeds=10 gains=0.05 current='"speed_hz": 1, "gain": 0.01'
check 0 night.json <<'REPORT'
Run the loop at 10 Hz with a gain of 0.05.

That leaves 893 nm rms of the air's 925 nm, for a Strehl ratio of 0.00 at 2200 nm.
  lag            882 nm  98%  #################################################
  noise            3 nm   0%
  mirror detail  140 nm   2%  #

The best gain at each speed (photons for each lenslet and frame, blur in nm rms):
Hz  photons  gain  blur  lag  noise  detail  Strehl
10   1188.7  0.05   893  882      3     140    0.00  <- best

The loop can't stay as it is, since it does no better than a flat mirror.
The current setting leaves 925 nm rms.
The run is too short for the current setting to settle, so its blur may be wrong. Raise --seconds.
With a delay of 2 frames, the loop runs away at a gain of 1, and gains up to 0.8 pass the check.
Dead actuators or limited travel raise the mirror's detail from 137 to 140 nm.
The run is too short for so slow a loop to settle, which adds lag. Raise --seconds.

Simulated 2 s with seed 1: r0 is 12.6 cm, and the sensor has 204 lit lenslets.
REPORT

# Neither the setting that's kept nor the best has settled, and each has its own line.
night magnitude=15 speeds='100, 250' gains='0.03, 0.2' layers='
  { "weight": 60, "wind_m_s": 0.2, "toward_deg": 160 },
  { "weight": 25, "wind_m_s": 0.2, "toward_deg": 120 },
  { "weight": 15, "wind_m_s": 0.2, "toward_deg": 85 }' \
  current='"speed_hz": 100, "gain": 0.04'
check 0 night.json <<'REPORT'
Keep the loop at 100 Hz with a gain of 0.04.

That leaves 161 nm rms of the air's 1175 nm, for a Strehl ratio of 0.81 at 2200 nm.
  lag             60 nm  14%  #######
  noise           51 nm  10%  #####
  mirror detail  140 nm  76%  ######################################

The best gain at each speed (photons for each lenslet and frame, blur in nm rms):
 Hz  photons  gain  blur  lag  noise  detail  Strehl
100      7.5  0.03   178  101     44     140    0.77
250      3.0  0.03   169   21     92     140    0.79  <- best

The run is too short for the current setting to settle, so its blur may be wrong. Raise --seconds.
With a delay of 2 frames, the loop runs away at a gain of 1, and gains up to 0.8 pass the check.
Dead actuators or limited travel raise the mirror's detail from 135 to 140 nm.
The best speed is the highest that was tried, so a higher one may do better.
The best gain is the lowest that was tried, so a lower one may do better.
The run is too short for so slow a loop to settle, which adds lag. Raise --seconds.

Simulated 2 s with seed 1: r0 is 12.6 cm, and the sensor has 204 lit lenslets.
REPORT

# The warnings about settling and the high air come even if nothing is recommended.
night delay=10 speeds=5 gains=0.1 layers='
  { "weight": 0.6, "wind_m_s": 0.3, "toward_deg": 160, "height_m": 100 },
  { "weight": 0.3, "wind_m_s": 0.3, "toward_deg": 120, "height_m": 4000 },
  { "weight": 0.1, "wind_m_s": 0.3, "toward_deg": 85, "height_m": 11000 }' stars='
  { "name": "A", "magnitude": 10, "offset_arcsec": 5, "toward_deg": 0 },
  { "name": "dim", "magnitude": 23, "offset_arcsec": 1, "toward_deg": 0 },
  { "name": "B", "magnitude": 11, "offset_arcsec": 8, "toward_deg": 90 }'
check 1 night.json <<'REPORT'
No recommendation: no setting does better than a flat mirror, which leaves 1247 nm rms.

The best setting for each star (photons for each lenslet and frame, blur in nm rms):
star  Hz  photons  gain  blur   lag  noise  offset  detail  Strehl
A      5  15000.0   0.1  1247  1240      0       0     139    0.00
B      5   5971.6   0.1  1247  1240      0       0     139    0.00

With a delay of 10 frames, the loop runs away at a gain of 0.165, and gains up to 0.132 pass the check.
The sensor's least photon count is 1, which dim gives up to 0 Hz. Faster speeds weren't tried: 5.
Dead actuators or limited travel raise the mirror's detail from 136 to 139 nm.
The run is too short for so slow a loop to settle, which adds lag. Raise --seconds.
The high air moves too little in this run, so the stars' order may be luck. Raise --seconds to 100.

Simulated 2 s with seed 1: r0 is 12.6 cm, and the sensor has 204 lit lenslets.
REPORT
