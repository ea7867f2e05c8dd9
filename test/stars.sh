#!/bin/sh
# Checks the whole report of the built program, $PROGRAM, on the owner's cases with guide_stars. The
# first of those is README.md's example, which readme.sh checks.
set -eu
. "$(dirname "$0")/helpers.sh"

jet_stream='{ "weight": 1, "wind_m_s": 30, "toward_deg": 90, "height_m": 10000 }'

# Of four stars that are equally bright, the upwind one wins.
night layers="$jet_stream" speeds=500 gains=0.4 stars='
  { "name": "downwind", "magnitude": 10, "offset_arcsec": 2, "toward_deg": 90 },
  { "name": "across", "magnitude": 10, "offset_arcsec": 2, "toward_deg": 0 },
  { "name": "on target", "magnitude": 10, "offset_arcsec": 0, "toward_deg": 0 },
  { "name": "upwind", "magnitude": 10, "offset_arcsec": 2, "toward_deg": -90 }'
check 0 night.json <<'REPORT'
Guide on upwind, and run the loop at 500 Hz with a gain of 0.4.

That leaves 157 nm rms of the air's 1040 nm, for a Strehl ratio of 0.82 at 2200 nm.
  lag             51 nm  10%  #####
  noise           36 nm   6%  ###
  star offset      0 nm   0%
  mirror detail  144 nm  84%  ##########################################

The best setting for each star (photons for each lenslet and frame, blur in nm rms):
star        Hz  photons  gain  blur  lag  noise  offset  detail  Strehl
upwind     500    150.0   0.4   157   51     36       0     144    0.82  <- best
on target  500    150.0   0.4   205  140     36       0     144    0.71
across     500    150.0   0.4   224  140     36      92     144    0.66
downwind   500    150.0   0.4   272  140     36     179     144    0.55

With a delay of 2 frames, the loop runs away at a gain of 1, and gains up to 0.8 pass the check.
Dead actuators or limited travel raise the mirror's detail from 137 to 144 nm.

Simulated 2 s with seed 1: r0 is 12.6 cm, and the sensor has 204 lit lenslets.
REPORT

# With --all, the table goes star by star.
night layers="$usual_layers" min_photons=7.5 speeds='1000, 100, 250' gains='0.5, 0.3' stars='
  { "name": "HD 1234", "magnitude": 8, "offset_arcsec": 40, "toward_deg": 150 },
  { "name": "near", "magnitude": 14, "offset_arcsec": 5, "toward_deg": 20 }'
check 0 night.json --all --seed 7 <<'REPORT'
Guide on near, and run the loop at 250 Hz with a gain of 0.3.

That leaves 319 nm rms of the air's 1046 nm, for a Strehl ratio of 0.44 at 2200 nm.
  lag            192 nm  36%  ##################
  noise          170 nm  29%  ###############
  star offset    129 nm  16%  ########
  mirror detail  140 nm  19%  ##########

Every stable setting (photons for each lenslet and frame, blur in nm rms):
star       Hz  photons  gain  blur  lag  noise  offset  detail  Strehl
HD 1234   100   4732.2   0.3   716  409      5     571     140    0.02
HD 1234   100   4732.2   0.5   682  324      8     584     140    0.02
HD 1234   250   1892.9   0.3   620  192      8     573     140    0.04
HD 1234   250   1892.9   0.5   601  132     12     569     140    0.05
HD 1234  1000    473.2   0.3   573   50     15     553     140    0.07
HD 1234  1000    473.2   0.5   568   32     24     549     140    0.07
near      100     18.8   0.3   459  409     92     125     140    0.18
near      100     18.8   0.5   403  324    146     129     140    0.27
near      250      7.5   0.3   319  192    170     129     140    0.44  <- best
near      250      7.5   0.5   355  132    270     128     140    0.36

With a delay of 2 frames, the loop runs away at a gain of 1, and gains up to 0.8 pass the check.
The sensor's least photon count is 7.5, which near gives up to 251 Hz. Faster speeds weren't tried: 1000.
Dead actuators or limited travel raise the mirror's detail from 137 to 140 nm.
The best speed is the highest that was tried, so a higher one may do better.
The best gain is the lowest that was tried, so a lower one may do better.

Simulated 2 s with seed 7: r0 is 12.6 cm, and the sensor has 204 lit lenslets.
REPORT

# With all the air at the ground, an offset costs nothing, and a tie goes to the first star.
night speeds='500, 1000' gains='0.1, 0.2, 0.35' layers='
  { "weight": 60, "wind_m_s": 8, "toward_deg": 160, "height_m": 0 },
  { "weight": 25, "wind_m_s": 15, "toward_deg": 120, "height_m": 0 },
  { "weight": 15, "wind_m_s": 32, "toward_deg": 85, "height_m": 0 }' stars='
  { "name": "Z", "magnitude": 12, "offset_arcsec": 60, "toward_deg": 10 },
  { "name": "faint", "magnitude": 13, "offset_arcsec": 0, "toward_deg": 0 },
  { "name": "A", "magnitude": 12, "offset_arcsec": 0, "toward_deg": 0 }'
check 0 night.json <<'REPORT'
Guide on Z, and run the loop at 1000 Hz with a gain of 0.2.

That leaves 182 nm rms of the air's 925 nm, for a Strehl ratio of 0.76 at 2200 nm.
  lag             71 nm  15%  ########
  noise           93 nm  26%  #############
  star offset      0 nm   0%
  mirror detail  140 nm  59%  ##############################

The best setting for each star (photons for each lenslet and frame, blur in nm rms):
star     Hz  photons  gain  blur  lag  noise  offset  detail  Strehl
Z      1000     11.9   0.2   182   71     93       0     140    0.76  <- best
A      1000     11.9   0.2   182   71     93       0     140    0.76
faint   500      9.5   0.2   223  134    109       0     140    0.67

With a delay of 2 frames, the loop runs away at a gain of 1, and gains up to 0.8 pass the check.
Dead actuators or limited travel raise the mirror's detail from 137 to 140 nm.
The best speed is the highest that was tried, so a higher one may do better.

Simulated 2 s with seed 1: r0 is 12.6 cm, and the sensor has 204 lit lenslets.
REPORT

# Every star loses every speed.
night layers="$usual_layers" stars='
  { "name": "P", "magnitude": 18, "offset_arcsec": 5, "toward_deg": 0 },
  { "name": "Q", "magnitude": 17.5, "offset_arcsec": 10, "toward_deg": 180 }'
check 1 night.json <<'REPORT'
No recommendation: every star is too faint for every speed.

With a delay of 2 frames, the loop runs away at a gain of 1, and gains up to 0.8 pass the check.
Gains that fail it weren't tried: 0.9, 1, 1.2, 1.4, 1.6.
The sensor's least photon count is 1, which P gives up to 47 Hz. Faster speeds weren't tried: 100, 250, 500, 1000, 2000.
The sensor's least photon count is 1, which Q gives up to 75 Hz. Faster speeds weren't tried: 100, 250, 500, 1000, 2000.
Dead actuators or limited travel raise the mirror's detail from 137 to 140 nm.

Simulated 2 s with seed 1: r0 is 12.6 cm, and the sensor has 204 lit lenslets.
REPORT

# A star at the largest offset does worse than a flat mirror.
night layers="$jet_stream" speeds='100, 500' gains=0.8 stars='
  { "name": "far", "magnitude": 10, "offset_arcsec": 600, "toward_deg": 0 }'
check 1 night.json <<'REPORT'
No recommendation: no setting does better than a flat mirror, which leaves 1040 nm rms.

The best setting for each star (photons for each lenslet and frame, blur in nm rms):
star   Hz  photons  gain  blur  lag  noise  offset  detail  Strehl
far   500    150.0   0.8  1542   90     93    1530     144    0.00

With a delay of 2 frames, the loop runs away at a gain of 1, and gains up to 0.8 pass the check.
Dead actuators or limited travel raise the mirror's detail from 137 to 144 nm.

Simulated 2 s with seed 1: r0 is 12.6 cm, and the sensor has 204 lit lenslets.
REPORT

# A layer has no height.
night layers='
  { "weight": 60, "wind_m_s": 8, "toward_deg": 160, "height_m": 100 },
  { "weight": 25, "wind_m_s": 15, "toward_deg": 120 },
  { "weight": 15, "wind_m_s": 32, "toward_deg": 85, "height_m": 11000 }' stars='
  { "name": "A", "magnitude": 9, "offset_arcsec": 35, "toward_deg": 40 },
  { "name": "B", "magnitude": 12, "offset_arcsec": 14, "toward_deg": 200 },
  { "name": "C", "magnitude": 15, "offset_arcsec": 4, "toward_deg": 300 },
  { "name": "D", "magnitude": 18, "offset_arcsec": 2, "toward_deg": 90 }'
check 2 night.json < /dev/null
grep -q height_m message

# Two stars have one name.
night layers="$usual_layers" stars='
  { "name": "A", "magnitude": 9, "offset_arcsec": 35, "toward_deg": 40 },
  { "name": "A", "magnitude": 12, "offset_arcsec": 14, "toward_deg": 200 }'
check 2 night.json < /dev/null
grep -q name message
