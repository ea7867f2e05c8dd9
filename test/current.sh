#!/bin/sh
# Checks the whole report of the built program, $PROGRAM, on the owner's cases with a current setting.
set -eu
. "$(dirname "$0")/helpers.sh"

two_stars='
  { "name": "A", "magnitude": 11, "offset_arcsec": 7, "toward_deg": 40 },
  { "name": "B", "magnitude": 13, "offset_arcsec": 5, "toward_deg": 200 }'
three_speeds='250, 500, 1000'
three_gains='0.1, 0.2, 0.35'

# A speed that isn't listed is just within 5% of the best.
night layers="$usual_layers" speeds="$three_speeds" gains="$three_gains" \
  current='"speed_hz": 400, "gain": 0.35'
check 0 night.json <<'REPORT'
Keep the loop at 400 Hz with a gain of 0.35.

That leaves 191 nm rms of the air's 925 nm, for a Strehl ratio of 0.74 at 2200 nm.
  lag            104 nm  29%  ###############
  noise           79 nm  17%  #########
  mirror detail  140 nm  54%  ###########################

The best gain at each speed (photons for each lenslet and frame, blur in nm rms):
  Hz  photons  gain  blur  lag  noise  detail  Strehl
 250     47.5  0.35   224  164     60     140    0.66
 500     23.8  0.35   186   84     89     140    0.75
1000     11.9   0.2   182   71     93     140    0.76  <- best

With a delay of 2 frames, the loop runs away at a gain of 1, and gains up to 0.8 pass the check.
Dead actuators or limited travel raise the mirror's detail from 137 to 140 nm.
The best speed is the highest that was tried, so a higher one may do better.

Simulated 2 s with seed 1: r0 is 12.6 cm, and the sensor has 204 lit lenslets.
REPORT

# A gain that isn't listed is just beyond 5%.
night layers="$usual_layers" speeds="$three_speeds" gains="$three_gains" \
  current='"speed_hz": 1000, "gain": 0.29'
check 0 night.json <<'REPORT'
Run the loop at 1000 Hz with a gain of 0.2.

That leaves 182 nm rms of the air's 925 nm, for a Strehl ratio of 0.76 at 2200 nm.
  lag             71 nm  15%  ########
  noise           93 nm  26%  #############
  mirror detail  140 nm  59%  ##############################

The best gain at each speed (photons for each lenslet and frame, blur in nm rms):
  Hz  photons  gain  blur  lag  noise  detail  Strehl
 250     47.5  0.35   224  164     60     140    0.66
 500     23.8  0.35   186   84     89     140    0.75
1000     11.9   0.2   182   71     93     140    0.76  <- best

The current setting leaves 192 nm rms.
With a delay of 2 frames, the loop runs away at a gain of 1, and gains up to 0.8 pass the check.
Dead actuators or limited travel raise the mirror's detail from 137 to 140 nm.
The best speed is the highest that was tried, so a higher one may do better.

Simulated 2 s with seed 1: r0 is 12.6 cm, and the sensor has 204 lit lenslets.
REPORT

# The current setting beats all that are listed, and the table and the cautions are still theirs.
night layers="$usual_layers" speeds='250, 500' gains='0.1, 0.2' \
  current='"speed_hz": 1000, "gain": 0.2'
check 0 night.json --all --seed 2 --seconds 1 <<'REPORT'
Keep the loop at 1000 Hz with a gain of 0.2.

That leaves 182 nm rms of the air's 947 nm, for a Strehl ratio of 0.76 at 2200 nm.
  lag             69 nm  14%  #######
  noise           92 nm  26%  #############
  mirror detail  141 nm  60%  ##############################

Every stable setting (photons for each lenslet and frame, blur in nm rms):
 Hz  photons  gain  blur  lag  noise  detail  Strehl
250     47.5   0.1   392  365     27     141    0.28
250     47.5   0.2   279  237     41     141    0.53
500     23.8   0.1   267  224     37     141    0.56
500     23.8   0.2   201  132     57     141    0.72  <- best

With a delay of 2 frames, the loop runs away at a gain of 1, and gains up to 0.8 pass the check.
Dead actuators or limited travel raise the mirror's detail from 137 to 141 nm.
The best speed is the highest that was tried, so a higher one may do better.
The best gain is the highest that was tried, so a higher one may do better.

Simulated 1 s with seed 2: r0 is 12.6 cm, and the sensor has 204 lit lenslets.
REPORT

# A star that isn't the best is kept.
night layers="$usual_layers" stars="$two_stars" speeds="$three_speeds" gains="$three_gains" \
  current='"star": "A", "speed_hz": 1000, "gain": 0.3'
check 0 night.json <<'REPORT'
Keep guiding on A, with the loop at 1000 Hz and a gain of 0.3.

That leaves 234 nm rms of the air's 925 nm, for a Strehl ratio of 0.64 at 2200 nm.
  lag             49 nm   4%  ##
  noise           69 nm   9%  #####
  star offset    168 nm  51%  ##########################
  mirror detail  140 nm  36%  ##################

The best setting for each star (photons for each lenslet and frame, blur in nm rms):
star    Hz  photons  gain  blur  lag  noise  offset  detail  Strehl
B      500      9.5   0.2   228  134    109      51     140    0.65  <- best
A     1000     29.9  0.35   235   42     78     166     140    0.64

With a delay of 2 frames, the loop runs away at a gain of 1, and gains up to 0.8 pass the check.
Dead actuators or limited travel raise the mirror's detail from 137 to 140 nm.

Simulated 2 s with seed 1: r0 is 12.6 cm, and the sensor has 204 lit lenslets.
REPORT

# The current star would have the best's speed and gain, but is too blurry with them.
night layers="$usual_layers" stars="$two_stars" speeds="$three_speeds" gains="$three_gains" \
  current='"star": "A", "speed_hz": 500, "gain": 0.2'
check 0 night.json <<'REPORT'
Guide on B, and run the loop at 500 Hz with a gain of 0.2.

That leaves 228 nm rms of the air's 925 nm, for a Strehl ratio of 0.65 at 2200 nm.
  lag            134 nm  34%  #################
  noise          109 nm  23%  ############
  star offset     51 nm   5%  ###
  mirror detail  140 nm  38%  ###################

The best setting for each star (photons for each lenslet and frame, blur in nm rms):
star    Hz  photons  gain  blur  lag  noise  offset  detail  Strehl
B      500      9.5   0.2   228  134    109      51     140    0.65  <- best
A     1000     29.9  0.35   235   42     78     166     140    0.64

The current setting leaves 272 nm rms.
With a delay of 2 frames, the loop runs away at a gain of 1, and gains up to 0.8 pass the check.
Dead actuators or limited travel raise the mirror's detail from 137 to 140 nm.

Simulated 2 s with seed 1: r0 is 12.6 cm, and the sensor has 204 lit lenslets.
REPORT

# No listed speed has the photons, and the current one beats a flat mirror.
night layers="$usual_layers" magnitude=16 speeds='500, 1000' gains='0.1, 0.2' \
  current='"speed_hz": 100, "gain": 0.3'
check 0 night.json <<'REPORT'
Keep the loop at 100 Hz with a gain of 0.3.

That leaves 537 nm rms of the air's 925 nm, for a Strehl ratio of 0.09 at 2200 nm.
  lag            377 nm  49%  #########################
  noise          356 nm  44%  ######################
  mirror detail  140 nm   7%  ####

With a delay of 2 frames, the loop runs away at a gain of 1, and gains up to 0.8 pass the check.
The sensor's least photon count is 1, which this star gives up to 298 Hz. Faster speeds weren't tried: 500, 1000.
Dead actuators or limited travel raise the mirror's detail from 137 to 140 nm.

Simulated 2 s with seed 1: r0 is 12.6 cm, and the sensor has 204 lit lenslets.
REPORT

# Nothing beats a flat mirror if the mirror can't move.
night layers="$usual_layers" travel=0 speeds=500 gains=0.2 current='"speed_hz": 1000, "gain": 0.3'
check 1 night.json <<'REPORT'
No recommendation: no setting does better than a flat mirror, which leaves 925 nm rms.

The best gain at each speed (photons for each lenslet and frame, blur in nm rms):
 Hz  photons  gain  blur  lag  noise  detail  Strehl
500     23.8   0.2   925    0      0     925    0.00

The current setting leaves 925 nm rms.
With a delay of 2 frames, the loop runs away at a gain of 1, and gains up to 0.8 pass the check.
Dead actuators or limited travel raise the mirror's detail from 137 to 925 nm.

Simulated 2 s with seed 1: r0 is 12.6 cm, and the sensor has 204 lit lenslets.
REPORT

# The current star's name is in the wrong case.
night layers="$usual_layers" stars="$two_stars" speeds="$three_speeds" gains="$three_gains" \
  current='"star": "b", "speed_hz": 500, "gain": 0.2'
check 2 night.json < /dev/null
grep -q current message

# A list of one star is reported as a list, even if its name is the report's word for a guide_star.
night layers="$usual_layers" speeds='500, 1000' gains='0.2, 0.35' \
  stars='{ "name": "this star", "magnitude": 12, "offset_arcsec": 0, "toward_deg": 0 }' \
  current='"star": "this star", "speed_hz": 500, "gain": 0.35'
check 0 night.json <<'REPORT'
Keep guiding on this star, with the loop at 500 Hz and a gain of 0.35.

That leaves 186 nm rms of the air's 925 nm, for a Strehl ratio of 0.75 at 2200 nm.
  lag             84 nm  20%  ##########
  noise           89 nm  23%  ############
  star offset      0 nm   0%
  mirror detail  140 nm  57%  #############################

The best setting for each star (photons for each lenslet and frame, blur in nm rms):
star         Hz  photons  gain  blur  lag  noise  offset  detail  Strehl
this star  1000     11.9   0.2   182   71     93       0     140    0.76  <- best

With a delay of 2 frames, the loop runs away at a gain of 1, and gains up to 0.8 pass the check.
Dead actuators or limited travel raise the mirror's detail from 137 to 140 nm.
The best speed is the highest that was tried, so a higher one may do better.
The best gain is the lowest that was tried, so a lower one may do better.

Simulated 2 s with seed 1: r0 is 12.6 cm, and the sensor has 204 lit lenslets.
REPORT
